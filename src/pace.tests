import ./journal { Timing }

fn timing(took: Duration) -> Timing { Timing { start: Moment.epoch(), took } }

// The pace of so many tasks that are alike.
fn pace_after(count: Size, took: Duration, usual: Duration) -> Pace {
  estimate = Estimate { time: usual, is_guess: false }
  pace_of(List.filled(count, Report.done(timing(took))), List.filled(count, estimate))
}

test "the pace is the nearest whole percentage, with a half going up" {
  expect pace_after(3, 100.499s, usual: 100s) == 100
  expect pace_after(3, 100.5s, usual: 100s) == 101
  expect pace_after(3, 99.5s, usual: 100s) == 100
  expect pace_after(3, 99.499s, usual: 100s) == 99
}

test "it's from 50% to 400%" {
  expect pace_after(3, each(0s, 49s, 50s), usual: 100s) == 50
  expect pace_after(3, each(400s, 401s, 24h), usual: 100s) == 400
}

test "it takes three tasks, whose estimates total a minute" {
  expect pace_after(each(0, 1, 2), 2h, usual: 1h) == 100
  expect pace_after(3, 40s, usual: each(0s, 19.999s)) == 100
  expect pace_after(3, 40s, usual: 20s) == 200
}

test "it's a ratio of totals, of just the tasks that are done, timed and not guesses" {
  (report, is_guess, pace) = each(
    (Report.done(timing(140s)), false, 130),
    (Report.done(timing(140s)), true, 200),
    (Report.done(none), false, 200),
    (Report.failed(timing(140s)), false, 200),
    (Report.running(Moment.epoch()), false, 200),
    (Report.unreported, false, 200),
  )
  var reports = List.filled(3, Report.done(timing(40s)))
  var estimates = List.filled(3, Estimate { time: 20s, is_guess: false })
  reports.push(report)
  estimates.push(Estimate { time: 140s, is_guess })
  expect pace_of(reports, estimates) == pace
}

test "totals of millions of years are exact" {
  year = 24h * 365
  expect pace_after(1000, year * 6000, usual: year * 4000) == 150
}

test "a time is scaled by the pace, however short or long it is" {
  expect at_pace(500s, 101) == 505s and at_pace(500s, 75) == 375s
  expect at_pace(0s, 400) == 0s and at_pace(1us, 50) == 1us

  longest = 1us * (1 << 60)
  expect at_pace(longest, 50) == longest / 2 and at_pace(longest, each(100, 400)) == longest
}
