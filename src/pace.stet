// How slow or quick this run is, beside the usual times.
import ./estimates { Estimate, longest_micros }
import ./journal { Report }

// A cache or a sleeping laptop mustn't throw the forecast far.
const quickest = 50
const slowest = 400

// A percentage of the usual times.
pub type Pace = Int where quickest <= it <= slowest

pub const usual_pace = 100

// Any less work than this says too little.
const min_tasks = 3
const min_usual_total = 1m

// What a task took and its estimate, in microseconds, if it counts in the pace.
spec fn sample_of(reports: [Report], estimates: [Estimate], id: Int) -> (Int, Int)? {
  some(:done(some(timing))) = reports.get(id) else return none
  estimate = try estimates.get(id)
  if estimate.is_guess { none } else { some((timing.took.micros(), estimate.time.micros())) }
}

// It's within half a percent of the ratio of the totals, unless a limit is in the way.
pub spec fn is_right_pace(pace: Int, reports: [Report], estimates: [Estimate]) -> Bool {
  ids = range_list(0, reports.size)
  count = ids.count(id => sample_of(reports, estimates, id) is not none)
  took = ids.sum(id => sample_of(reports, estimates, id)?.0 else 0)
  usual = ids.sum(id => sample_of(reports, estimates, id)?.1 else 0)
  if count < 3 or usual < 60_000_000 { return pace == 100 }

  50 <= pace <= 400
    and (pace == 50 or (2 * pace - 1) * usual <= 200 * took)
    and (pace == 400 or 200 * took < (2 * pace + 1) * usual)
}

pub fn pace_of(reports: [Report], estimates: [Estimate]) -> Pace {
  require estimates.size == reports.size

  claim is_right_pace(result, reports, estimates)

  // These are microseconds. A total of Durations would stop at its limit, and skew the ratio.
  var count = 0, took = i128(0), usual = i128(0)
  for id, report in reports {
    if report is :done(some(timing)) and not estimates[id].is_guess {
      count += 1
      took += timing.took.micros()
      usual += estimates[id].time.micros()
    }
  }

  if count < min_tasks or usual < min_usual_total.micros() { return usual_pace }
  percent = (took * 100).div_round(usual, :half_up) else panic("it's at least a minute")
  Int(percent.clamp(quickest, slowest))
}

// In microseconds.
pub spec fn scaled(usual: Duration, pace: Int) -> Int {
  min((usual.micros() * pace + 99) / 100, longest_micros)
}

// This is rounded up, so that a wait never becomes none, and it stops where a Duration does.
pub fn at_pace(usual: Duration, pace: Pace) -> Duration {
  require usual >= 0s

  claim result.micros() == scaled(usual, pace)
  claim if pace == 100 { result == usual }

  micros = usual.micros().mul_div(pace, 100, :ceiling) else panic("four Durations fit in an Int")
  1us * micros
}
