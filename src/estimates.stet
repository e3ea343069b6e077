// How long each task is expected to take.
import ./history { History, last_of, other_runs }
import ./journal { Journal, Report, Timing }
import ./plan { Plan, Task }

// This stands in until something has been timed.
const first_guess = 30s

const recent_runs = 5

pub type Length = Duration where it >= 0s

// A Duration stops here, at about 36,000 years. A claim's arithmetic is exact, so it has to say so.
pub const longest_micros = 1 << 60

pub data Estimate { time: Length, is_guess: Bool }

// Whether a task was timed in some other run. `own` has its timings in this one.
pub spec fn has_history(saved: [Timing], own: [Timing]) -> Bool {
  any timing in saved { not own.has(timing) }
}

// Whether this is the middle one of these times, or the longer of two in the middle.
spec fn is_median(middle: Duration, times: [Duration]) -> Bool {
  times.has(middle)
    and times.count(time => time < middle) <= times.size / 2
    and times.count(time => time <= middle) > times.size / 2
}

spec fn recent_times(saved: [Timing], own: [Timing]) -> [Duration] {
  last_of(other_runs(saved, own), 5).map(timing => timing.took)
}

spec fn known_times(estimates: [Estimate]) -> [Duration] {
  estimates.filter_map(estimate => if estimate.is_guess { none } else { some(estimate.time) })
}

spec fn done_times(reports: [Report]) -> [Duration] {
  reports.filter_map(report => if report is :done(some(timing)) { some(timing.took) } else { none })
}

spec fn is_right_guess(guess: Duration, estimates: [Estimate], reports: [Report]) -> Bool {
  if known_times(estimates).size > 0 {
    is_median(guess, known_times(estimates))
  } else if done_times(reports).size > 0 {
    is_median(guess, done_times(reports))
  } else {
    guess == 30s
  }
}

// Whether each estimate is the median of its task's last five timings in other runs, or else is the
// right guess.
pub spec fn are_right_times(
  estimates: [Estimate],
  tasks: [Task],
  history: History,
  journal: Journal,
) -> Bool {
  estimates.size == tasks.size == journal.timings.size and every id, estimate in estimates {
    if estimate.is_guess {
      is_right_guess(estimate.time, estimates, journal.reports)
    } else {
      is_median(estimate.time, recent_times(history.of_task(tasks[id].name), journal.timings[id]))
    }
  }
}

pub fn estimates_of(plan: Plan, history: History, journal: Journal) -> List<Estimate> {
  require journal.reports.size == plan.tasks.size

  claim result.size == plan.tasks.size

  // **Guesses are marked,** and nothing else is.
  claim every id, task in plan.tasks {
    result[id].is_guess == not has_history(history.of_task(task.name), journal.timings[id])
  }

  claim are_right_times(result, plan.tasks, history, journal)

  known = List.filled_by(plan.tasks.size, id => {
    usual_time(history.of_task(plan.tasks[id].name), journal.timings[id])
  })

  guess = median(known.filter_map(time => time)) else median(times_so_far(journal)) else first_guess
  estimates = known.map(time => Estimate { time: time else guess, is_guess: time is none })
  prove known_times(estimates) == known.filter_map(time => time)
  estimates
}

// This run may have been saved already, and it mustn't be measured against itself. A median isn't
// thrown by one run in which the machine slept.
fn usual_time(saved: [Timing], own: [Timing]) -> Length? {
  claim (result is not none) == has_history(saved, own)
  claim if result is some(time) { is_median(time, recent_times(saved, own)) }

  // An estimate is never a time that the task didn't take in another run.
  claim if result is some(time) {
    any timing in saved { timing.took == time and not own.has(timing) }
  }

  earlier = saved.filter(timing => not own.has(timing))
  median(earlier.last_items(recent_runs).map(timing => Length(timing.took)))
}

fn times_so_far(journal: Journal) -> List<Length> {
  claim result == done_times(journal.reports)

  journal.reports.filter_map(report => {
    :done(some(timing)) = report else return none
    Length(timing.took)
  })
}

// Of two middle values this takes the longer, so as not to promise too early a finish.
fn median(take times: List<Length>) -> Length? {
  claim (result is none) == (old times).is_empty()
  claim if result is some(middle) { is_median(middle, old times) }

  times.sort()
  times.get(times.size / 2)
}
