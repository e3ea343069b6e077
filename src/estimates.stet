// How long each task is expected to take.
import ./history { History }
import ./journal { Journal, Timing }
import ./plan { Plan }

// This stands in until something has been timed.
const first_guess = 30s

const recent_runs = 5

pub type Length = Duration where it >= 0s

pub data Estimate { time: Length, is_guess: Bool }

// Whether a task was timed in some other run. `own` has its timings in this one.
pub spec fn has_history(saved: [Timing], own: [Timing]) -> Bool {
  any timing in saved { not own.has(timing) }
}

pub fn estimates_of(plan: Plan, history: History, journal: Journal) -> List<Estimate> {
  require journal.reports.size == plan.tasks.size

  claim result.size == plan.tasks.size

  // **Guesses are marked,** and nothing else is.
  claim every id, task in plan.tasks {
    result[id].is_guess == not has_history(history.of_task(task.name), journal.timings[id])
  }

  known = List.filled_by(plan.tasks.size, id => {
    usual_time(history.of_task(plan.tasks[id].name), journal.timings[id])
  })

  guess = median(known.filter_map(time => time)) else median(times_so_far(journal)) else first_guess
  known.map(time => Estimate { time: time else guess, is_guess: time is none })
}

// This run may have been saved already, and it mustn't be measured against itself. A median isn't
// thrown by one run in which the machine slept.
fn usual_time(saved: [Timing], own: [Timing]) -> Length? {
  claim (result is not none) == has_history(saved, own)

  earlier = saved.filter(timing => not own.has(timing))
  median(earlier.last_items(recent_runs).map(timing => Length(timing.took)))
}

fn times_so_far(journal: Journal) -> List<Length> {
  journal.reports.filter_map(report => {
    :done(some(timing)) = report else return none
    Length(timing.took)
  })
}

// Of two middle values this takes the longer, so as not to promise too early a finish.
fn median(take times: List<Length>) -> Length? {
  claim (result is none) == (old times).is_empty()

  times.sort()
  times.get(times.size / 2)
}
