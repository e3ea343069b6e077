// Small builds and histories for tests.
import ./chains { Work }
import ./history { History }
import ./journal { Timing }
import ./plan { Plan, Task }
import ./states { State }

// Each pick chooses one of the tasks above this one.
pub data Sample { picks: List<u8>, state: State, is_waiting: Bool, seconds: u8 }

// Most of the tasks are waiting, so that there are long chains.
pub fn build_of(samples: [Sample]) -> (Plan, List<Work>) {
  var tasks = List<Task>(), work = List<Work>()
  for id, sample in samples {
    needs = if id == 0 { [] } else { sample.picks.map(pick => Size(pick % id)) }
    tasks.push(Task { name: "t{id}", needs })
    work.push(
      if sample.is_waiting {
        waiting(sample.seconds)
      } else {
        Work { state: sample.state, left: 1s * sample.seconds }
      }
    )
  }

  (Plan.of(tasks), work)
}

pub fn waiting(seconds: Int) -> Work { Work { state: :waiting, left: 1s * seconds } }
pub fn running(seconds: Int) -> Work { Work { state: :running, left: 1s * seconds } }
pub fn ended(state: State) -> Work { Work { state, left: 0s } }
pub fn relay() -> Work { Work { state: :done, left: 0s, is_relay: true } }

// Each task has one timing, so that's its estimate.
pub fn history_of(usual: [(Text, Duration)]) -> History {
  history_of_runs(usual.map(((name, took)) => (name, List.filled(1, took))))
}

// Each task has these timings, the oldest first, and they all started at second 0.
pub fn history_of_runs(runs: [(Text, List<Duration>)]) -> History {
  var history = History.new()
  for (name, times) in runs {
    history.timings[name] = times.map(took => Timing { start: Moment.epoch(), took })
  }

  history
}
