// The order of the list of tasks, and which row is selected.
import ./forecast { Forecast }
import ./journal { Journal }
import ./plan { TaskId }
import ./states { State }

pub type Order = by_state | by_overrun

pub type Rows {
  pub readonly order: Order,
  pub readonly tasks: List<TaskId>,
  pub readonly selected: Size = 0,
}

pub fn Rows.new(order: Order, forecast: Forecast, journal: Journal) -> Rows {
  Rows { order, tasks: arrange(order, forecast, journal) }
}

pub fn Rows.select(edit self, row: Size) { @selected = row }

// The selection goes with its task as the rows move. But the list scrolls to the selection, so it
// stays where it is at the top, or if its task has just changed state and gone far away.
// `task` is the selected one in this forecast, or none if it has been dropped.
pub fn Rows.update(
  edit self,
  task: TaskId?,
  state_before: State,
  forecast: Forecast,
  journal: Journal,
) {
  @tasks = arrange(@order, forecast, journal)
  @selected = match task {
    none => 0
    some(id) if @selected > 0 and forecast.states[id] == state_before => {
      @tasks.find(id) else panic("every task has a row")
    }
    // A shorter list may not have that row.
    some(_) => min(@selected, @tasks.size - 1)
  }
}

fn arrange(order: Order, forecast: Forecast, journal: Journal) -> List<TaskId> {
  // Every task has one row.
  claim is_permutation(result, range_list(0, forecast.states.size))

  keys = List.filled_by(forecast.states.size, id => match order {
    :by_state => place_by_state(forecast, journal, id)
    :by_overrun => place_by_overrun(forecast, journal, id)
  })

  List.filled_by(keys.size, id => Size(id)).sorted_by(id => keys[id])
}

// The worst is first, and tasks that haven't been timed are last.
fn place_by_overrun(forecast: Forecast, journal: Journal, id: TaskId) -> (Int, Duration) {
  if forecast.overrun(journal, id) is some(overrun) { (0, -overrun) } else { (1, 0s) }
}

// Running tasks are first, so that their bars are in sight. Those that wait are in the order in
// which they'd start in the usual times, and those that are done have the latest on top.
fn place_by_state(forecast: Forecast, journal: Journal, id: TaskId) -> (Int, Duration) {
  match forecast.standings[id] {
    :running => {
      :running(start) = journal.reports[id] else panic("a running task has started")
      (0, start - forecast.now)
    }
    :failed | :cut_off => (1, 0s)
    :waiting => (2, forecast.usual.schedule.starts[id])
    :blocked | :not_run => (3, 0s)
    :done => {
      :done(some(timing)) = journal.reports[id] else return (5, 0s)
      (4, forecast.now - (timing.start + timing.took))
    }
    :not_needed => (6, 0s)
  }
}
