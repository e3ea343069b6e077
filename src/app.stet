// All that the screen shows, and what the user can do to it. The caller says what time it is.
import zone { Zone }
import ./follower { Follower }
import ./forecast { Forecast }
import ./history { History, Tally }
import ./history_file { HistoryFile }
import ./journal { Journal }
import ./output { Output }
import ./plan_file { PlanFile }
import ./rows { Order, Rows }
import ./schedule { Workers }
import ./states { State }
import ./trouble { Trouble }
import ./wording

pub data Setup { workers: Workers, zone: Zone, events_file: Path, logs_folder: Path }

// The files that are followed, in the order in which their troubles are shown.
pub type Input = events | list | history

// How the last save went.
pub type Notice = info(Text) | failure(Text)

pub type App {
  pub readonly setup: Setup,
  pub readonly list: PlanFile,
  pub readonly journal: Journal,
  pub readonly forecast: Forecast,
  pub readonly rows: Rows,
  pub readonly output: Output? = none,
  pub readonly notice: Notice? = none,
  // What was wrong with each Input at the last try.
  pub readonly troubles: [Trouble?; 3] = [none, none, none],
  saved: HistoryFile,
  events: Follower,
}

pub fn App.new(
  take setup: Setup,
  take list: PlanFile,
  take saved: HistoryFile,
  now: Moment,
) -> App {
  journal = Journal.new(list.plan)
  forecast = Forecast.of(list.plan, saved.history, journal, setup.workers, now)
  events = Follower.new(setup.events_file)
  rows = Rows.new(:by_state, forecast, journal)
  var app = App { setup, list, journal, forecast, rows, saved, events }
  app.refresh(now)
  app
}

// Whether a file has more to be read right away.
pub fn App.is_behind(self) -> Bool {
  @events.is_behind or (@output is some(open) and open.is_behind())
}

pub fn App.refresh(edit self, now: Moment) {
  // The forecast is of all that has been read, on the workers that were asked for.
  claim @forecast == Forecast.of(@list.plan, @saved.history, @journal, @setup.workers, now)

  @catch_up(@selection(), now)
}

// A new list numbers the tasks afresh, so this is noted before the list is read.
data Selection { name: Text, state: State }

fn App.selection(self) -> Selection {
  id = @rows.tasks[@rows.selected]
  Selection { name: @list.plan.tasks[id].name, state: @forecast.states[id] }
}

fn App.catch_up(edit self, selection: Selection, now: Moment) {
  if edit @output is some(open) { open.refresh() }

  // In this order, each of this run's timings that's in the history has been read from the events.
  @read(:history)
  @read(:events)
  @read(:list)
  @forecast = Forecast.of(@list.plan, @saved.history, @journal, @setup.workers, now)
  @rows.update(@list.plan.find(selection.name), selection.state, @forecast, @journal)
  if @output is some(open) and @list.plan.find(open.name) is none {
    @close_output()
    @select(0)
  }
}

pub fn App.sort(edit self, order: Order) { @rows = Rows.new(order, @forecast, @journal) }

pub fn App.select(edit self, row: Size) { @rows.select(row) }

pub fn App.open_output(edit self) { @output = Output.open(@setup.logs_folder, @selection().name) }

pub fn App.close_output(edit self) { @output = none }

pub fn App.save(edit self, now: Moment) {
  // A save reads events too, and the screen mustn't get those without their forecast.
  claim @forecast == Forecast.of(@list.plan, @saved.history, @journal, @setup.workers, now)

  selection = @selection()
  @notice = @save_run()
  @catch_up(selection, now)
}

type NothingToSave {}

fn App.save_run(edit self) -> Notice {
  path = copy @saved.path
  tally = history_file.update(
    path,
    edit self,
    (edit app, edit past) => app.add_run(edit past),
  ) catch e {
    return match e {
      NothingToSave(_) => :info("There's nothing to save until a task has run to its end")
      Trouble(trouble) => :failure("Not saved: {trouble.message}")
    }
  }

  if tally == Tally {} { return :info("These timings are already saved") }
  saved = "Saved {tally.added.with_noun("timing", "timings")} in {path.display()}"
  if tally.left_out == 0 { return :info(saved) }
  reason = "Without the events, a later timing there may be this run's"
  :info("{saved}, with {tally.left_out.with_commas()} left out. {reason}")
}

// Another copy may have saved a later attempt while this one waited for its turn. That's known to
// be this run's only once it has been read.
fn App.add_run(edit self, edit past: History) -> Tally {
  @read(:list)
  @read(:events)
  while @events.is_behind { @read(:events) }

  if not @journal.reports.any(report => report is :done(some(_))) { fail NothingToSave {} }
  past.add_run(@list.plan, @journal, is_whole: @events.is_in_reach)
}

pub fn App.clear_notice(edit self) { @notice = none }

// A file's trouble lasts until it's next read. Meanwhile the forecast goes by what it said before.
fn App.read(edit self, input: Input) {
  @troubles[Int(input)] = none
  match input {
    :events => @read_events()
    :list => @read_list()
    :history => @read_history()
  } catch trouble {
    @troubles[Int(input)] = trouble
  }
}

// What has been read is kept if the file goes away, as when a build cleans up after itself.
fn App.read_events(edit self) {
  news = @events.poll() catch e { fail Trouble { message: "Can't read the events: {e}" } }
  match news {
    :missing => fail Trouble { message: "Waiting for {@events.path.display()} to appear" }
    :added(bytes) => @journal.add(@list.plan, bytes)
    :replaced(bytes) => {
      @journal = Journal.new(@list.plan)
      @journal.add(@list.plan, bytes)
    }
  }
}

// A new list isn't a new build, so all of this run's lines count against it.
fn App.read_list(edit self) {
  is_new = @list.refresh() catch e {
    fail Trouble { message: "Keeping the last good list. {wording.cut_short(e.message)}" }
  }

  if is_new { @journal = @journal.against(@list.plan) }
}

// Another copy may save at any time, and the forecast mustn't depend on when this one began.
fn App.read_history(edit self) {
  @saved.refresh() catch e {
    fail Trouble { message: "Can't read the history: {e.message}" }
  }
}
