// The top of the screen: when the build will finish, and what's holding it up.
import extra/term_ui as ui
import extra/tui { Run, Style }
import ./app { App }
import ./pace { usual_pace }
import ./states { State }
import ./wording

pub const chain_mark = "◆"
pub const chain_style = Style { color: :magenta, bold: true }

pub table state_style(state: State) -> Style {
  :waiting => Style {}
  :running => Style { color: :cyan }
  :done    => Style { color: :green }
  :failed  => Style { color: :red, bold: true }
  :blocked => Style { color: :yellow }
}

pub fn show(app: App) {
  forecast = app.forecast
  color: tui.Color = if outcome(app) is :success { :green } else { :red }
  ui.text(headline(app) + guess_note(app), style: Style { color, bold: true })

  spent = time_spent(app)
  ui.row(gap: 1, () => {
    (done, total) = if is_over(app) {
      (1, 1)
    } else {
      (spent.ms(), (spent + forecast.time_left).ms())
    }

    ui.progress_bar(done, total, style: Style { color })
    ui.label(wording.length(spent))
  })

  if forecast.pace != usual_pace and not is_over(app) { ui.text(pace_line(app)) }

  ui.with_size(height: :fit, (columns, _) => count_lines(app, columns))
  ui.with_size(height: :fixed(1), (columns, _) => chain_line(app, columns))
  warnings(app)
}

// How the build has gone so far. It's stopped only once it has an end.
table Outcome | past_tense: Str {
  success     | "Finished at"
  stopped     | "Stopped at"
  failure     | "Failed. It ended at"
}

fn outcome(app: App) -> Outcome {
  // **A build that failed or was stopped never looks like a success,** and every other one does.
  claim (result is :success)
    == (app.journal.end?.status is none | some(0) and every report in app.journal.reports {
      report is not :failed(_) and (app.journal.end is none or report is not :running(_))
    })

  reports = app.journal.reports
  if reports.any(report => report is :failed(_)) { return :failure }
  end = app.journal.end else return :success
  if end.status != 0 or reports.any(report => report is :running(_)) { :stopped } else { :success }
}

fn is_over(app: App) -> Bool {
  app.forecast.counts.waiting + app.forecast.counts.running == 0
}

fn time_spent(app: App) -> Duration {
  span = app.journal.span else return 0s
  from = app.journal.begin?.at else span.first
  to = if is_over(app) { app.journal.end?.at else span.last } else { app.forecast.now }
  max(to - from, 0s)
}

fn headline(app: App) -> Text {
  forecast = app.forecast
  wait = wording.wait(forecast.time_left)
  span = app.journal.span else return "Not started. It should take {wait}"
  if is_over(app) {
    end = wording.clock(app.journal.end?.at else span.last, forecast.now, app.setup.zone)
    return "{outcome(app).past_tense} {end}{status_note(app)}"
  }

  finish = wording.clock(forecast.finish(), forecast.now, app.setup.zone)
  when = if forecast.time_left == 0s { "at any moment" } else { "in {wait}, at {finish}" }
  if outcome(app) is :failure { "Failed. The rest ends {when}" } else { "Finishes {when}" }
}

fn status_note(app: App) -> Text {
  if app.journal.end is some(end) and end.status != 0 { ", with status {end.status}" } else { "" }
}

// Says how much of the forecast rests on guesses.
fn guess_note(app: App) -> Text {
  var guesses = 0
  for id, state in app.forecast.states {
    if state.is_remaining() and app.forecast.estimates[id].is_guess { guesses += 1 }
  }

  if guesses == 0 {
    ""
  } else {
    " ({guesses.with_noun("task is a guess", "tasks are guesses")})"
  }
}

fn pace_line(app: App) -> Text {
  pace = "{app.forecast.pace}% of the usual times"
  if app.forecast.is_set_by_chain() {
    "Pace is {pace}, but the longest chain sets the finish"
  } else {
    "Forecast at {pace}"
  }
}

const count_gap = 2

// The counts go on to another line if they have to, and the number of workers is on the right.
fn count_lines(app: App, columns: Size) {
  var items = State.all.map(state => {
    count = app.forecast.counts.get(state)
    style = if count == 0 { Style { dim: true } } else { state_style(state) }
    Run { text: "{count} {state.name}", style }
  })

  workers = Run { text: app.setup.workers.with_noun("worker", "workers") }
  items.push(workers)
  for line in fill_lines(items, columns) {
    ui.row(
      gap: count_gap,
      () => for item in line {
        width: ui.Length = if item == workers { :fill } else { :fit }
        ui.label(item.text, style: item.style, align: :right, width: width)
      },
    )
  }
}

// The items are ASCII, so each byte takes a column.
fn fill_lines(items: [Run], columns: Size) -> List<List<Run>> {
  var lines = List<List<Run>>(), room = 0
  for item in items {
    if item.text.size > room {
      lines.push([])
      room = columns
    }

    lines[lines.size - 1].push(item)
    room -= item.text.size + count_gap
  }

  lines
}

fn chain_line(app: App, columns: Size) {
  chain = app.forecast.chain
  if app.forecast.marked.is_empty() { return }

  queueing = app.forecast.usual.time_left - chain.length
  extra = if queueing < 1s { "" } else { " (+{wording.length(queueing)} waiting for workers)" }
  names = app.forecast.marked.first_items(columns).map(id => app.list.plan.tasks[id].name)
  ui.styled_text(
    [
      Run { text: "{chain_mark} Longest chain {wording.wait(chain.length)}", style: chain_style },
      Run { text: "{extra}: " },
      Run { text: names.join(" → "), style: chain_style },
    ],
    wraps: false,
  )
}

fn warnings(app: App) {
  style = Style { color: :yellow }
  for trouble in app.troubles {
    if trouble?.message is some(message) { ui.text(message, style: style) }
  }

  if app.journal.first_unlisted() is some(name) {
    count = app.journal.unlisted.size
    names = count.with_noun("name in begin isn't listed:", "names in begin aren't listed, such as")
    ui.text("{names} {wording.cut_short(name)}", style: style)
  }

  if app.journal.last_skipped is some(line) {
    count = app.journal.skipped_count.with_noun("event", "events")
    ui.text("{count} skipped. Line {line.number}: {line.problem.message}", style: style)
  }
}
