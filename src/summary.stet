// The top of the screen: when the build will finish, and what's holding it up.
import extra/term_ui as ui
import extra/tui { Run, Style }
import ./app { App }
import ./outcome { Outcome, elapsed, ended_at, is_over, outcome_of }
import ./pace { usual_pace }
import ./states { State }
import ./styles { chain_mark, chain_style, state_style }
import ./wording

pub fn show(app: App) {
  forecast = app.forecast
  outcome = outcome_of(app.journal)
  color: tui.Color = if outcome is :success { :green } else { :red }
  ui.text(headline(app, outcome) + guess_note(app), style: Style { color, bold: true })

  spent = elapsed(app.journal, forecast)
  ui.row(gap: 1, () => {
    (done, total) = if is_over(forecast) {
      (1, 1)
    } else {
      (spent.ms(), (spent + forecast.time_left).ms())
    }

    ui.progress_bar(done, total, style: Style { color })
    ui.label(wording.length(spent))
  })

  if forecast.pace != usual_pace and not is_over(forecast) { ui.text(pace_line(app)) }

  ui.with_size(height: :fit, (columns, _) => count_lines(app, columns))
  ui.with_size(height: :fixed(1), (columns, _) => chain_line(app, columns))
  warnings(app)
}

table past_tense(outcome: Outcome) -> Str {
  :success => "Finished at"
  :stopped => "Stopped at"
  :failure => "Failed. It ended at"
}

fn headline(app: App, outcome: Outcome) -> Text {
  forecast = app.forecast
  wait = wording.wait(forecast.time_left)
  if app.journal.span is none { return "Not started. It should take {wait}" }
  if ended_at(app.journal, forecast) is some(ended) {
    end = wording.clock(ended, forecast.now, app.setup.zone)
    return "{past_tense(outcome)} {end}{status_note(app)}"
  }

  finish = wording.clock(forecast.finish(), forecast.now, app.setup.zone)
  when = if forecast.time_left == 0s { "at any moment" } else { "in {wait}, at {finish}" }
  if outcome is :failure { "Failed. The rest ends {when}" } else { "Finishes {when}" }
}

fn status_note(app: App) -> Text {
  if app.journal.end is some(end) and end.status != 0 { ", with status {end.status}" } else { "" }
}

// Says how much of the forecast rests on guesses.
fn guess_note(app: App) -> Text {
  var guesses = 0
  for id, state in app.forecast.states {
    if state.is_remaining() and app.forecast.estimates[id].is_guess { guesses += 1 }
  }

  if guesses == 0 {
    ""
  } else {
    " ({guesses.with_noun("task is a guess", "tasks are guesses")})"
  }
}

fn pace_line(app: App) -> Text {
  pace = "{app.forecast.pace}% of the usual times"
  if app.forecast.is_set_by_chain() {
    "Pace is {pace}, but the longest chain sets the finish"
  } else {
    "Forecast at {pace}"
  }
}

const count_gap = 2

// The counts go on to another line if they have to, and the number of workers is on the right.
fn count_lines(app: App, columns: Size) {
  var items = State.all.map(state => {
    count = app.forecast.counts.get(state)
    style = if count == 0 { Style { dim: true } } else { state_style(state) }
    Run { text: "{count} {state.name}", style }
  })

  workers = Run { text: app.setup.workers.with_noun("worker", "workers") }
  items.push(workers)
  for line in fill_lines(items, columns) {
    ui.row(
      gap: count_gap,
      () => for item in line {
        width: ui.Length = if item == workers { :fill } else { :fit }
        ui.label(item.text, style: item.style, align: :right, width: width)
      },
    )
  }
}

// The items are ASCII, so each byte takes a column.
fn fill_lines(items: [Run], columns: Size) -> List<List<Run>> {
  var lines = List<List<Run>>(), room = 0
  for item in items {
    if item.text.size > room {
      lines.push([])
      room = columns
    }

    lines[lines.size - 1].push(item)
    room -= item.text.size + count_gap
  }

  lines
}

fn chain_line(app: App, columns: Size) {
  chain = app.forecast.chain
  if app.forecast.marked.is_empty() { return }

  queueing = app.forecast.usual.time_left - chain.length
  extra = if queueing < 1s { "" } else { " (+{wording.length(queueing)} waiting for workers)" }
  names = app.forecast.marked.first_items(columns).map(id => app.list.plan.tasks[id].name)
  ui.styled_text(
    [
      Run { text: "{chain_mark} Longest chain {wording.wait(chain.length)}", style: chain_style },
      Run { text: "{extra}: " },
      Run { text: names.join(" → "), style: chain_style },
    ],
    wraps: false,
  )
}

fn warnings(app: App) {
  style = Style { color: :yellow }
  for trouble in app.troubles {
    if trouble?.message is some(message) { ui.text(message, style: style) }
  }

  if app.journal.first_unlisted() is some(name) {
    count = app.journal.unlisted.size
    names = count.with_noun("name in begin isn't listed:", "names in begin aren't listed, such as")
    ui.text("{names} {wording.cut_short(name)}", style: style)
  }

  if app.journal.last_skipped is some(line) {
    count = app.journal.skipped_count.with_noun("event", "events")
    ui.text("{count} skipped. Line {line.number}: {line.problem.message}", style: style)
  }
}
