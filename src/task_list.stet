// The list of tasks, with a bar for each one that's running.
import extra/term_ui as ui
import extra/tui { Run, Style }
import ./app { App }
import ./plan { TaskId }
import ./rows { Order }
import ./styles { chain_mark, chain_style, state_style }
import ./wording

type Column = task | state | progress | time | estimate | overrun

fn heading(column: Column, order: Order, state_width: Size) -> ui.TableColumn {
  (state, overrun) = if order is :by_state {
    ("State ▼", "Overrun")
  } else {
    ("State", "Overrun ▼")
  }

  match column {
    :task => ui.TableColumn { title: "  Task", width: :weighted(3) }
    :state => ui.TableColumn { title: state, width: :fixed(state_width) }
    :progress => ui.TableColumn { title: "Progress", width: :weighted(2) }
    :time => ui.TableColumn { title: "Time", width: :fixed(7), align: :right }
    :estimate => ui.TableColumn { title: "Estimate", width: :fixed(12), align: :right }
    :overrun => ui.TableColumn { title: overrun, width: :fixed(9), align: :right }
  }
}

// The narrowest list that has a column. Names, marks and bars need the room more than these do.
table min_width(column: Column, order: Order) -> Int {
  :time    | _           => 74
  :overrun | :by_state   => 66
  :overrun | :by_overrun => 50
  _        | _           => 0
}

const muted = Style { dim: true }
const late = Style { color: :red }

pub fn show(edit app: App) {
  // Names keep the room unless the longest label is in use.
  state_width = if app.forecast.standings.has(:not_needed) { 10 } else { 7 }
  ui.with_size((width, _) => {
    columns = Column.all.filter(column => width >= min_width(column, app.rows.order))
    selected = ui.table_list(
      "tasks",
      columns.map(column => heading(column, app.rows.order, state_width)),
      app.rows.tasks.size,
      app.rows.selected,
      (row, column) => cell(app, app.rows.tasks[row], columns[column]),
    )
    app.select(selected)
  })

  if ui.is_pressed(:enter, help: "output") { app.open_output() }

  (other, help) = match app.rows.order {
    :by_state => (Order.by_overrun, "sort by overrun")
    :by_overrun => (Order.by_state, "sort by state")
  }

  if ui.is_pressed(:char('o'), help: help) { app.sort(other) }
}

fn cell(app: App, id: TaskId, column: Column) {
  forecast = app.forecast
  standing = forecast.standings[id]
  estimate = forecast.estimates[id]
  match column {
    :task => ui.with_size(height: :fixed(1), (columns, _) => {
      (mark, style) = if forecast.marked.has(id) {
        (chain_mark, chain_style)
      } else {
        (" ", Style {})
      }

      ui.label("{mark} {ending_of(app.list.plan.tasks[id].name, columns - 2)}", style: style)
    })
    :state => ui.label(standing.label, style: state_style(standing.state))
    :progress => progress(app, id)
    :time => if app.journal.time_spent(id, forecast.now) is some(spent) {
      ui.label(wording.length(spent), align: :right)
    }
    :estimate if estimate.is_guess => {
      style = Style { color: :yellow, italic: true }
      ui.label("guess {wording.length(estimate.time)}", style: style, align: :right)
    }
    :estimate => ui.label(wording.length(estimate.time), align: :right)
    :overrun => if forecast.overrun(app.journal, id) is some(overrun) and overrun >= 100ms {
      ui.label("+{wording.length(overrun)}", style: late, align: :right)
    }
  }
}

// Names are often paths, which differ at the end.
fn ending_of(name: Str, columns: Int) -> Text {
  if tui.display_width(name) <= columns { return name }

  var ending = ""
  for char in name.char_list().reversed() {
    longer = "{char}{ending}"
    if tui.display_width(longer) >= columns { break }
    ending = longer
  }

  "…{ending}"
}

expect ending_of("src/core.o", 10) == "src/core.o"
expect ending_of("src/core.o", 7) == "…core.o"
expect ending_of("src/日本語.o", 6) == "…語.o"

fn progress(app: App, id: TaskId) {
  forecast = app.forecast
  match forecast.standings[id] {
    :running => ui.with_size(height: :fixed(1), (columns, _) => {
      spent = app.journal.time_spent(id, forecast.now) else panic("it's running")
      style = if forecast.marked.has(id) { chain_style } else { state_style(:running) }
      ui.styled_text(bar(spent, forecast.estimates[id].time, columns, style), wraps: false)
    })
    :waiting if forecast.until_start(id) == 0s => ui.label("up next", style: muted)
    :waiting => ui.label("starts in {wording.wait(forecast.until_start(id))}", style: muted)
    :blocked => {
      cause = forecast.blockers[id] else panic("something blocks it")
      ui.label("needs {app.list.plan.tasks[cause].name}", style: muted)
    }
    :done | :not_needed | :failed | :cut_off | :not_run => {}
  }
}

// A bar fills up as its estimate is used. After that it stands for all the time spent, and the part
// that's past the estimate has its own mark as well as its own color.
fn bar(spent: Duration, estimate: Duration, columns: Size, style: Style) -> List<Run> {
  whole = max(spent, estimate).ms()
  used = min(spent, estimate).ms()
  filled = if whole == 0 { 0 } else { used * columns / whole }
  (mark, rest_style) = if spent > estimate { ("═", late) } else { ("·", muted) }
  [
    Run { text: "━".repeat(filled), style },
    Run { text: mark.repeat(columns - filled), style: rest_style },
  ]
}
