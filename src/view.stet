// What the screen shows, and what each key does.
import extra/term_ui as ui
import extra/tui { Style }
import ./app { App }
import ./output { Output }
import ./summary
import ./task_list

pub const refresh_period = 250ms
pub const notice_time = 5s

// This runs again after every key or timer, so the state changes only inside a handler.
pub fn show(edit app: App, now: Moment) {
  if ui.every("refresh", if app.is_behind() { 1ms } else { refresh_period }) { app.refresh(now) }

  ui.column(padding: (1, 0), () => {
    summary.show(app)
    if app.output is some(open) {
      output_panel(app, open)
      if ui.is_pressed(:escape, help: "back") or ui.is_pressed(:enter) { app.close_output() }
    } else {
      ui.separator()
      task_list.show(edit app)
    }

    notice_line(edit app)
    if ui.is_pressed(:char('s'), help: "save timings") { app.save(now) }
    if ui.is_pressed(:char('q'), help: "quit") { ui.quit() }
    ui.key_help()
  })
}

fn output_panel(app: App, open: Output) {
  id = app.list.plan.find(open.name) else panic("a dropped task's output is closed")
  ui.panel("{open.name} ({app.forecast.standings[id].label})", () => {
    if open.trouble is some(trouble) { ui.text(trouble, style: Style { color: :yellow }) }
    ui.scroll_list("output", open.transcript.line_count(), follows_end: true, index => {
      ui.text(open.transcript.line(index))
    })
  })
}

// A failure stays until the next try, since whoever pressed the key may have left for lunch.
fn notice_line(edit app: App) {
  notice = app.notice else return
  match notice {
    :failure(message) => ui.text(message, style: Style { color: :red, bold: true })
    :info(message) => {
      ui.text(message, style: Style { color: :green })
      if ui.after(message, notice_time) { app.clear_notice() }
    }
  }
}
