// What the screen shows, and what each key does.
import extra/term_ui as ui
import ./app { App }
import ./summary
import ./task_list

const refresh_period = 250ms

// This runs again after every key or timer, so the state changes only inside a handler.
pub fn show(edit app: App, now: Moment) {
  if ui.every("refresh", if app.is_behind() { 1ms } else { refresh_period }) { app.refresh(now) }

  ui.column(padding: (1, 0), () => {
    summary.show(app)
    ui.separator()
    task_list.show(edit app)
    if ui.is_pressed(:char('q'), help: "quit") { ui.quit() }
    ui.key_help()
  })
}
