// forecast TASKS EVENTS -j N
//
// Watches a parallel build, and predicts when it will finish.
import cli
import io
import screen_io { ScreenIo }
import system
import terminal
import zone
import extra/term_ui as ui
import ./app { App, Setup }
import ./history_file { HistoryFile }
import ./plan_file { PlanFile }
import ./schedule { Workers }
import ./trouble { Trouble }
import ./view

// Watches a parallel build, and predicts when it will finish. TASKS has a line for each task, such
// as `app: main.o util.o`. The build adds lines to EVENTS, such as `1799215200.5 start app`, with
// `done` or `failed` at the task's end. It may put `TIME begin [NAME...]` before a run, with the
// tasks that it means to do, and `TIME end STATUS` after it.
data Options {
  tasks: cli.File,
  events: cli.File,
  workers: Workers,    // how many tasks the build runs at once
  logs: cli.File?,     // the folder with each task's output, in NAME.log (default logs)
  history: cli.File?,  // timings of earlier runs (default forecast-history.json)
}

Options is cli.Cli {
  tasks as "TASKS", events as "EVENTS", workers as "-j --workers", logs as "--logs DIR"
}

// How long the program has to finish after a signal such as SIGTERM.
const time_to_stop = 5s

fn load(options: Options) -> App {
  setup = Setup {
    workers: options.workers,
    zone: zone.local(system.time_zone()) catch e { fail Trouble { message: "{e}" } },
    events_file: options.events.path(),
    logs_folder: options.logs?.path() else "logs",
  }

  list = PlanFile.open(options.tasks.path())
  saved = HistoryFile.open(options.history?.path() else "forecast-history.json")
  App.new(setup, list, saved, Clock.now())
}

// `ui.run` would copy the whole build at each event, so as to survive a panic. There's nothing to
// lose here, since starting again reads it all back from the files.
fn watch(edit app: App) -> ui.Ending {
  (ending, received) = terminal.full_screen(time_to_stop, screen => with ScreenIo = screen.io() {
    ui.run_without_undo((edit provider) => with ui.View = edit provider {
      view.show(edit app, Clock.now())
    })
  })

  // If a signal stopped the program, it exits by that signal once main has returned.
  if received is some(signal) { Signals.exit_with_signal(signal) }
  ending
}

fn main() -> u8 {
  options = cli.read<Options>("forecast") catch e { return cli.report(e) }
  var app = load(options) catch trouble {
    return io.report(1, "forecast: {system.unquoted_line(trouble.message)}")
  }

  ending = watch(edit app) catch e { return io.report(1, "forecast: can't use the terminal: {e}") }
  match ending {
    :quit => 0
    :interrupted => 130  // as a shell reports Ctrl-C
  }
}
