// These tests run the real main on a simulated machine, where waiting takes no time.
import extra/tui
import server/scenarios {
  CommandResult, HostProcess, becomes_true, run_command, start_command, write_file,
}

fn screen(program: HostProcess) -> Text {
  var pane = tui.Pane.new(80, 24, 0)
  _ = pane.push(program.terminal_output().bytes)
  pane.frame(0).text()
}

fn soon_shows(program: HostProcess, text: Str) -> Bool {
  becomes_true(5s, () => screen(program).contains(text))
}

fn start_watching(arguments: Str = "tasks events -j 2") -> HostProcess {
  write_file("tasks", "a:\nb: a\n")
  program = start_command(arguments, has_terminal: true)
  expect soon_shows(program, "quit")
  program
}

test "a build is followed from before it starts" with scenarios {
  scenarios.run(main, autostart: false, () => {
    program = start_watching()
    expect soon_shows(program, "Not started. It should take 1m00s (2 tasks are guesses)")
    write_file("events", "1 start a\n")
    expect soon_shows(program, "1 waiting  1 running")
    write_file("events", "1 start a\n3 done a\n3 start b\n4 done b\n")
    expect soon_shows(program, "Finished at 1970-01-01 00:00:04")
    program.type_text("q")
    expect program.wait_for_exit(1s) == 0
  })
}

test "the forecast is for the number of workers that was asked for" with scenarios {
  scenarios.run(main, autostart: false, () => {
    (workers, wait) = each((1, "2m00s"), (2, "1m00s"), (4, "30s"))
    write_file("wide", "a:\nb:\nc:\nd:\n")
    expect soon_shows(start_watching("wide events -j {workers}"), "It should take {wait} ")
  })
}

test "the next build is forecast from the timings that were saved" with scenarios {
  scenarios.run(main, autostart: false, () => {
    write_file("events", "1 start a\n21 done a\n21 start b\n24 done b\n")
    program = start_watching()
    program.type_text("s")
    expect soon_shows(program, "Saved 2 timings in forecast-history.json")
    write_file("events", "")
    for watcher in [program, start_watching()] {
      expect soon_shows(watcher, "Not started. It should take 23s")
      expect not screen(watcher).contains("guess")
    }
  })
}

test "Ctrl-C and SIGTERM aren't a success, and the screen is put back" with scenarios {
  scenarios.run(main, autostart: false, () => {
    program = start_watching()
    by_key = each(true, false)
    if by_key { program.type_text("\x03") } else { program.signal(:term) }
    expect program.wait_for_exit(1s) == if by_key { 130 } else { 143 }
    expect not screen(program).contains("quit")
  })
}

fn refusal(message: Str) -> CommandResult {
  CommandResult { exit_code: 1, stderr: "forecast: {message}\n" }
}

test "it says why it can't start" with scenarios {
  scenarios.run(main, autostart: false, () => {
    expect run_command("tasks events -j 1") == refusal("tasks: no such file or folder")
    write_file("tasks", "a: b\n")
    expect run_command("tasks events -j 1") == refusal("tasks: line 1: b isn't listed as a task")
    write_file("tasks", "a:\n")
    expect run_command("tasks events -j 0").exit_code == 2
    expect run_command("tasks events -j 1 --history tasks").stderr
      .starts_with("forecast: tasks isn't a history: ")
    no_terminal = run_command("tasks events -j 1")
    expect no_terminal.exit_code == 1 and no_terminal.stderr.contains("can't use the terminal")
  })
}
