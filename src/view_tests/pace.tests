// What the screen shows on slow days and quick ones.
import system { FakeDisk }
import unix
import ./screen { Example, PaceLine, Screen, saved_times }

with Fs, Disk, FileInfo, FileControl = FakeDisk.new()

// o1 to o20, link and test, and any more of a list.
fn twenty_objects(more: Str = "") -> Example {
  names = List.filled_by(20, index => "o{index + 1}")
  var usual: List<(Text, Duration)> = [("link", 60s), ("test", 120s), ("lint", 10s)]
  for name in names { usual.push((name, 40s)) }

  list = "{names.join(":\n")}:\nlink: {names.join(" ")}\ntest: link\n{more}"
  Example { list, usual, size: (100, 34) }
}

// The lines for so many objects, which each took that long.
fn objects_done(count: Size, took: Duration) -> Text {
  end = Moment.from_seconds(1780)
  List
    .filled_by(count, index => "{end - took} start o{index + 1}\n{end} done o{index + 1}\n")
    .join("")
}

// a, b and c, which usually take 20s each and so are just enough for a pace, and then other tasks.
fn abc_then(list: Str, usual: [(Text, Duration)]) -> Example {
  var example = Example { list: "a:\nb:\nc:\n{list}" }
  for name in ["a", "b", "c"] { example.usual.push((name, 20s)) }
  example.usual.extend(usual)
  example
}

// The lines for a, b and c, which each took that long.
fn abc_done(took: Duration) -> Text {
  end = Moment.from_seconds(1700) + took
  ["a", "b", "c"].map(name => "1700 start {name}\n{end} done {name}\n").join("")
}

const chain_sets_finish = "Pace is 50% of the usual times, but the longest chain sets the finish"

test "on a slow day the finish and the starts are later, and the rest is in the usual times" {
  var screen = Screen.of(twenty_objects(), objects_done(4, 80s))
  expect screen.lines()[0] == "Finishes in 16m40s, at 00:46:40" and screen.pace() == 200
  expect screen.row_of("link") == "waiting starts in 10m40s 1m00s"
  expect screen.row_of("o1") == "done 1m20s 40s +40s"
  expect screen.shows("◆ Longest chain 3m40s (+4m40s waiting for workers): o5 → link → test")

  // The bar has 92 columns, and 100 seconds of 1,100 have gone.
  expect screen.elapsed() == "1m40s" and screen.lines()[1].count("█") == 8
}

test "on a slow day, a running task is expected to take its estimate at that pace" {
  (link_has_run, wait, start, chain) = each<(Duration, Str, Str, Str)>(
    (30m, "32m00s", "starts in 30m00s", "1m00s"),
    (10m, "52m00s", "starts in 50m00s", "21m00s"),
    (61m, "2m00s", "up next", "1m00s"),
  )
  example = abc_then("link: a b c\ntest: link", [("link", 30m), ("test", 1m)])
  var screen = Screen.of(Example { ..example, size: (100, 14) }, "{abc_done(40s)}1800 start link\n")
  screen.wait(link_has_run)
  expect screen.shows("Finishes in {wait},") and screen.pace() == 200
  expect screen.row_of("test") == "waiting {start} 1m00s"
  expect screen.lines().has("◆ Longest chain {chain}: link → test")
}

test "on a slow day the chain and the order of rows are the usual ones, though another ends last" {
  example = abc_then("x:\ny:\nafter_x: x\nafter_y: y", [
    ("x", 10m),
    ("y", 3m),
    ("after_x", 1m),
    ("after_y", 1m),
  ])
  events = "{abc_done(40s)}1260 start x\n1800 start y\n"
  var screen = Screen.of(Example { ..example, size: (100, 20) }, events)
  expect screen.shows("Finishes in 13m00s,") and screen.pace() == 200
  expect screen.lines().has("◆ Longest chain 4m00s: y → after_y")
  expect screen.rows()[2..4]
    == ["after_x waiting starts in 11m00s 1m00s", "◆ after_y waiting starts in 6m00s 1m00s"]
}

test "on a slow day a task that isn't needed takes no time, and is still waited through" {
  example = abc_then("x:\ngroup: x\nlink: group", [("x", 10m), ("group", 15m), ("link", 1m)])
  events = "1500 begin a b c x link\n1500 start x\n{abc_done(40s)}"
  var screen = Screen.of(Example { ..example, size: (100, 20) }, events)
  expect screen.shows("Finishes in 17m00s,") and screen.pace() == 200
  expect screen.row_of("link") == "waiting starts in 15m00s 1m00s"
  expect screen.lines().has("◆ Longest chain 6m00s: x → link")
}

test "on a quick day the finish and the starts are sooner" {
  var screen = Screen.of(twenty_objects(), objects_done(4, 30s))
  expect screen.lines()[0] == "Finishes in 6m15s, at 00:36:15" and screen.pace() == 75
  expect screen.row_of("link") == "waiting starts in 4m00s 1m00s"
}

test "but the finish is never sooner than the longest chain of estimates" {
  var screen = Screen.of(twenty_objects(), objects_done(20, 20s))
  expect screen.lines()[0] == "Finishes in 3m00s, at 00:33:00"
  expect screen.pace_line() == PaceLine.chain(50)
  expect screen.shows("◆ Longest chain 3m00s: link → test")
  expect screen.row_of("test") == "waiting starts in 30s 2m00s"
}

test "the pace's line says so if the longest chain sets the finish" {
  var screen = Screen.of(abc_then("d:", [("d", 100s)]), abc_done(10s))
  expect screen.shows("Finishes in 1m40s") and screen.lines()[2] == chain_sets_finish
  screen.session.resize((40, 14))
  expect screen.lines()[2..4].join(" ") == chain_sets_finish
}

test "but not if the scaled time left is just as long" {
  example = abc_then("d:\ne:\nf:\ng:", [("d", 100s), ("e", 100s), ("f", 100s), ("g", 100s)])
  var screen = Screen.of(example, abc_done(10s))
  expect screen.shows("Finishes in 1m40s")
  expect screen.lines()[2] == "Forecast at 50% of the usual times"
}

test "no pace changes the order of rows, the chain or a running task's row" {
  running = "1790 start o9\n1750 start o7\n"
  var usual = Screen.of(twenty_objects(), objects_done(4, 40s) + running)
  var screen = Screen.of(twenty_objects(), objects_done(4, each(1s, 41s, 80s, 1000s)) + running)
  expect screen.names() == usual.names()
  expect screen.shows(usual.lines()[3]) and screen.app.forecast.marked == usual.app.forecast.marked
  for name in ["o7", "o9"] { expect screen.row_of(name) == usual.row_of(name) }
}

test "the pace can be read at 40 columns" {
  var screen = Screen.of(twenty_objects(), objects_done(4, 80s))
  screen.session.resize((40, 14))
  expect screen.lines().has("Forecast at 200% of the usual times")
}

test "there's no pace until three tasks are done" {
  var screen = Screen.of(twenty_objects(), objects_done(2, 80s))
  expect screen.shows("Finishes in 9m00s") and screen.pace() is none
  screen.add_events("1780 start o3\n1800 done o3\n")
  expect screen.shows("Finishes in 13m30s") and screen.pace() == 150
}

test "nor until their estimates total a minute" {
  (usual, wait, pace) = each<(Duration, Str, Int?)>((19s, "1m40s", none), (20s, "3m20s", some(200)))
  example = Example {
    list: "a:\nb:\nc:\nd:",
    usual: [("a", 20s), ("b", 20s), ("c", usual), ("d", 100s)],
  }

  var screen = Screen.of(example, abc_done(40s))
  expect screen.shows("Finishes in {wait}") and screen.pace() == pace
}

test "a guess, a failure and a finish with no start don't count in the pace" {
  others =
    "700 start new\n1700 done new\n1200 start lint\n1700 failed lint\n1790 done o5\n1790 done o6\n"
  var screen = Screen.of(twenty_objects(more: "new:\nlint:"), objects_done(4, 80s) + others)
  expect screen.shows("Failed. The rest ends in 15m20s") and screen.pace() == 200
}

test "a task counts in the pace once, by its latest attempt" {
  var screen = Screen.of(twenty_objects(), "{objects_done(4, 80s)}1790 start o4\n")
  expect screen.shows("Finishes in 17m50s") and screen.pace() == 200
  expect screen.row_of("link") == "waiting starts in 11m50s 1m00s"
  screen.add_events("1790 start o3\n")
  expect screen.shows("Finishes in 8m50s") and screen.pace() is none
  screen.add_events("1800 done o3\n1800 done o3\n")
  expect screen.pace() == 142
}

test "the finish goes by the pace that's shown, which is rounded and kept within its limits" {
  (four, fifth, wait, pace) = each<(Duration, Duration, Str, Int?)>(
    (40s, 40s, "8m20s", none),
    (40s, 41s, "8m25s", some(101)),
    (40s, 4000s, "33m20s", some(400)),
    (1s, 1s, "4m10s", some(50)),
  )
  var screen = Screen.of(twenty_objects(), "{objects_done(4, four)}1800 start o5\n")
  screen.wait(fifth)
  screen.add_events("{screen.now} done o5\n")
  expect screen.shows("Finishes in {wait}") and screen.pace() == pace
}

test "a save stores the real times and keeps the pace, which lasts only for its run" {
  var screen = Screen.of(twenty_objects(), objects_done(4, 80s))
  screen.press("s")
  expect screen.shows("Saved 4 timings")
  for name in ["o1", "o2", "o3", "o4"] { expect saved_times(name) == [40s, 80s] }
  expect screen.shows("Finishes in 16m40s") and screen.pace() == 200

  screen.add_events("1800 end 130\n")
  expect screen.shows("Stopped at") and screen.pace() is none
  screen.add_events("1800 begin\n")
  expect screen.shows("Finishes in 11m00s") and screen.pace() is none
  expect screen.row_of("o1") == "waiting up next 1m20s"
}

test "the pace goes once nothing is waiting or running, even with no end" {
  var screen = Screen.of(twenty_objects(), "{objects_done(20, 80s)}1780 start link\n")
  expect screen.pace() == 200
  screen.add_events(each("1800 failed link\n", "1800 done link\n1800 done test\n"))
  expect screen.pace() is none
}

test "the longest times that the files can hold don't break the pace" {
  events = ["a", "b", "c"].map(name => "1 start {name}\n253402300799 done {name}\n").join("")
  var screen = Screen.of(abc_then("d:\ne: d", [("d", 24h * 365 * 36_000)]), events)
  expect screen.shows("Finishes in 320255973h") and screen.pace() == 400
}
