import ./model { read_length }

test "a length has two units at most" {
  expect [0s, 340ms, 9999ms, 10s, 59.9s, 65s, 3599s, 1h, 100h + 5m].map(length)
    == ["0s", "0.3s", "9.9s", "10s", "59s", "1m05s", "59m59s", "1h00m", "100h05m"]
}

test "a wait is rounded up" {
  expect [0s, 1ms, 59.1s, 3599.5s, 1h + 1s].map(wait) == ["0s", "1s", "1m00s", "1h00m", "1h01m"]
}

test "a wait is never shown as shorter than it is, or much longer" (ms: u32) {
  time = 1ms * ms
  expect time <= read_length(wait(time)) < time + if time > 1h { 1m } else { 1s }
}

test "a time of day is local, and has its date if that isn't today" {
  tokyo = zone.parse_posix("JST-9") else panic("that's a rule")
  now = Moment.from_seconds(1_799_215_200)
  expect clock(now + 500ms, now, tokyo) == "15:00:01"
  expect clock(now + 9h, now, tokyo) == "2027-01-07 00:00:00"
}

test "any time can be shown" (at: Moment, now: Moment) {
  _ = clock(at, now, Zone.new_utc())
  _ = wait((at - now).abs())
}
