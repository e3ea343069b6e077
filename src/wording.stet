// Times as the screen shows them.
import zone { Zone }

// The units are always written, so that a length can't be taken for a time of day.
pub fn length(time: Duration) -> Text {
  require time >= 0s

  seconds = time.seconds()
  if seconds < 10 { return "{time.round_down(100ms).float_seconds()}s" }
  if seconds < 60 { return "{seconds}s" }
  if seconds < 3600 { return "{seconds / 60}m{(seconds % 60).zero_pad(2)}s" }
  "{seconds / 3600}h{(seconds / 60 % 60).zero_pad(2)}m"
}

// A wait is rounded up, so that the screen doesn't promise more than the forecast does.
pub fn wait(time: Duration) -> Text {
  length(time.round_up(if time > 1h { 1m } else { 1s }))
}

// The date is left out if it's today.
pub fn clock(at: Moment, now: Moment, local: Zone) -> Text {
  shown = at.round_up(1s)
  is_today = local.to_local(shown).date == local.to_local(now).date
  local.format(if is_today { "%H:%M:%S" } else { "%Y-%m-%d %H:%M:%S" }, shown)
}
