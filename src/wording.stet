// Times and long texts, as the screen shows them.
import zone { Zone }

// The units are always written, so that a length can't be taken for a time of day.
pub fn length(time: Duration) -> Text {
  require time >= 0s

  seconds = time.seconds()
  if seconds < 10 { return "{time.round_down(100ms).float_seconds()}s" }
  if seconds < 60 { return "{seconds}s" }
  if seconds < 3600 { return "{seconds / 60}m{(seconds % 60).zero_pad(2)}s" }
  "{seconds / 3600}h{(seconds / 60 % 60).zero_pad(2)}m"
}

// A wait is rounded up, so that the screen doesn't promise more than the forecast does.
pub fn wait(time: Duration) -> Text {
  length(time.round_up(if time > 1h { 1m } else { 1s }))
}

// The date is left out if it's today.
pub fn clock(at: Moment, now: Moment, local: Zone) -> Text {
  shown = at.round_up(1s)
  is_today = local.to_local(shown).date == local.to_local(now).date
  local.format(if is_today { "%H:%M:%S" } else { "%Y-%m-%d %H:%M:%S" }, shown)
}

// A warning may quote a cycle of every task, or a name of any length, which would leave no room on
// the screen for the build.
const max_quoted_bytes = 240

pub fn cut_short(text: Str) -> Text {
  if text.size > max_quoted_bytes { "{text.first_bytes(max_quoted_bytes)}…" } else { text }
}
