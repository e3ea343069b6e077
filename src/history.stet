// How long each task took in earlier runs.
import json { Json }
import ./journal { Journal, Timing }
import ./plan { Plan }

// Only recent runs say much about the next one.
const kept_per_task = 10

// Each task's timings are in the order in which they were saved. Tasks are known by name, so a
// history outlives changes to the plan.
pub data History { timings: Map<Text, List<Timing>> }
pub History is Json { is_saved = true }

pub fn History.new() -> History { History { timings: Map() } }

pub fn History.parse(bytes: [u8]) -> History { json.decode_saved<History>(bytes) }

pub fn History.to_json(self) -> Text { json.encode(self) + "\n" }

pub fn History.of_task(self, name: Str) -> [Timing] {
  claim if @timings.get(name) is some(saved) { result == saved } else { result.is_empty() }

  @timings.get(name) else []
}

// A task's timings from other runs, in the order in which they were saved. `own` has its timings in
// this run.
pub spec fn other_runs(saved: [Timing], own: [Timing]) -> [Timing] {
  saved.filter(timing => not own.has(timing))
}

pub spec fn last_of(timings: [Timing], count: Size) -> [Timing] {
  timings[max(timings.size - count, 0)..]
}

// How many of a run's timings were new to a history, and how many were kept out of it.
pub data Tally { added: Int = 0, left_out: Int = 0 }

// Adds the timing of each task that's done. A failure isn't added, since it says little about how
// long the whole task takes. `is_whole` says that the journal has all that the build has reported.
pub fn History.add_run(edit self, plan: Plan, journal: Journal, is_whole: Bool) -> Tally {
  var tally = Tally {}
  for id, report in journal.reports {
    :done(some(timing)) = report else continue
    edit saved = @timings.get_or_insert(plan.tasks[id].name, [])
    match offer_timing(edit saved, timing, journal.timings[id], is_whole) {
      :added => tally.added += 1
      :left_out => tally.left_out += 1
      :already_saved => {}
    }
  }

  tally
}

// What became of a timing that was offered to a history.
type Offer = added | already_saved | left_out

// Without all the events, a timing that started no earlier than `latest` may be a retry in this
// run, which another copy has read and saved.
fn offer_timing(edit saved: List<Timing>, latest: Timing, own: [Timing], is_whole: Bool) -> Offer {
  proved require own.has(latest)

  // **A run counts once, even with its events gone.** No save puts its timing beside one that could
  // be of the same run, by a clock that doesn't go back.
  claim if not is_whole and saved != old saved {
    every timing in saved {
      timing == latest or (timing.start < latest.start and not own.has(timing))
    }
  }

  // Nothing else keeps a timing out.
  claim if is_whole
      or every timing in old saved { timing.start < latest.start or own.has(timing) } {
    saved.filter(timing => own.has(timing)) == [latest]
  } else {
    saved == old saved
  }

  // A task's estimate comes from these, so a save changes neither that nor its part in the pace.
  claim last_of(other_runs(saved, own), 5) == last_of(other_runs(old saved, own), 5)

  claim (result is :already_saved) == (old saved).has(latest)
  claim (result is :left_out) == not saved.has(latest)

  if not is_whole and saved.any(timing => timing.start >= latest.start and not own.has(timing)) {
    return if saved.has(latest) { :already_saved } else { :left_out }
  }

  if add_timing(edit saved, latest, own) { :added } else { :already_saved }
}

// Puts a task's latest attempt in place of any other from this run. Returns whether it was new.
fn add_timing(edit saved: List<Timing>, latest: Timing, own: [Timing]) -> Bool {
  proved require own.has(latest)

  // **A run counts once,** however often it's saved and its tasks are tried again.
  claim saved.filter(timing => own.has(timing)) == [latest]

  // **Other runs are kept,** apart from the oldest when there's no room.
  claim other_runs(saved, own) == other_runs(old saved, own)
    or other_runs(saved, own) == last_of(other_runs(old saved, own), 9)

  claim result == not (old saved).has(latest)

  // A new timing counts as the most recent, and doesn't make the history longer than ten.
  claim if result { saved.last() == some(latest) and saved.size <= 10 }

  if saved.filter(timing => own.has(timing)) == [latest] { return false }

  is_new = not saved.has(latest)
  saved.retain(timing => not own.has(timing))
  if saved.size >= kept_per_task { saved.remove_range(0, saved.size - kept_per_task + 1) }
  saved.push(latest)
  is_new
}
