// How long each task took in earlier runs.
import json { Json }
import ./journal { Journal, Timing }
import ./plan { Plan }

// Only recent runs say much about the next one.
const kept_per_task = 10

// Each task's timings are in the order in which they were saved. Tasks are known by name, so a
// history outlives changes to the plan.
pub data History { timings: Map<Text, List<Timing>> }
pub History is Json { is_saved = true }

pub fn History.new() -> History { History { timings: Map() } }

pub fn History.parse(bytes: [u8]) -> History { json.decode_saved<History>(bytes) }

pub fn History.to_json(self) -> Text { json.encode(self) + "\n" }

pub fn History.of_task(self, name: Str) -> [Timing] { @timings.get(name) else [] }

// Adds the timing of each task that's done, and returns how many of them were new. A failure is
// left out, since it says little about how long the whole task takes.
pub fn History.add_run(edit self, plan: Plan, journal: Journal) -> Int {
  var added = 0
  for id, report in journal.reports {
    :done(some(timing)) = report else continue
    edit timings = @timings.get_or_insert(plan.tasks[id].name, [])
    if timings.has(timing) { continue }

    timings.push(timing)
    if timings.size > kept_per_task { timings.remove_range(0, timings.size - kept_per_task) }
    added += 1
  }

  added
}
