// The outlook for a build at one moment.
import ./chains {
  Chain, begins_most_overdue, has_its_head, is_chain, length_of, longest_chain, no_chain_is_longer,
}
import ./estimates { Estimate, estimates_of, has_history, is_median, is_right_guess, recent_times }
import ./history { History }
import ./journal { Journal }
import ./pace { Pace, at_pace, is_right_pace, pace_of, scaled, usual_pace }
import ./plan { Plan, TaskId }
import ./playout { Playout, is_played_out }
import ./schedule { Workers, all_work }
import ./slow_day { is_slow_work, slow_work_of, usual_chains_fit }
import ./states { Counts, Standing, State, are_right_standings, standings_of }
import ./usual_work { is_usual_work, usual_work_of }

// Each list but `marked` has an item for each task of the plan. Only `slow_day` and `time_left`
// follow the pace, and the other fields are in the usual times.
pub type Forecast {
  pub readonly now: Moment,
  pub readonly standings: List<Standing>,
  pub readonly blockers: List<TaskId?>,
  pub readonly states: List<State>,
  pub readonly counts: Counts,
  pub readonly estimates: List<Estimate>,
  pub readonly usual: Playout,
  pub readonly chain: Chain,
  // The chain's tasks as they're shown, without those that aren't needed.
  pub readonly marked: List<TaskId>,
  pub readonly pace: Pace,
  pub readonly slow_day: Playout?,
  pub readonly time_left: Duration,
}
  // **Counted once.**
  claim every state: State { @counts.get(state) == @states.count_of(state) }
  claim @counts.waiting + @counts.running + @counts.done + @counts.failed + @counts.blocked
    == @states.size

  // The screen never promises a finish that's sooner than the chain that it shows beside it.
  claim @time_left >= @chain.length, @usual.time_left >= @chain.length

  // **Unless the day is slow, the time left is scaled,** as far as the longest chain allows.
  claim if @pace <= 100 {
    @time_left.micros() == max(scaled(@usual.time_left, @pace), @chain.length.micros())
  }

pub fn Forecast.of(
  plan: Plan,
  history: History,
  journal: Journal,
  workers: Workers,
  now: Moment,
) -> Forecast {
  require journal.reports.size == plan.tasks.size

  claim result.now == now, result.states.size == plan.tasks.size
  claim result.estimates.size == plan.tasks.size, result.usual.work.size == plan.tasks.size
  claim are_right_standings(result.standings, result.blockers, plan.tasks, journal)
  claim every id, standing in result.standings { result.states[id] == standing.state }

  // **Once a run has ended, no task is waiting or running,** and no more time is promised.
  claim if journal.end is not none {
    result.counts.waiting == 0 and result.counts.running == 0 and result.time_left == 0s
  }

  // **Guesses are marked.**
  claim every id, task in plan.tasks {
    result.estimates[id].is_guess
      == not has_history(history.of_task(task.name), journal.timings[id])
  }

  // **An estimate is the median** of its task's last five timings in other runs, or else the guess.
  claim every id, estimate in result.estimates {
    saved = history.of_task(plan.tasks[id].name)
    if estimate.is_guess {
      is_right_guess(estimate.time, result.estimates, journal.reports)
    } else {
      is_median(estimate.time, recent_times(saved, journal.timings[id]))
    }
  }

  claim is_usual_work(
    result.usual.work, plan.tasks, result.standings, result.estimates, journal.reports, now,
  )

  // **Never sooner than the longest chain,** which is the one that's highlighted.
  claim no_chain_is_longer(plan.tasks, result.usual.work, result.time_left)
  claim no_chain_is_longer(plan.tasks, result.usual.work, result.chain.length)
  claim is_chain(plan.tasks, result.usual.work, result.chain.tasks)
  claim has_its_head(plan.tasks, result.usual.work, result.chain.tasks)
  claim result.chain.length.micros() == length_of(result.usual.work, result.chain.tasks)
  claim result.marked == result.chain.tasks.filter(id => result.standings[id] is not :not_needed)
  claim result.marked.first() == result.chain.tasks.first()

  // **On a slow day, never sooner than any chain at that pace.**
  claim if result.slow_day is some(day) {
    no_chain_is_longer(plan.tasks, day.work, result.time_left)
  }

  // **No chain as long begins with a more overdue task.**
  claim begins_most_overdue(plan.tasks, result.usual.work, result.chain.tasks)

  claim is_played_out(result.usual, plan.tasks, workers)

  claim is_right_pace(result.pace, journal.reports, result.estimates)

  // **A slow day's work is played out at its pace,** by the same rules.
  claim (result.slow_day is not none) == (result.pace > 100)
  claim if result.slow_day is some(day) {
    is_slow_work(day.work, result.usual.work, result.estimates, journal.reports, result.pace, now)
      and is_played_out(day, plan.tasks, workers)
      and result.time_left == day.time_left
  }

  // A quick day never puts the finish back or more than halves the wait, and at 100% it's as it
  // would be with no pace.
  claim if result.pace <= 100 {
    result.usual.time_left / 2 <= result.time_left <= result.usual.time_left
  }

  claim if result.pace == 100 { result.time_left == result.usual.time_left }

  (standings, blockers) = standings_of(plan, journal)
  states = standings.map(standing => standing.state)
  estimates = estimates_of(plan, history, journal)
  usual = Playout.of(plan, usual_work_of(plan, journal, standings, estimates, now), workers)

  prove if journal.end is not none { all_work(usual.work) == 0 }

  chain = longest_chain(plan, usual.work)
  pace = pace_of(journal.reports, estimates)

  slow_day = if pace > usual_pace {
    day = Playout.of(plan, slow_work_of(usual.work, estimates, journal, pace, now), workers)
    proof usual_chains_fit(day, plan.tasks, usual.work, workers)
    some(day)
  } else {
    none
  }

  // However quick the day is, the finish is never sooner than the longest chain of estimates.
  time_left = slow_day?.time_left else max(at_pace(usual.time_left, pace), chain.length)
  Forecast {
    now,
    counts: Counts.of(states),
    standings,
    blockers,
    states,
    estimates,
    marked: chain.tasks.filter(id => not usual.work[id].is_relay),
    usual,
    chain,
    pace,
    slow_day,
    time_left,
  }
}

pub fn Forecast.finish(self) -> Moment { @now + @time_left }

// Whether the longest chain holds the finish back, so that it isn't at this run's pace.
pub fn Forecast.is_set_by_chain(self) -> Bool {
  claim if result { @pace < 100 and @time_left == @chain.length }
  claim if @pace <= 100 {
    result == (@time_left.micros() != scaled(@usual.time_left, @pace))
  }

  @chain.length > at_pace(@usual.time_left, @pace)
}

// How long from now a waiting task should start, at this run's pace.
pub fn Forecast.until_start(self, id: TaskId) -> Duration {
  claim if @slow_day is some(day) { result == day.schedule.starts[id] }
  claim if @slow_day is none { result.micros() == scaled(@usual.schedule.starts[id], @pace) }

  // A quick day doesn't change which tasks are up next.
  claim if @slow_day is none { (result == 0s) == (@usual.schedule.starts[id] == 0s) }

  if @slow_day is some(day) { return day.schedule.starts[id] }
  at_pace(@usual.schedule.starts[id], @pace)
}

// How far a task has gone past its estimate, which is negative if it has time to spare. It's none
// if the task hasn't been timed.
pub fn Forecast.overrun(self, journal: Journal, id: TaskId) -> Duration? {
  (try journal.time_spent(id, @now)) - @estimates[id].time
}
