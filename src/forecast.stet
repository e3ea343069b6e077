// The outlook for a build at one moment.
import ./chains { Chain, is_longest_chain, longest_chain, no_chain_is_longer }
import ./estimates { Estimate, are_right_times, estimates_of, has_history }
import ./history { History }
import ./journal { Journal }
import ./pace { Pace, at_pace, is_right_pace, pace_of, scaled, usual_pace }
import ./plan { Plan, TaskId }
import ./playout { Playout, is_played_out }
import ./schedule { Workers, all_work }
import ./slow_day { is_slow_work, slow_work_of, usual_chains_fit }
import ./states { Counts, Standing, State, are_right_standings, standings_of }
import ./usual_work { is_usual_work, usual_work_of }

// Each list but `marked` has an item for each task of the plan. Only `slow_day` and `time_left`
// follow the pace, and the other fields are in the usual times.
pub type Forecast {
  pub readonly now: Moment,
  pub readonly standings: List<Standing>,
  pub readonly blockers: List<TaskId?>,
  pub readonly states: List<State>,
  pub readonly counts: Counts,
  pub readonly estimates: List<Estimate>,
  pub readonly usual: Playout,
  pub readonly chain: Chain,
  // The chain's tasks as they're shown, without those that aren't needed.
  pub readonly marked: List<TaskId>,
  pub readonly pace: Pace,
  pub readonly slow_day: Playout?,
  pub readonly time_left: Duration,
}
  // **Counted once,** in the state that its row says.
  claim @states.size == @standings.size
  claim every id, standing in @standings { @states[id] == standing.state }
  claim every state: State { @counts.get(state) == @states.count_of(state) }
  claim @counts.waiting + @counts.running + @counts.done + @counts.failed + @counts.blocked
    == @states.size

  // The screen marks the chain from its first task, and never promises a sooner finish.
  claim every id in @chain.tasks { id < @standings.size }
  claim @marked == @chain.tasks.filter(id => @standings[id] is not :not_needed)
  claim @marked.first() == @chain.tasks.first()
  claim @time_left >= @chain.length, @usual.time_left >= @chain.length

  // **A slow day is played out at its pace.**
  claim (@slow_day is not none) == (@pace > 100)
  claim if @slow_day is some(day) { @time_left == day.time_left }

  // **On any other, the time left is scaled,** as far as the longest chain allows. That never puts
  // the finish back, or more than halves the wait.
  claim if @pace <= 100 {
    @time_left.micros() == max(scaled(@usual.time_left, @pace), @chain.length.micros())
      and @usual.time_left / 2 <= @time_left <= @usual.time_left
  }

pub fn Forecast.of(
  plan: Plan,
  history: History,
  journal: Journal,
  workers: Workers,
  now: Moment,
) -> Forecast {
  require journal.reports.size == plan.tasks.size

  // **Never sooner than the longest chain,** nor on a slow day than any chain at that pace.
  claim no_chain_is_longer(plan.tasks, result.usual.work, result.time_left)
  claim if result.slow_day is some(day) {
    no_chain_is_longer(plan.tasks, day.work, result.time_left)
  }

  // **Once a run has ended, no task is waiting or running,** and no more time is promised.
  claim if journal.end is not none {
    result.counts.waiting == 0 and result.counts.running == 0 and result.time_left == 0s
  }

  // **Guesses are marked.**
  claim every id, task in plan.tasks {
    result.estimates[id].is_guess
      == not has_history(history.of_task(task.name), journal.timings[id])
  }

  // Each part keeps the rules of the module that makes it.
  claim result.now == now
  claim are_right_standings(result.standings, result.blockers, plan.tasks, journal)
  claim are_right_times(result.estimates, plan.tasks, history, journal)
  claim is_usual_work(
    result.usual.work, plan.tasks, result.standings, result.estimates, journal.reports, now,
  )
  claim is_played_out(result.usual, plan.tasks, workers)
  claim is_longest_chain(result.chain, plan.tasks, result.usual.work)
  claim is_right_pace(result.pace, journal.reports, result.estimates)
  claim if result.slow_day is some(day) {
    is_slow_work(day.work, result.usual.work, result.estimates, journal.reports, result.pace, now)
      and is_played_out(day, plan.tasks, workers)
  }

  (standings, blockers) = standings_of(plan, journal)
  states = standings.map(standing => standing.state)
  estimates = estimates_of(plan, history, journal)
  usual = Playout.of(plan, usual_work_of(plan, journal, standings, estimates, now), workers)

  prove if journal.end is not none { all_work(usual.work) == 0 }

  chain = longest_chain(plan, usual.work)
  pace = pace_of(journal.reports, estimates)

  slow_day = if pace > usual_pace {
    day = Playout.of(plan, slow_work_of(usual.work, estimates, journal, pace, now), workers)
    proof usual_chains_fit(day, plan.tasks, usual.work, workers)
    some(day)
  } else {
    none
  }

  // However quick the day is, the finish is never sooner than the longest chain of estimates.
  time_left = slow_day?.time_left else max(at_pace(usual.time_left, pace), chain.length)
  Forecast {
    now,
    counts: Counts.of(states),
    standings,
    blockers,
    states,
    estimates,
    marked: chain.tasks.filter(id => not usual.work[id].is_relay),
    usual,
    chain,
    pace,
    slow_day,
    time_left,
  }
}

pub fn Forecast.finish(self) -> Moment { @now + @time_left }

// Whether the longest chain holds the finish back, so that it isn't at this run's pace.
pub fn Forecast.is_set_by_chain(self) -> Bool {
  claim if result { @pace < 100 and @time_left == @chain.length }
  claim if @pace <= 100 {
    result == (@time_left.micros() != scaled(@usual.time_left, @pace))
  }

  @chain.length > at_pace(@usual.time_left, @pace)
}

// How long from now a waiting task should start, at this run's pace.
pub fn Forecast.until_start(self, id: TaskId) -> Duration {
  claim if @slow_day is some(day) { result == day.schedule.starts[id] }
  claim if @slow_day is none { result.micros() == scaled(@usual.schedule.starts[id], @pace) }

  // A quick day doesn't change which tasks are up next.
  claim if @slow_day is none { (result == 0s) == (@usual.schedule.starts[id] == 0s) }

  if @slow_day is some(day) { return day.schedule.starts[id] }
  at_pace(@usual.schedule.starts[id], @pace)
}

// How far a task has gone past its estimate, which is negative if it has time to spare. It's none
// if the task hasn't been timed.
pub fn Forecast.overrun(self, journal: Journal, id: TaskId) -> Duration? {
  (try journal.time_spent(id, @now)) - @estimates[id].time
}
