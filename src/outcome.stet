// How the run as a whole has gone, and when it ended.
import ./forecast { Forecast }
import ./journal { Journal }

// How the build has gone so far. It's stopped only once it has an end.
pub type Outcome = success | stopped | failure

pub fn outcome_of(journal: Journal) -> Outcome {
  // **A build that failed or was stopped never looks like a success,** and every other one does.
  claim (result is :success)
    == (journal.end?.status is none | some(0) and every report in journal.reports {
      report is not :failed(_) and (journal.end is none or report is not :running(_))
    })

  reports = journal.reports
  if reports.any(report => report is :failed(_)) { return :failure }
  end = journal.end else return :success
  if end.status != 0 or reports.any(report => report is :running(_)) { :stopped } else { :success }
}

// A run may be over without an `end`.
pub fn is_over(forecast: Forecast) -> Bool {
  forecast.counts.waiting + forecast.counts.running == 0
}

// This is none until the run is over. Without an `end`, it's the time of the latest event.
pub fn ended_at(journal: Journal, forecast: Forecast) -> Moment? {
  span = try journal.span
  if is_over(forecast) { journal.end?.at else span.last } else { none }
}

// How long the run has been going, or how long it took.
pub fn elapsed(journal: Journal, forecast: Forecast) -> Duration {
  span = journal.span else return 0s
  from = journal.begin?.at else span.first
  to = ended_at(journal, forecast) else forecast.now
  max(to - from, 0s)
}
