// How slow or quick this run is, beside the usual times.
import ./estimates { Estimate }
import ./journal { Report }

// A cache or a sleeping laptop mustn't throw the forecast far.
const quickest = 50
const slowest = 400

// A percentage of the usual times.
pub type Pace = Int where quickest <= it <= slowest

pub const usual_pace = 100

// Any less work than this says too little.
const min_tasks = 3
const min_usual_total = 1m

pub fn pace_of(reports: [Report], estimates: [Estimate]) -> Pace {
  require estimates.size == reports.size

  // These are microseconds. A total of Durations would stop at its limit, and skew the ratio.
  var count = 0, took = i128(0), usual = i128(0)
  for id, report in reports {
    if report is :done(some(timing)) and not estimates[id].is_guess {
      count += 1
      took += timing.took.micros()
      usual += estimates[id].time.micros()
    }
  }

  if count < min_tasks or usual < min_usual_total.micros() { return usual_pace }
  percent = (took * 100).div_round(usual, :half_up) else panic("it's at least a minute")
  Int(percent.clamp(quickest, slowest))
}

// This is rounded up, so that a wait never becomes none, and it stops where a Duration does.
pub fn at_pace(usual: Duration, pace: Pace) -> Duration {
  require usual >= 0s

  micros = usual.micros().mul_div(pace, 100, :ceiling) else panic("four Durations fit in an Int")
  1us * micros
}
