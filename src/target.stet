// A target curve, and how well a recording's spectrum can be scaled to match it.
import ./columns { BadFile }
import ./quantities { Acceleration, Seconds }

// The pseudo-acceleration that's wanted at one period, in g.
pub data Goal { period: Seconds, level: Acceleration } where level > 0.0

pub type Target = List<Goal> where it.size > 0

pub fn read_target(text: [u8]) -> Target {
  goals = columns.read_rows(text).map(row => {
    bad = BadFile { problem: :bad_target, line: row.line }
    period = Seconds.of(row.first) else fail bad
    level = Acceleration.of(row.second else fail bad) else fail bad
    if level <= 0.0 { fail bad }
    Goal { period, level }
  })

  if goals.is_empty() { fail BadFile { problem: :empty_target } }
  goals
}

pub type Misfit = F64 where it >= 0.0

// `misfit` is the root mean square of ln(target / scaled spectrum), and `scale` makes it least.
pub data Fit { scale: F64, misfit: Misfit }

// `peaks` has the recording's pseudo-acceleration at each of the target's periods. Returns none if
// one is zero, since no scale lifts that to a target.
pub fn fit(goals: Target, peaks: [F64]) -> Fit? {
  require peaks.size == goals.size

  if peaks.has(0.0) { return none }

  gaps = List.filled_by(goals.size, i => goals[i].level.ln() - peaks[i].ln())
  mean = gaps.sum() / F64(gaps.size)
  variance = gaps.sum(gap => (gap - mean) * (gap - mean)) / F64(gaps.size)
  Fit { scale: mean.exp(), misfit: variance.sqrt() }
}
