// A station's two horizontal components, taken together.
import ./quantities { Step }
import ./recording { Recording }
import ./vectors

// Both have the same step and as many samples. `own_sizes` is how many each had by itself.
pub type Pair {
  pub readonly first: Recording,
  pub readonly second: Recording,
  pub readonly own_sizes: (Size, Size),
}
  claim identical(@first.step, @second.step) and @first.ground.size == @second.ground.size
  claim not start_apart(@first, @second)

// Both give times, and their first are over half of the longer step apart, by more than rounding.
spec fn start_apart(a: Recording, b: Recording) -> Bool {
  x = a.start else return false
  y = b.start else return false
  (gap, step) = ((x - y).abs(), max(a.step, b.step))
  gap > 0.500_001 * step and gap - 0.5 * step > 1e-15 * max(x.abs(), y.abs())
}

// One gives no times, or their first are within half of the longer step.
spec fn start_together(a: Recording, b: Recording) -> Bool {
  x = a.start else return true
  y = b.start else return true
  (x - y).abs() <= 0.5 * max(a.step, b.step)
}

// Returns how far apart the first times are, if that's over half of the longer step. The limit is a
// little more, so that rounding doesn't refuse just half, even if the times count from 1970.
fn start_gap(first: Recording, second: Recording) -> F64? {
  claim if start_apart(first, second) { result is not none }
  claim if start_together(first, second) { result is none }

  (a, b) = (try first.start, try second.start)
  gap = (a - b).abs()
  (step, time) = (max(first.step, second.step), max(a.abs(), b.abs()))
  prove 0.500_000_001 * step <= 0.500_001 * step
  prove not (3.4e-16 * time > 1e-15 * time)
  prove 0.5 * step <= 0.500_000_001 * step
  if gap > 0.500_000_001 * step and gap - 0.5 * step > 3.4e-16 * time { gap } else { none }
}

// The steps may be 0.1% apart. This is a little more, so that rounding doesn't refuse just that.
const most_step_ratio = 1.001_000_001

// Why two recordings aren't a pair.
pub type Mismatch = starts(gap: F64) | steps(Step, Step)

// Fails if their starts or their steps are too far apart.
pub fn Pair.of(take first: Recording, take second: Recording) -> Pair {
  spec a = old first
  spec b = old second
  claim if a.step <= 1.001 * b.step and b.step <= 1.001 * a.step and start_together(a, b) {
    succeeds
  }

  claim if a.step > 1.001_000_01 * b.step or b.step > 1.001_000_01 * a.step { fails }
  claim if start_apart(a, b) { fails Mismatch.starts(_) }

  // The longer step serves both, and the shorter recording goes on with still ground.
  claim if succeeds {
    result.first.step == max(a.step, b.step)
      and result.first.continues(a, max(a.ground.size, b.ground.size))
      and result.second.continues(b, max(a.ground.size, b.ground.size))
  }

  claim if succeeds {
    result.first.is_silent() == a.is_silent() and result.second.is_silent() == b.is_silent()
  }

  if start_gap(first, second) is some(gap) { fail Mismatch.starts(gap) }

  (shorter, longer) = (min(first.step, second.step), max(first.step, second.step))
  if longer > most_step_ratio * shorter { fail Mismatch.steps(first.step, second.step) }

  own_sizes = (first.ground.size, second.ground.size)
  size = max(own_sizes.0, own_sizes.1)
  Pair { first: first.continued(longer, size), second: second.continued(longer, size), own_sizes }
}

pub fn Pair.has_silent_component(self) -> Bool {
  claim result == (@first.is_silent() or @second.is_silent())

  @first.ground.all(a => a == 0.0) or @second.ground.all(a => a == 0.0)
}

// Peaks may be 100 times apart. This is a little more, so that rounding doesn't refuse just that.
const most_peak_ratio = 100.000_000_1

// A dead channel may flicker, so this goes by the two peak ground accelerations.
fn is_nearly_silent(own: Recording, partner: Recording) -> Bool {
  claim if partner.dwarfs(own, 100.000_001) { result }
  claim if result { partner.dwarfs(own, 100.0) }

  peak = vectors.peak(own.ground)
  prove 100.0 * peak <= most_peak_ratio * peak <= 100.000_001 * peak
  prove every a in own.ground { not (100.0 * a.abs() > 100.0 * peak) }
  vectors.peak(partner.ground) > most_peak_ratio * peak
}

pub fn Pair.has_nearly_silent_component(self) -> Bool {
  is_nearly_silent(@first, @second) or is_nearly_silent(@second, @first)
}
