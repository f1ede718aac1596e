// A station's two horizontal components, taken together.
import ./recording { Recording }

// Both have the same step and as many samples. `own_sizes` is how many each had by itself.
pub type Pair {
  pub readonly first: Recording,
  pub readonly second: Recording,
  pub readonly own_sizes: (Size, Size),
}
  claim identical(@first.step, @second.step) and @first.ground.size == @second.ground.size

// The steps may be 0.1% apart. This is a little more, so that rounding doesn't refuse just that.
const most_step_ratio = 1.001_000_001

// Returns none if their steps are too far apart.
pub fn Pair.of(take first: Recording, take second: Recording) -> Pair? {
  (shorter, longer) = (min(first.step, second.step), max(first.step, second.step))
  if longer > most_step_ratio * shorter { return none }

  own_sizes = (first.ground.size, second.ground.size)
  size = max(own_sizes.0, own_sizes.1)
  Pair { first: first.continued(longer, size), second: second.continued(longer, size), own_sizes }
}

pub fn Pair.has_silent_component(self) -> Bool {
  @first.ground.all(a => a == 0.0) or @second.ground.all(a => a == 0.0)
}
