// A building's motion without its velocity, which takes half as many operations a step.
//
// Let `free` be the stretch that a step would end with if the spring didn't slip, and `stretch` be
// that held to the strength. Eliminating the velocity from a Building's step leaves
//
//     free[n + 1] = from_stretch · stretch[n] + from_free · free[n] + from_before · stretch[n - 1]
//                 + from_ground · (ground[n - 1], ground[n], ground[n + 1])
//
// It's the same motion, but it's rounded differently. So it's only used for decisions that rounding
// can't change, and no number that's printed comes from it.
import ./building { Building }
import ./quantities { Damping }
import ./vectors { Vector, width }

pub data Recurrence { from_stretch: F64, from_free: F64, from_before: F64, from_ground: [F64; 3] }

pub fn Recurrence.of(building: Building) -> Recurrence {
  kept = 1.0 - building.stretch_from_net
  lever = building.stretch_from_velocity
  carried = building.velocity_from_velocity
  slip = lever * building.velocity_from_excess

  // What the ground adds to the stretch and to the velocity, as a step starts and as it ends.
  stretch_start = building.stretch_from_rise - building.stretch_from_net
  stretch_end = -building.stretch_from_rise
  velocity_start = building.velocity_from_rise - building.velocity_from_net
  velocity_end = -building.velocity_from_rise

  Recurrence {
    from_stretch: kept - slip,
    from_free: carried + slip,
    from_before: -lever * building.velocity_from_net - kept * carried,
    from_ground: [
      lever * velocity_start - carried * stretch_start,
      lever * velocity_end - carried * stretch_end + stretch_start,
      stretch_end,
    ],
  }
}

// How much of this sample's stretch goes into the next one's, while the spring doesn't slip.
pub inline fn Recurrence.from_now(self) -> F64 { @from_stretch + @from_free }

// Returns the ground's part in the next sample's `free`.
pub inline fn Recurrence.push(self, ground: [F64], sample: Size) -> F64 {
  earlier = @from_ground[1].mul_add(ground[sample], @from_ground[0] * ground[sample - 1])
  @from_ground[2].mul_add(ground[sample + 1], earlier)
}

// Returns the next sample's `free`.
pub inline fn Recurrence.next(self, stretch: F64, free: F64, before: F64, push: F64) -> F64 {
  @from_stretch.mul_add(stretch, @from_free.mul_add(free, @from_before.mul_add(before, push)))
}

// A vector of steps at once: how each of the next samples depends on this one, on the one before,
// and on the ground from that one on.
pub data Stride {
  from_now: Vector = [0.0; width],
  from_before: Vector = [0.0; width],
  from_ground: [Vector; width + 2] = [[0.0; width]; width + 2],
}

// The arguments are those of one step.
pub fn Stride.of(from_now: F64, from_before: F64, from_ground: [F64; 3]) -> Stride {
  var stride = Stride {}, before = 0.0, now = 1.0
  for k in 0..width {
    for step in 0..width - k {
      for tap in 0..3 {
        stride.from_ground[step + tap][step + k] += now * from_ground[tap]
      }
    }

    (before, now) = (now, from_now * now + from_before * before)
    stride.from_now[k] = now
    stride.from_before[k] = from_before * before
  }

  stride
}

// Returns the ground's part in each of the next samples.
pub inline fn Stride.pushes(self, ground: [F64]) -> Vector {
  require ground.size == width + 2

  // Two sums are quicker than one, as neither waits for the other.
  var early = [0.0; width], late = [0.0; width]
  for tap in 0..5 {
    for k in 0..width {
      early[k] = @from_ground[tap][k].mul_add(ground[tap], early[k])
      late[k] = @from_ground[tap + 5][k].mul_add(ground[tap + 5], late[k])
    }
  }

  for k in 0..width { early[k] += late[k] }
  early
}

// Returns how far apart two ways of rounding can leave a building after `samples`, as a fraction of
// its largest stretch. Each step's rounding is a kick of a few units in the last place, and a kick
// moves the mass only until the damper has stopped it or the recording has ended.
pub fn rounding(samples: Size, phase_step: F64, damping: Damping) -> F64 {
  reach = min(F64(samples), 1.0 + 1.0 / (damping * phase_step))
  8.0 * F64.epsilon() * F64(samples + 16) * (reach + 16.0)
}
