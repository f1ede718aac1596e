// One idealized building: a mass on a damper and a spring that may yield.
//
// With ω as its natural frequency, time is measured in radians (ωt), velocity is scaled by ω and
// every length by ω². That makes each of them an acceleration in g, so a spring's stretch is also
// its force over the building's weight. While the spring is elastic, the motion follows
//
//     stretch'' + 2 · damping · stretch' + stretch = load
//
// where the load is minus the ground's acceleration, taken as a straight line between samples. One
// step of that has an exact solution, whose coefficients are what a Building holds.
//
// A spring that would end a step beyond its strength slips by enough to end exactly at it. The slip
// is spread evenly over the step, so it acts on the mass as a further rise in the load would.
import math { tau }
import ./quantities { Damping, Seconds, Step }

// The force at which a spring yields, as a fraction of the building's weight.
pub type Strength = F64 where it >= 0.0

// None is much over 2. With an infinite one or a NaN, still ground would not give zero.
pub type Coefficient = F64 where -10.0 <= it <= 10.0

// Each `a_from_b` is how much of `b` a step adds to `a`. `net` is the load less the stretch as the
// step starts, `rise` is the load's change during it, and `excess` is how far past its strength the
// spring would end if it didn't slip.
pub data Building {
  phase_step: F64,  // Radians from one sample to the next.
  strength: Strength,
  stretch_from_velocity: Coefficient,
  stretch_from_net: Coefficient,
  stretch_from_rise: Coefficient,
  velocity_from_velocity: Coefficient,
  velocity_from_net: Coefficient,
  velocity_from_rise: Coefficient,
  velocity_from_excess: F64,
  drift_from_excess: F64,
}

// What a recording did to a building. Lengths are scaled as above.
pub data Response {
  peak: F64,    // The largest sway in either direction.
  sample: Int,  // The first sample at which the sway was that large.
  drift: F64,   // How far the spring had slipped in all, by the end.
}

pub spec fn Response.is_zero(self) -> Bool { @peak == 0.0 and @sample == 0 and @drift == 0.0 }

// Where a mass is one step after a unit kick, its velocity then, and the first two integrals of its
// position. The integrals are its responses to a steady load and to a rising one.
data Kick { position: F64, velocity: F64, integral: F64, second_integral: F64 }

// Below this many radians a step, the closed form loses digits to cancellation.
const small_phase = 1.0

fn kick_by_series(phase: F64, damping: F64) -> Kick {
  var kick = Kick { position: 0.0, velocity: 1.0, integral: 0.0, second_integral: 0.0 }

  // The nth derivative at the start, the next one, and phase^n / n!. The last term is under 1e-22.
  var derivative = 1.0, next = -2.0 * damping, power = phase
  for n in 1..25 {
    kick.position += derivative * power
    kick.velocity += next * power
    power *= phase / F64(n + 1)
    kick.integral += derivative * power
    kick.second_integral += derivative * power * phase / F64(n + 2)
    (derivative, next) = (next, -2.0 * damping * next - derivative)
  }

  kick
}

fn kick_in_closed_form(phase: F64, damping: F64) -> Kick {
  frequency = (1.0 - damping * damping).sqrt()
  decay = (-damping * phase).exp()
  position = decay * (frequency * phase).sin_full_range() / frequency
  velocity = decay * (frequency * phase).cos_full_range() - damping * position
  integral = 1.0 - velocity - 2.0 * damping * position
  second_integral = phase - position - 2.0 * damping * integral
  Kick { position, velocity, integral, second_integral }
}

// Returns a building that never yields, for a recording with `step` between its samples.
pub fn elastic(period: Seconds, damping: Damping, step: Step) -> Building {
  claim result.is_elastic()
  claim if period >= 7.0 * step { result.can_yield() }

  phase_step = tau * step / period
  kick = if phase_step < small_phase {
    kick_by_series(phase_step, damping)
  } else {
    kick_in_closed_form(phase_step, damping)
  }

  Building {
    phase_step,
    strength: F64.infinity(),
    stretch_from_velocity: kick.position,
    stretch_from_net: kick.integral,
    stretch_from_rise: kick.second_integral / phase_step,
    velocity_from_velocity: kick.velocity,
    velocity_from_net: kick.position,
    velocity_from_rise: kick.integral / phase_step,
    velocity_from_excess: 0.0,
    drift_from_excess: 0.0,
  }
}

pub spec fn Building.is_elastic(self) -> Bool { @strength == F64.infinity() }

// The slip has no solution once a step nears half a cycle.
pub fn Building.can_yield(self) -> Bool { @phase_step < small_phase }

// Returns the same building with a spring that yields at `strength` times its weight.
pub fn Building.with_strength(self, strength: Strength) -> Building {
  require @can_yield()

  drift_from_excess = 1.0 / (1.0 - @stretch_from_rise)
  velocity_from_excess = @velocity_from_rise * drift_from_excess
  Building { ..self, strength, drift_from_excess, velocity_from_excess }
}

// Returns the stretch and velocity after a step in which the spring doesn't yield, and the ground's
// acceleration goes from `before` to `after`.
pub inline fn Building.step(
  self,
  stretch: F64,
  velocity: F64,
  before: F64,
  after: F64,
) -> (F64, F64) {
  (net, rise) = (-before - stretch, before - after)
  driven_stretch = @stretch_from_net.mul_add(net, @stretch_from_rise.mul_add(rise, stretch))
  driven_velocity = @velocity_from_net.mul_add(net, @velocity_from_rise * rise)
  (
    @stretch_from_velocity.mul_add(velocity, driven_stretch),
    @velocity_from_velocity.mul_add(velocity, driven_velocity),
  )
}
