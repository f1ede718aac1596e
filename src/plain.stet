// The plain version, which shakes one building at a time. It says what the vector code has to give,
// so keep the two apart.
import ./building { Building, Response }

// A building as it is at some sample, with its response up to there.
pub data Motion {
  stretch: F64 = 0.0,
  velocity: F64 = 0.0,
  response: Response = Response { peak: 0.0, sample: 0, drift: 0.0 },
}

// Takes the step to sample `i`, in which the ground's acceleration goes from `before` to `after`.
inline fn Motion.step(self, building: Building, before: F64, after: F64, i: Int) -> Motion {
  net = -before - @stretch
  rise = before - after

  var stretch = building.stretch_from_rise.mul_add(rise, @stretch)
  stretch = building.stretch_from_net.mul_add(net, stretch)
  stretch = building.stretch_from_velocity.mul_add(@velocity, stretch)

  var velocity = building.velocity_from_rise * rise
  velocity = building.velocity_from_net.mul_add(net, velocity)
  velocity = building.velocity_from_velocity.mul_add(@velocity, velocity)

  var drift = @response.drift
  if stretch.abs() > building.strength {
    limit = if stretch > building.strength { building.strength } else { -building.strength }
    excess = stretch - limit
    stretch = limit
    velocity = building.velocity_from_excess.mul_add(excess, velocity)
    drift = building.drift_from_excess.mul_add(excess, drift)
  }

  sway = (stretch + drift).abs()
  (peak, sample) = if sway > @response.peak {
    (sway, i)
  } else {
    (@response.peak, @response.sample)
  }

  Motion { stretch, velocity, response: Response { peak, sample, drift } }
}

// Where `shake` has got to at sample `i`. Proofs follow the vector code with this.
pub spec fn motion_at(ground: [F64], building: Building, i: Int) -> Motion {
  if not (0 < i < ground.size and i <= Int.max_value()) { return Motion {} }
  motion_at(ground, building, i - 1).step(building, ground[i - 1], ground[i], i)
}

// Shakes a building that is at rest at the first sample.
pub fn shake(ground: [F64], building: Building) -> Response {
  claim identical(result, motion_at(ground, building, ground.size - 1).response)

  var motion = Motion {}
  for i in 1..ground.size {
    invariant identical(motion, motion_at(ground, building, i - 1))

    motion = motion.step(building, ground[i - 1], ground[i], i)
  }

  motion.response
}
