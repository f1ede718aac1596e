// The plain version, which shakes one building at a time. It says what the vector code has to give,
// so keep the two apart.
import ./building { Building, Response, Strength }

// A building as it is at some sample, with its response up to there.
pub data Motion {
  stretch: F64 = 0.0,
  velocity: F64 = 0.0,
  response: Response = Response { peak: 0.0, sample: 0, drift: 0.0 },
}

// Takes the step to sample `i`, in which the ground's acceleration goes from `before` to `after`.
pub inline fn Motion.step(self, building: Building, before: F64, after: F64, i: Int) -> Motion {
  net = -before - @stretch
  rise = before - after

  var stretch = building.stretch_from_rise.mul_add(rise, @stretch)
  stretch = building.stretch_from_net.mul_add(net, stretch)
  stretch = building.stretch_from_velocity.mul_add(@velocity, stretch)

  var velocity = building.velocity_from_rise * rise
  velocity = building.velocity_from_net.mul_add(net, velocity)
  velocity = building.velocity_from_velocity.mul_add(@velocity, velocity)

  var drift = @response.drift
  if stretch.abs() > building.strength {
    limit = if stretch > building.strength { building.strength } else { -building.strength }
    excess = stretch - limit
    stretch = limit
    velocity = building.velocity_from_excess.mul_add(excess, velocity)
    drift = building.drift_from_excess.mul_add(excess, drift)
  }

  sway = (stretch + drift).abs()
  (peak, sample) = if sway > @response.peak {
    (sway, i)
  } else {
    (@response.peak, @response.sample)
  }

  Motion { stretch, velocity, response: Response { peak, sample, drift } }
}

// Where `shake` has got to at sample `i`. Proofs follow the vector code with this.
pub spec fn motion_at(ground: [F64], building: Building, i: Int) -> Motion {
  claim result.response.peak > 0.0
    or (identical(result.response.peak, 0.0) and result.response.sample == 0)
  claim if building.is_elastic() { identical(result.response.drift, 0.0) }

  if not (0 < i < ground.size and i <= Int.max_value()) { return Motion {} }
  motion_at(ground, building, i - 1).step(building, ground[i - 1], ground[i], i)
}

// A peak never falls, and its sample only changes when it rises.
pub proof fn peak_only_rises(ground: [F64], building: Building, i: Int, later: Int) {
  require 0 <= i <= later < ground.size <= Int.max_value()

  spec early = motion_at(ground, building, i).response
  spec late = motion_at(ground, building, later).response
  claim early.peak < late.peak or (identical(early.peak, late.peak) and early.sample == late.sample)

  if i < later { peak_only_rises(ground, building, i, later - 1) }
}

// If the spring never yields, the sway is just its stretch.
pub proof fn peak_is_first_largest_stretch(ground: [F64], building: Building, i: Int) {
  require building.is_elastic(), 0 < i < ground.size <= Int.max_value()

  spec before = motion_at(ground, building, i - 1).response
  spec now = motion_at(ground, building, i)
  claim if now.stretch.abs() > before.peak {
    identical(now.response, Response { peak: now.stretch.abs(), sample: i, drift: 0.0 })
  } else {
    identical(now.response, before)
  }
}

// A spring's strength makes no difference until the sway has passed it.
pub proof fn strong_enough(ground: [F64], strong: Building, strength: Strength, i: Int) {
  require strong.is_elastic(), strong.can_yield(), ground.size <= Int.max_value()
  require motion_at(ground, strong, i).response.peak <= strength
  claim identical(
    motion_at(ground, strong.with_strength(strength), i),
    motion_at(ground, strong, i),
  )

  if 0 < i < ground.size {
    peak_is_first_largest_stretch(ground, strong, i)
    strong_enough(ground, strong, strength, i - 1)
  }
}

// On still ground, a building stays exactly at rest, whatever its strength.
pub proof fn stays_at_rest(ground: [F64], building: Building, i: Int) {
  require every a in ground { a == 0.0 }

  spec motion = motion_at(ground, building, i)
  claim motion.stretch == 0.0 and motion.velocity == 0.0 and motion.response.is_zero()

  if 0 < i < ground.size { stays_at_rest(ground, building, i - 1) }
}

pub proof fn all_stay_at_rest(ground: [F64]) {
  claim if every a in ground { a == 0.0 } {
    every building: Building {
      motion_at(ground, building, ground.size - 1).response.is_zero()
    }
  }

  if every a in ground { a == 0.0 } {
    prove every building: Building {
      motion_at(ground, building, ground.size - 1).response.is_zero()
    } by {
      stays_at_rest(ground, building, ground.size - 1)
    }
  }
}

// Shakes a building that is at rest at the first sample.
pub fn shake(ground: [F64], building: Building) -> Response {
  claim identical(result, motion_at(ground, building, ground.size - 1).response)

  var motion = Motion {}
  for i in 1..ground.size {
    invariant identical(motion, motion_at(ground, building, i - 1))

    motion = motion.step(building, ground[i - 1], ground[i], i)
  }

  motion.response
}
