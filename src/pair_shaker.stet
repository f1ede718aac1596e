// Shakes several buildings with a pair at once, one in each SIMD lane.
//
// A first pass notes how far each building gets from rest in each leg of the recording. Most legs
// stay too near to raise the peak at any angle, and only the others are gone over again.
import ./angles { Angle, Rotated, Sway }
import ./building { Building }
import ./circle { safe_reach }
import ./fan { Fans, Sways }
import ./pair { Pair }
import ./plain { motion_at }
import ./plain_pair { is_bounded, peak_of, sway_at }
import ./vectors { Vector, larger, width }

// How many steps a leg has.
const leg_size = 32

// Buildings under one component.
data Motions { stretch: Vector = [0.0; width], velocity: Vector = [0.0; width] }

// The coefficients of a Building's step, with a building in each lane.
data Coefficients {
  stretch_from_velocity: Vector = [0.0; width],
  stretch_from_net: Vector = [0.0; width],
  stretch_from_rise: Vector = [0.0; width],
  velocity_from_velocity: Vector = [0.0; width],
  velocity_from_net: Vector = [0.0; width],
  velocity_from_rise: Vector = [0.0; width],
}

spec fn Coefficients.has(self, k: Int, building: Building) -> Bool {
  0 <= k < width
    and identical(@stretch_from_velocity[k], building.stretch_from_velocity)
    and identical(@stretch_from_net[k], building.stretch_from_net)
    and identical(@stretch_from_rise[k], building.stretch_from_rise)
    and identical(@velocity_from_velocity[k], building.velocity_from_velocity)
    and identical(@velocity_from_net[k], building.velocity_from_net)
    and identical(@velocity_from_rise[k], building.velocity_from_rise)
}

spec fn fits_lanes(batch: [Building]) -> Bool {
  1 <= batch.size <= width and every building in batch { building.is_elastic() }
}

// Spare lanes repeat the last, since one that never moved would have no leg to leave out.
fn Coefficients.of(batch: [Building]) -> Coefficients {
  require 1 <= batch.size <= width
  claim every k, building in batch { result.has(k, building) }

  var coefficients = Coefficients {}
  for k in 0..width {
    building = batch[min(k, batch.size - 1)]
    coefficients.stretch_from_velocity[k] = building.stretch_from_velocity
    coefficients.stretch_from_net[k] = building.stretch_from_net
    coefficients.stretch_from_rise[k] = building.stretch_from_rise
    coefficients.velocity_from_velocity[k] = building.velocity_from_velocity
    coefficients.velocity_from_net[k] = building.velocity_from_net
    coefficients.velocity_from_rise[k] = building.velocity_from_rise
  }

  coefficients
}

// Each lane does the plain version's operations in its order, so that they agree to the last bit.
inline fn Coefficients.step(self, now: Motions, before: F64, after: F64) -> Motions {
  claim every k in 0..width {
    every building: Building {
      if @has(k, building) {
        identical(
          (result.stretch[k], result.velocity[k]),
          building.step(now.stretch[k], now.velocity[k], before, after),
        )
      }
    }
  }

  var stretch = [0.0; width], velocity = [0.0; width]
  rise = before - after
  for k in 0..width {
    net = -before - now.stretch[k]
    stretch[k] = @stretch_from_rise[k].mul_add(rise, now.stretch[k])
    stretch[k] = @stretch_from_net[k].mul_add(net, stretch[k])
    stretch[k] = @stretch_from_velocity[k].mul_add(now.velocity[k], stretch[k])
    velocity[k] = @velocity_from_net[k].mul_add(net, @velocity_from_rise[k] * rise)
    velocity[k] = @velocity_from_velocity[k].mul_add(now.velocity[k], velocity[k])
  }

  Motions { stretch, velocity }
}

// The buildings under both.
data State { x: Motions = Motions {}, y: Motions = Motions {} }

inline fn State.sways(self) -> Sways { Sways { x: @x.stretch, y: @y.stretch } }

spec fn Motions.are_at(self, ground: [F64], batch: [Building], i: Int) -> Bool {
  batch.size <= width and every k, building in batch {
    identical(@stretch[k], motion_at(ground, building, i).stretch)
      and identical(@velocity[k], motion_at(ground, building, i).velocity)
  }
}

spec fn State.is_at(self, pair: Pair, batch: [Building], i: Int) -> Bool {
  @x.are_at(pair.first.ground, batch, i) and @y.are_at(pair.second.ground, batch, i)
}

// Takes the step from sample `i`.
inline fn State.step(edit self, coefficients: Coefficients, first: [F64], second: [F64], i: Size) {
  @x = coefficients.step(@x, first[i], first[i + 1])
  @y = coefficients.step(@y, second[i], second[i + 1])
}

// The state as a leg starts, and the greatest `reach` at the samples that its steps lead to.
data Leg { start: State, reach: Vector }

// The sample that a leg starts from, or the last one if the recording has ended by then.
spec fn leg_start(pair: Pair, leg: Int) -> Int {
  min(leg * leg_size, max(pair.first.ground.size - 1, 0))
}

spec fn Leg.is_of(self, pair: Pair, batch: [Building], leg: Int) -> Bool {
  leg * leg_size + 1 < pair.first.ground.size
    and @start.is_at(pair, batch, leg * leg_size)
    and every k, building in batch {
      every i in leg * leg_size + 1..=leg_start(pair, leg + 1) {
        not (sway_at(pair, building, i).reach() > @reach[k])
      }
    }
}

spec fn are_legs(legs: [Leg], pair: Pair, batch: [Building]) -> Bool {
  legs.size * leg_size + 1 >= pair.first.ground.size
    and every i, leg in legs { leg.is_of(pair, batch, i) }
}

simd fn mark_legs(pair: Pair, batch: [Building]) -> List<Leg> {
  proved require fits_lanes(batch)
  claim are_legs(result, pair, batch)

  (first, second, coefficients) =
    (pair.first.ground[..], pair.second.ground[..], Coefficients.of(batch))
  var legs = List<Leg>(), state = State {}
  legs.reserve(first.size.ceil_div(leg_size))
  while legs.size * leg_size + 1 < first.size {
    invariant state.is_at(pair, batch, leg_start(pair, legs.size))
    invariant every i, leg in legs { leg.is_of(pair, batch, i) }

    (from, start) = (legs.size * leg_size, copy state)
    var reach = [0.0; width]
    for i in from..min(from + leg_size, first.size - 1) {
      invariant state.is_at(pair, batch, i)
      invariant every k, building in batch {
        reach[k] >= 0.0
          and every j in from + 1..=i { not (sway_at(pair, building, j).reach() > reach[k]) }
      }

      state.step(coefficients, first, second, i)
      sways = state.sways()
      for k in 0..width { reach[k] = larger(sways.lane(k).reach(), reach[k]) }
    }

    legs.push(Leg { start, reach })
  }

  legs
}

// Fills `trail` with the sways at the samples that a leg's steps lead to, and returns how many.
simd fn retrace(
  pair: Pair,
  batch: [Building],
  legs: [Leg],
  leg: Size,
  edit trail: [Sways; leg_size],
) -> Size {
  proved require fits_lanes(batch) and are_legs(legs, pair, batch) and leg < legs.size
  claim result == leg_start(pair, leg + 1) - leg * leg_size
  claim every k, building in batch {
    every j in 0..result {
      identical(trail[j].lane(k), sway_at(pair, building, leg * leg_size + j + 1))
    }
  }

  (first, second, coefficients) =
    (pair.first.ground[..], pair.second.ground[..], Coefficients.of(batch))
  var state = copy legs[leg].start
  count = min(leg_size, first.size - 1 - leg * leg_size)
  for j in 0..count {
    invariant state.is_at(pair, batch, leg * leg_size + j)
    invariant every k, building in batch {
      every m in 0..j {
        identical(trail[m].lane(k), sway_at(pair, building, leg * leg_size + m + 1))
      }
    }

    state.step(coefficients, first, second, leg * leg_size + j)
    trail[j] = state.sways()
  }

  count
}

spec fn is_a_start(sway: Sway, legs: [Leg], lane: Size) -> Bool {
  lane < width
    and (identical(sway, Sway {})
      or any leg in legs { identical(sway, leg.start.sways().lane(lane)) })
}

// Returns each lane's furthest sway along `angle`, of those at which a leg starts.
simd fn furthest_start(legs: [Leg], angle: Angle) -> Sways {
  claim every k in 0..width { is_a_start(result.lane(k), legs, k) }

  var x = [0.0; width], y = [0.0; width], most = [0.0; width]
  for leg in legs {
    sways = leg.start.sways()
    for k in 0..width {
      size = sways.lane(k).along(angle)
      x[k] = if size > most[k] { sways.x[k] } else { x[k] }
      y[k] = if size > most[k] { sways.y[k] } else { y[k] }
      most[k] = larger(size, most[k])
    }
  }

  Sways { x, y }
}

// `peak` is at most the true one, and takes in every sample up to `last`.
spec fn takes_in(peak: F64, pair: Pair, building: Building, angle: Angle, last: Int) -> Bool {
  (identical(peak, 0.0) or 0.0 < peak <= peak_of(pair, building, angle).size)
    and every i in 1..=last { not (sway_at(pair, building, i).along(angle) > peak) }
}

fn find_peaks(pair: Pair, batch: [Building], legs: [Leg]) -> Fans {
  proved require fits_lanes(batch) and are_legs(legs, pair, batch)
  claim every k, building in batch {
    every a in 0..angles.count {
      identical(result.peaks[k][a], peak_of(pair, building, a).size)
    }
  }

  // A few far sways come first, or every leg would raise the peaks while the shaking builds up.
  var fans = Fans(), trail = [Sways {}; leg_size]
  seeds = List.filled_by(4, i => furthest_start(legs, 45 * i))
  prove every k, building in batch {
    every sways in seeds { is_bounded(sways.lane(k), pair, building) }
  } by {
    plain_pair.sways_are_bounded(pair, building, 0)
    prove every i, leg in legs { is_bounded(leg.start.sways().lane(k), pair, building) } by {
      plain_pair.sways_are_bounded(pair, building, i * leg_size)
    }
  }

  fans.add(seeds)
  for i, leg in legs {
    invariant every k, building in batch {
      every a in 0..angles.count {
        takes_in(fans.peaks[k][a], pair, building, a, leg_start(pair, i))
      }
    }

    if every k in 0..width { leg.reach[k] <= safe_reach(fans.least[k]) } {
      prove every k, building in batch {
        every a in 0..angles.count {
          every j in i * leg_size + 1..=leg_start(pair, i + 1) {
            not (sway_at(pair, building, j).along(a) > fans.peaks[k][a])
          }
        }
      } by {
        circle.stays_under(sway_at(pair, building, j), a, fans.least[k])
      }

      continue
    }

    count = retrace(pair, batch, legs, i, edit trail)
    fans.add(trail[..count])
    prove every k, building in batch {
      every a in 0..angles.count {
        every j in i * leg_size + 1..=leg_start(pair, i + 1) {
          not (sway_at(pair, building, j).along(a) > fans.peaks[k][a])
        }
      }
    } by {
      prove identical(trail[..count][j - i * leg_size - 1].lane(k), sway_at(pair, building, j))
    }
  }

  fans
}

// Returns the first sample at which a lane's sway along `angle` is its peak there.
fn first_sample(
  pair: Pair,
  batch: [Building],
  legs: [Leg],
  lane: Size,
  angle: Angle,
  peak: F64,
) -> Int {
  proved require fits_lanes(batch) and are_legs(legs, pair, batch) and lane < batch.size
  proved require peak == peak_of(pair, batch[lane], angle).size
  claim result == peak_of(pair, batch[lane], angle).sample

  if peak == 0.0 { return 0 }

  spec sample = peak_of(pair, batch[lane], angle).sample
  var trail = [Sways {}; leg_size]
  for i, leg in legs {
    invariant sample > i * leg_size

    if leg.reach[lane] <= safe_reach(peak) {
      proof if sample <= leg_start(pair, i + 1) {
        circle.stays_under(sway_at(pair, batch[lane], sample), angle, peak)
      }

      continue
    }

    count = retrace(pair, batch, legs, i, edit trail)
    for j in 0..count {
      if trail[j].lane(lane).along(angle) == peak { return i * leg_size + j + 1 }
    }
  }

  panic("a peak is some sample's sway")
}

fn summarize(pair: Pair, batch: [Building], legs: [Leg], lane: Size, peaks: [F64]) -> Rotated {
  proved require fits_lanes(batch) and are_legs(legs, pair, batch) and lane < batch.size
  proved require identical(peaks, plain_pair.peaks_of(pair, batch[lane]))
  claim plain_pair.is_rotated(result, pair, batch[lane])

  sorted = peaks.sorted()
  (below, above, rotd100) = (sorted[89], sorted[90], sorted[179])
  angle = peaks.find(rotd100) else panic("it's one of them")
  Rotated {
    first: peaks[0],
    second: peaks[90],
    rotd50: above - (above - below) / 2.0,
    rotd100,
    angle,
    sample: first_sample(pair, batch, legs, lane, angle, rotd100),
  }
}

// Shakes buildings that never yield.
pub fn shake(pair: Pair, batch: [Building]) -> List<Rotated> {
  require 1 <= batch.size <= width
  proved require every building in batch { building.is_elastic() }
  claim result.size == batch.size
  claim every k, building in batch { plain_pair.is_rotated(result[k], pair, building) }

  legs = mark_legs(pair, batch)
  fans = find_peaks(pair, batch, legs)
  List.filled_by(batch.size, k => summarize(pair, batch, legs, k, fans.peaks[k]))
}
