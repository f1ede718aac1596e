// Shakes several buildings with a pair at once, one in each SIMD lane.
//
// A first pass notes how far each building gets from rest in each leg of the recording. Most legs
// stay too near to raise the peak at any angle, and only the others are gone over again.
import ./angles { Angle, Rotated }
import ./building { Building }
import ./circle { safe_reach }
import ./fan { Fans, Sways }
import ./pair { Pair }
import ./rows { Row, larger, width }

// How many steps a leg has.
const leg_size = 32

// Buildings under one component.
data Motions { stretch: Row = [0.0; width], velocity: Row = [0.0; width] }

// The coefficients of a Building's step, with a building in each lane.
data Town {
  stretch_from_velocity: Row = [0.0; width],
  stretch_from_net: Row = [0.0; width],
  stretch_from_rise: Row = [0.0; width],
  velocity_from_velocity: Row = [0.0; width],
  velocity_from_net: Row = [0.0; width],
  velocity_from_rise: Row = [0.0; width],
}

// Spare lanes repeat the last, since one that never moved would have no leg to leave out.
fn Town.of(batch: [Building]) -> Town {
  require 1 <= batch.size <= width

  var town = Town {}
  for k in 0..width {
    building = batch[min(k, batch.size - 1)]
    town.stretch_from_velocity[k] = building.stretch_from_velocity
    town.stretch_from_net[k] = building.stretch_from_net
    town.stretch_from_rise[k] = building.stretch_from_rise
    town.velocity_from_velocity[k] = building.velocity_from_velocity
    town.velocity_from_net[k] = building.velocity_from_net
    town.velocity_from_rise[k] = building.velocity_from_rise
  }

  town
}

// Each lane does the plain version's operations in its order, so that they agree to the last bit.
inline fn Town.step(self, now: Motions, before: F64, after: F64) -> Motions {
  var stretch = [0.0; width], velocity = [0.0; width]
  rise = before - after
  for k in 0..width {
    net = -before - now.stretch[k]
    stretch[k] = @stretch_from_rise[k].mul_add(rise, now.stretch[k])
    stretch[k] = @stretch_from_net[k].mul_add(net, stretch[k])
    stretch[k] = @stretch_from_velocity[k].mul_add(now.velocity[k], stretch[k])
    velocity[k] = @velocity_from_net[k].mul_add(net, @velocity_from_rise[k] * rise)
    velocity[k] = @velocity_from_velocity[k].mul_add(now.velocity[k], velocity[k])
  }

  Motions { stretch, velocity }
}

// The buildings under both.
data State { x: Motions = Motions {}, y: Motions = Motions {} }

inline fn State.sways(self) -> Sways { Sways { x: @x.stretch, y: @y.stretch } }

// Takes the step from sample `i`.
inline fn State.step(edit self, town: Town, first: [F64], second: [F64], i: Size) {
  @x = town.step(@x, first[i], first[i + 1])
  @y = town.step(@y, second[i], second[i + 1])
}

// The state as a leg starts, and the greatest `reach` at the samples that its steps lead to.
data Leg { start: State, reach: Row }

simd fn mark_legs(pair: Pair, buildings: Town) -> List<Leg> {
  (first, second, town) = (pair.first.ground[..], pair.second.ground[..], copy buildings)
  var legs = List<Leg>(), state = State {}
  legs.reserve(first.size.ceil_div(leg_size))
  while legs.size * leg_size + 1 < first.size {
    (from, start) = (legs.size * leg_size, copy state)
    var reach = [0.0; width]
    for i in from..min(from + leg_size, first.size - 1) {
      state.step(town, first, second, i)
      sways = state.sways()
      for k in 0..width { reach[k] = larger(sways.lane(k).reach(), reach[k]) }
    }

    legs.push(Leg { start, reach })
  }

  legs
}

// Fills `trail` with the sways at the samples that a leg's steps lead to, and returns how many.
simd fn retrace(
  pair: Pair,
  buildings: Town,
  legs: [Leg],
  leg: Size,
  edit trail: [Sways; leg_size],
) -> Size {
  (first, second, town) = (pair.first.ground[..], pair.second.ground[..], copy buildings)
  var state = copy legs[leg].start
  count = min(leg_size, first.size - 1 - leg * leg_size)
  for j in 0..count {
    state.step(town, first, second, leg * leg_size + j)
    trail[j] = state.sways()
  }

  count
}

// Returns each lane's furthest sway along `angle`, of those at which a leg starts.
simd fn furthest_start(legs: [Leg], angle: Angle) -> Sways {
  var x = [0.0; width], y = [0.0; width], most = [0.0; width]
  for leg in legs {
    sways = leg.start.sways()
    for k in 0..width {
      size = sways.lane(k).along(angle)
      x[k] = if size > most[k] { sways.x[k] } else { x[k] }
      y[k] = if size > most[k] { sways.y[k] } else { y[k] }
      most[k] = larger(size, most[k])
    }
  }

  Sways { x, y }
}

fn find_peaks(pair: Pair, town: Town, legs: [Leg]) -> Fans {
  // A few far sways come first, or every leg would raise the peaks while the shaking builds up.
  var fans = Fans(), trail = [Sways {}; leg_size]
  fans.add(List.filled_by(4, i => furthest_start(legs, 45 * i)))
  for i, leg in legs {
    if every k in 0..width { leg.reach[k] <= safe_reach(fans.least[k]) } { continue }

    count = retrace(pair, town, legs, i, edit trail)
    fans.add(trail[..count])
  }

  fans
}

// Returns the first sample at which a lane's sway along `angle` is its peak there.
fn first_sample(pair: Pair, town: Town, legs: [Leg], lane: Size, angle: Angle, peak: F64) -> Int {
  if peak == 0.0 { return 0 }

  var trail = [Sways {}; leg_size]
  for i, leg in legs {
    if leg.reach[lane] <= safe_reach(peak) { continue }

    count = retrace(pair, town, legs, i, edit trail)
    for j in 0..count {
      if trail[j].lane(lane).along(angle) == peak { return i * leg_size + j + 1 }
    }
  }

  panic("a peak is some sample's sway")
}

fn summarize(pair: Pair, town: Town, legs: [Leg], lane: Size, peaks: [F64]) -> Rotated {
  sorted = peaks.sorted()
  (below, above, rotd100) = (sorted[89], sorted[90], sorted[179])
  angle = peaks.find(rotd100) else panic("it's one of them")
  Rotated {
    first: peaks[0],
    second: peaks[90],
    rotd50: above - (above - below) / 2.0,
    rotd100,
    angle,
    sample: first_sample(pair, town, legs, lane, angle, rotd100),
  }
}

// Shakes buildings that never yield.
pub fn shake(pair: Pair, batch: [Building]) -> List<Rotated> {
  require 1 <= batch.size <= width

  town = Town.of(batch)
  legs = mark_legs(pair, town)
  fans = find_peaks(pair, town, legs)
  List.filled_by(batch.size, k => summarize(pair, town, legs, k, fans.peaks[k]))
}
