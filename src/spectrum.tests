import math { tau }
import sim
import ./helpers { any_ground, is_within, quake }
import ./plain
import ./quantities { Acceleration }

fn recorded(ground: [F64]) -> Recording { Recording(0.01, ground) }

test "periods are evenly spaced on a logarithmic scale" {
  periods = periods_between(1e-9, 1e9, 19)
  expect periods.size == 19
  for i, period in periods { expect is_within(period, 10.0.powi(i - 9), 1e-13) }
}

test "each period gets the plain version's response, in order, and its flag" {
  shaking = recorded(quake(3, 200))
  periods = periods_between(0.01, 10.0, 100).reversed()
  points = elastic_points(shaking, periods, 0.05)
  expect points.size == 100
  for i, period in periods {
    elastic = plain.shake(shaking.ground, building.elastic(period, 0.05, 0.01))
    expect points[i] == Point { period, is_too_short: i > 66, elastic }
  }
}

test "an offset makes no difference" {
  ground = quake(3, 200)
  periods = periods_between(0.1, 10.0, 5)
  shifted = elastic_points(recorded(ground.map(a => a + 1.0)), periods, 0.05)
  for i, point in elastic_points(recorded(ground), periods, 0.05) {
    expect is_within(shifted[i].elastic.peak, point.elastic.peak, 1e-10)
  }
}

test "silence gives exactly zero" (
  offset: Acceleration,
  step: Seconds,
  period: Seconds,
  damping: Damping,
) {
  points = elastic_points(Recording(step, List.filled(7, offset)), [period], damping)
  expect points[0].elastic == Response { peak: 0.0, sample: 0, drift: 0.0 }
}

test "every input in range gives a finite response" {
  (step, period) = (each(1e-9, 0.01, 1e9), each(1e-9, 0.02, 1e9))
  shaking = Recording(step, [1e9, -1e9, 1e9, 0.0, -1e9])
  response = elastic_points(shaking, [period], each(0.0, 1.0 - F64.epsilon()))[0].elastic
  expect 0.0 < response.peak < 1e11 and response.drift == 0.0
}

test "each period has a design for its own building, unless it's too short" {
  shaking = recorded(quake(3, 100))
  designs = with_designs(shaking, [0.1, 0.099, 1.0], 0.02, 2.0).map(found => found.design)
  expect designs.map(design => design is none) == [false, true, false]
  for (at, period, steps) in [(0, 0.1, shaking.subdivided()), (2, 1.0, shaking)] {
    design = designs[at] else panic("it's there")
    weak = building.elastic(period, 0.02, steps.step).with_strength(design.strength)
    expect is_within(plain.shake(steps.ground, weak).peak, 2.0 * design.strength, 1e-3)
  }
}

test "each period gets the plain search's design beside its elastic point, in order" {
  shaking = recorded(quake(3, 20))
  periods = List.filled_by(40, i => Seconds(0.04 * F64(1 + i * 7 % 37)))
  found = with_designs(shaking, periods, 0.05, 1.1)
  points = elastic_points(shaking, periods, 0.05)
  expect found.map(one => one.point) == points
  expect found.map(one => one.design) == points.map(point => {
    if point.is_too_short { return none }
    steps = if point.period < 1.0 { shaking.subdivided() } else { shaking }
    strong = building.elastic(point.period, 0.05, steps.step)
    design = strength.search(steps.ground, strong, plain.shake(steps.ground, strong), 1.1)
    some(if point.period < 1.0 { at_nearest_sample(design) } else { design })
  })
}

test "a peak between two samples is given to the nearer, and needs more than the elastic strength" {
  // After a sudden steady load, the first peak is at half a cycle. The rest only cancels the mean.
  shaking = recorded(List.filled(12, 1.0) + List.filled_by(400, i => 1.0 - F64(i) / 193.56))
  (half_cycle, sample) = each((5.3, 5), (5.49, 5), (5.51, 6), (5.7, 6))
  period = 0.02 * half_cycle * (1.0 - 0.05 * 0.05).sqrt()
  found = with_designs(shaking, [period], 0.05, 1.0)
  design = found[0].design else panic("it isn't too short")
  expect design.response.sample == sample
  expect design.strength > found[0].point.elastic.peak
}

test "the shortest and longest steps can be subdivided" {
  (step, period) = each((1e-9, 1e-8), (1e8, 1e9))
  shaking = Recording(step, [1e9, -1e9, 1e9, 0.0, -1e9])
  found = with_designs(shaking, [period], 0.05, each(1.0, 1e9))
  expect found[0].design is some(design) and 0.0 < design.strength < 1e11
}

// An independent model: Newton's law, by central differences over very small steps, with time in
// radians. Returns the largest sway within half a step of each sample, and the drift at the end.
fn true_motion(ground: [F64], per_cycle: F64, damping: F64, strength: F64) -> (List<F64>, F64) {
  parts = 200
  dt = tau / per_cycle / F64(parts)
  drag = damping * dt
  var sway = 0.0, previous = -ground[0] * dt * dt / 2.0, force = 0.0
  var peaks = List.filled(ground.size, 0.0)
  for i in 1..ground.size {
    for part in 0..parts {
      shaking = ground[i - 1] + (ground[i] - ground[i - 1]) * F64(part) / F64(parts)
      next = (2.0 * sway - (1.0 - drag) * previous - (shaking + force) * dt * dt) / (1.0 + drag)
      force = (force + next - sway).clamp(-strength, strength)
      (previous, sway) = (sway, next)
      edit peak = peaks[if part < parts / 2 { i - 1 } else { i }]
      peak = max(peak, sway.abs())
    }
  }

  (peaks, sway - force)
}

test "under 100 samples a cycle, a design is what the building really does" (seed: u8) {
  ground = any_ground(seed, sim.one_of([4, 12, 100]))
  shaking = recorded(ground)
  (fewest, span) = each((10.0, 4.999), (50.0, 1.9997))
  per_cycle = fewest * span.pow(F64(Sim.below(21)) / 20.0)
  damping = Damping(sim.one_of([0.0, 0.05, 0.9]))
  ductility = Ductility(sim.one_of([1.0, 1.5, 4.0, 8.0]))

  // Long chatter is only this close on a far finer step, as the next test shows.
  is_chatter = ground.size > 12 and every i in 1..ground.size { ground[i] == -ground[i - 1] }
  steps = if is_chatter { shaking.subdivided().subdivided() } else { shaking }
  found = with_designs(steps, [0.01 * per_cycle], damping, ductility)
  Design { strength, response } = found[0].design else panic("it isn't too short")
  sample = if is_chatter {
    nearest_sample(nearest_sample(response.sample))
  } else {
    response.sample
  }

  (peaks, drift) = true_motion(shaking.ground, per_cycle, damping, strength)
  peak = peaks.max() else panic("there are samples")
  expect is_within(peak, ductility * strength, 0.02)
  expect is_within(response.peak, peak, 0.02)
  expect is_within(peaks[sample], peak, 0.02)
  expect (response.drift - drift).abs() <= 0.02 * peak
}

test "chatter adds up the error of each slip, which goes away on a far finer step" {
  shaking = recorded(List.filled_by(96, i => if i % 2 == 0 { 1.0 } else { -1.0 }))
  (steps, error) = each((shaking, -0.024), (shaking.subdivided().subdivided(), 0.0))
  found = with_designs(steps, [0.138], 0.0, 4.0)
  strength = (found[0].design else panic("it isn't too short")).strength
  peak = true_motion(shaking.ground, 13.8, 0.0, strength).0.max() else panic("there are samples")
  expect (peak / (4.0 * strength) - 1.0 - error).abs() < 0.005
}
