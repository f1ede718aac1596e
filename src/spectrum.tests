import ./helpers { is_within, quake }
import ./plain
import ./quantities { Acceleration }

fn recorded(ground: [F64]) -> Recording { Recording(0.01, ground) }

test "periods are evenly spaced on a logarithmic scale" {
  periods = periods_between(1e-9, 1e9, 19)
  expect periods.size == 19
  for i, period in periods { expect is_within(period, 10.0.powi(i - 9), 1e-13) }
}

test "each period gets the plain version's response, in order, and its flag" {
  shaking = recorded(quake(3, 200))
  periods = periods_between(0.01, 10.0, 100).reversed()
  points = elastic_points(shaking, periods, 0.05)
  expect points.size == 100
  for i, period in periods {
    elastic = plain.shake(shaking.ground, building.elastic(period, 0.05, 0.01))
    expect points[i] == Point { period, is_too_short: i > 66, elastic }
  }
}

test "an offset makes no difference" {
  ground = quake(3, 200)
  periods = periods_between(0.1, 10.0, 5)
  shifted = elastic_points(recorded(ground.map(a => a + 1.0)), periods, 0.05)
  for i, point in elastic_points(recorded(ground), periods, 0.05) {
    expect is_within(shifted[i].elastic.peak, point.elastic.peak, 1e-10)
  }
}

test "silence gives exactly zero" (
  offset: Acceleration,
  step: Seconds,
  period: Seconds,
  damping: Damping,
) {
  points = elastic_points(Recording(step, List.filled(7, offset)), [period], damping)
  expect points[0].elastic == Response { peak: 0.0, sample: 0, drift: 0.0 }
}

test "every input in range gives a finite response" {
  (step, period) = (each(1e-9, 0.01, 1e9), each(1e-9, 0.02, 1e9))
  shaking = Recording(step, [1e9, -1e9, 1e9, 0.0, -1e9])
  response = elastic_points(shaking, [period], each(0.0, 1.0 - F64.epsilon()))[0].elastic
  expect 0.0 < response.peak < 1e11 and response.drift == 0.0
}

test "each period has a design for its own building, unless it's too short" {
  shaking = recorded(quake(3, 100))
  found = with_designs(shaking, [0.1, 0.099, 1.0], 0.02, 2.0).designs else panic("it has them")
  expect found.map(design => design is none) == [false, true, false]
  for (at, period) in [(0, 0.1), (2, 1.0)] {
    design = found[at] else panic("it's there")
    weak = building.elastic(period, 0.02, 0.01).with_strength(design.strength)
    expect is_within(plain.shake(shaking.ground, weak).peak, 2.0 * design.strength, 1e-3)
  }
}

test "each period gets the plain search's design beside its elastic point, in order" {
  shaking = recorded(quake(3, 20))
  periods = List.filled_by(40, i => Seconds(0.02 * F64(1 + i * 7 % 13)))
  found = with_designs(shaking, periods, 0.05, 1.1)
  expect found.points == elastic_points(shaking, periods, 0.05)
  expect found.designs == found.points.map(point => {
    if point.is_too_short { return none }
    strong = building.elastic(point.period, 0.05, 0.01)
    some(strength.search(shaking.ground, strong, point.elastic, 1.1))
  })
}
