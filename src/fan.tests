import random
import sim

// Adds each trail in turn, and compares with trying every sway at every angle.
fn check(trails: [List<Sway>]) {
  var fans = Fans(), expected = [0.0; angles.count]
  for trail in trails {
    // Only one lane has the trail, and the others stay at rest.
    fans.add(trail.map(sway => {
      var sways = Sways {}
      (sways.x[5], sways.y[5]) = (sway.x, sway.y)
      sways
    }))

    for sway in trail {
      for angle in 0..angles.count { expected[angle] = max(expected[angle], sway.along(angle)) }
    }

    expect fans.peaks[5] == expected and fans.peaks[4] == [0.0; angles.count]
  }
}

fn polar(radius: F64, degrees: F64) -> Sway {
  Sway { x: radius * degrees.to_radians().cos(), y: radius * degrees.to_radians().sin() }
}

test "sways of any size and shape get every angle's peak" (seed: u8) {
  var rng = random.new(seed)
  scale = sim.one_of([1.0, 1.0, 1e-20, 1e-162, 1e-320, 1e20, 1e200])
  (shear, thickness) = (sim.one_of([0.0, 1.0, -0.3]), sim.one_of([1.0, 0.01, 0.0]))
  check(List.filled_by(8, _ => {
    (x, y, spread) = (rng.normal(), rng.normal(), sim.one_of([0.01, 1.0]))
    List.filled_by(Sim.below(4), _ => {
      (across, up) = (scale * (x + spread * rng.normal()), scale * (y + spread * rng.normal()))
      Sway { x: across, y: shear * across + thickness * up }
    })
  }))
}

test "a sway that's only just outside a circle of others counts, at any angle" {
  circle = List.filled_by(angles.count, angle => polar(1.0, F64(angle)))
  check([circle, [polar(1.0 + 1e-15, each(0.0, 45.0, 90.0, 175.0, 179.0, 270.0))]])
}

test "sways that are well inside the others are ignored" {
  var fans = Fans()
  fans.add([Sways { x: [1.0; width] }, Sways { y: [1.0; width] }])
  expect fans.least.all(peak => 0.499 < safe_reach(peak) < 0.5)
}
