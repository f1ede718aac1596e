import ./helpers { quake, rigid }

// Returns buildings of many periods and dampings, of which two in three may yield.
fn mixed_buildings(count: Size) -> List<Building> {
  List.filled_by(count, i => {
    strong = building.elastic(0.1 + 0.07 * F64(i), 0.02 * F64(i % 5), 0.01)
    if i % 3 == 0 { strong } else { strong.with_strength(0.3 / F64(i)) }
  })
}

test "any number of buildings get the plain version's peaks, samples and drifts" {
  buildings = mixed_buildings(each(0, 1, lanes - 1, lanes, lanes + 1, 2 * lanes + 5))
  ground = quake(7, each(0, 1, 2, 300))
  expect shake(ground, buildings) == buildings.map(b => plain.shake(ground, b))
}

test "any shaking gets the plain version's answers" (counts: List<i8>, size: u8) {
  buildings = mixed_buildings(size % 60)
  ground = counts.map(count => F64(count) / 64.0)
  expect shake(ground, buildings) == buildings.map(b => plain.shake(ground, b))
}

test "of equal peaks, the first is reported" {
  expect shake([0.0, 1.0, 2.0, 1.0, -2.0, 2.0, 0.0], [rigid()])
    == [Response { peak: 2.0, sample: 2, drift: 0.0 }]
}

test "still ground moves nothing" {
  for response in shake(List.filled(100, 0.0), mixed_buildings(30)) {
    expect response == Response { peak: 0.0, sample: 0, drift: 0.0 }
  }
}

fn strong_buildings(count: Size) -> List<Building> {
  List.filled_by(count, i => building.elastic(0.02 + 0.07 * F64(i), 0.02 * F64(i % 5), 0.01))
}

test "a survey gets the plain version's peaks and samples, wherever a leg ends" {
  buildings = strong_buildings(each(0, 1, lanes))
  size = each(0, 1, 2, leg_size, leg_size + 1, leg_size + 2, 3 * leg_size)

  // In the second of these, the peaks are at the very end.
  ground = if each(true, false) { quake(7, size) } else { List.filled_by(size, i => F64(i * i)) }
  expect survey(ground, buildings).responses == buildings.map(b => plain.shake(ground, b))
}

test "a survey of any shaking gets the plain version's answers" (counts: List<i8>, wait: u8) {
  buildings = strong_buildings(lanes)
  ground = List.filled(wait, 0.0) + counts.map(count => F64(count) / 64.0)
  expect survey(ground, buildings).responses == buildings.map(b => plain.shake(ground, b))
}

test "of equal peaks in a survey, the first is reported" {
  ground = List.filled_by(3 * leg_size, i => if i % 50 == 49 { 2.0 } else { 0.0 })
  expect survey(ground, [rigid()]).responses == [Response { peak: 2.0, sample: 49, drift: 0.0 }]
}

test "shaking again gets the plain version's answers, whatever the guess at the last yield" {
  ground = List.filled(each(0, 2 * leg_size), 0.01) + quake(7, 150) + quake(8, 150)
  batch = List.filled_by(3, i => building.elastic(0.1 + 0.4 * F64(i), 0.02, 0.01))
  found = survey(ground, batch)

  // The first never yields, and with a fraction of 1, none does.
  fraction = each(1.0, 0.99, 0.2, 0.0)
  strengths = List.filled_by(3, k => Strength(found.responses[k].peak * fraction.powi(k)))
  expect found.shake_again(ground, batch, strengths, each(0, 1, 290, ground.size - 1, 9999))
    == List.filled_by(3, k => plain.shake(ground, batch[k].with_strength(strengths[k])))
}

test "a response is known to be final once the spring has stopped yielding, and not before" {
  ground = quake(1, 300) + List.filled(300, 0.0)
  weak = [building.elastic(0.5, 0.05, 0.01).with_strength(0.1)]
  (at, expected) = each((50, false), (400, true))
  expect are_final(ground, weak, at, shake_lanes(ground, weak, 0, at, Motions {})) == expected
}
