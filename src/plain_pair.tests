import ./helpers { any_ground, any_period, is_within, paired, quake, rigid }

fn turned(a: [F64], b: [F64], degrees: Int) -> List<F64> {
  radians = F64(degrees).to_radians()
  List.filled_by(a.size, i => a[i] * radians.cos() + b[i] * radians.sin())
}

test "shaking along one line peaks at its angle, and its median is at 45 degrees from it" {
  (ground, angle) = (quake(1, 60), each(0, 1, 45, 90, 137, 179))
  (still, strong) = (ground.map(_ => 0.0), building.elastic(0.3, 0.05, 0.01))
  alone = plain.shake(paired(ground, still).first.ground, strong)
  found = shake(paired(turned(ground, still, angle), turned(still, ground, angle)), strong)
  expect (found.angle, found.sample) == (angle, alone.sample)
  expect is_within(found.rotd100, alone.peak, 1e-12)
  expect is_within(found.rotd50, alone.peak * 0.5.sqrt(), 1e-12)
}

test "turning the sensor changes only the angle" {
  (a, b, turn) = (quake(1, 60), quake(2, 60), each(1, 45, 90, 200))
  strong = building.elastic(0.3, 0.05, 0.01)
  before = shake(paired(a, b), strong)
  after = shake(paired(turned(a, b, turn), turned(a, b, turn + 90)), strong)
  expect is_within(after.rotd50, before.rotd50, 1e-12)
  expect is_within(after.rotd100, before.rotd100, 1e-12)
  expect ((after.angle + turn) % 180, after.sample) == (before.angle, before.sample)
}

test "angles 0 and 90 are the components, and their order and signs change neither RotD" (
  seed: u8,
) {
  (a, b) = (any_ground(seed, 20), any_ground(Int(seed) + 2, 20))
  (pair, strong) = (paired(a, b), building.elastic(any_period(), 0.05, 0.01))
  found = shake(pair, strong)
  expect found.first == plain.shake(pair.first.ground, strong).peak
  expect found.second == plain.shake(pair.second.ground, strong).peak
  expect [found.rotd50, found.first, found.second].all(peak => peak <= found.rotd100)

  other = shake(paired(b.map(sample => -sample), a), strong)
  expect (other.rotd50, other.rotd100) == (found.rotd50, found.rotd100)
}

test "of equal peaks, the lowest angle is reported, with its own first sample" {
  found = shake(paired([0.0, 0.0, 0.0, 2.0, -2.0], [0.0, 2.0, -2.0]), rigid())
  expect (found.rotd100, found.angle, found.sample) == (2.0, 0, 3)
}
