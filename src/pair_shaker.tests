import sim
import ./helpers { any_ground, any_period, paired, quake, rigid }
import ./plain_pair
import ./quantities { Damping }

fn check(pair: Pair, batch: [Building]) {
  expect shake(pair, batch) == batch.map(strong => plain_pair.shake(pair, strong))
}

test "any pair gets the plain version's peaks, angle and sample" (seed: u8) {
  first = any_ground(seed, 150)

  // The second may be dead, or in line with the first, or far weaker.
  second = match Sim.below(5) {
    0 => List.filled(1 + Sim.below(150), 0.3)
    1 => first.map(a => -0.5 * a)
    2 => any_ground(Int(seed) + 2, 150).map(a => 0.01 * a)
    else => any_ground(Int(seed) + 2, 150)
  }

  (scale, damping) = (sim.one_of([1.0, 1.0, 1e-19, 1e-160]), Damping(sim.one_of([0.0, 0.05, 0.9])))
  batch = [building.elastic(0.03, damping, 0.01), building.elastic(any_period(), damping, 0.01)]
  check(paired(first.map(a => a * scale), second.map(a => a * scale)), batch)
}

test "each lane has its own building, and a peak at the very end is found wherever a leg ends" {
  size = each(1, 2, leg_size, leg_size + 1, leg_size + 2, 2 * leg_size + 1)
  batch = List.filled_by(each(1, width), k => building.elastic(0.1 + 0.2 * F64(k), 0.05, 0.01))
  check(paired(List.filled_by(size, i => F64(i * i)), quake(1, size)), batch)
}

test "of equal peaks, the lowest angle is reported, with its own first sample" {
  // The second component peaks first, and the first peaks again where a later leg starts.
  first = List.filled(40, 0.0) + [2.0] + List.filled(23, 0.0) + [-2.0, 0.0]
  found = shake(paired(first, [0.0, 2.0, -2.0]), [rigid()])[0]
  expect (found.rotd100, found.angle, found.sample) == (2.0, 0, 40)
}
