import sim
import ./helpers { Shaking, any_ground, quake }
import ./plain
import ./quantities { Seconds }
import ./recording { Recording }

// Returns the estimates, which have to be as close to the plain version's peaks as they say.
fn checked(samples: [F64], periods: [F64], damping: Damping) -> List<Estimate> {
  batch = periods.map(period => building.elastic(Seconds(period), damping, 0.01))
  found = Group.of(batch, damping).estimates(Outline.of(samples))
  ground = Recording(0.01, samples).ground
  for k, strong in batch {
    expect (found[k].peak - plain.shake(ground, strong).peak).abs() <= found[k].error
  }

  found
}

test "an estimate is as close to the plain version as it says" (seed: u8) {
  offset = sim.one_of([0.0, 0.0, 0.3])
  ground = any_ground(seed, 1500).map(a => a + offset)
  if Outline.of(ground).peak < faintest { return }

  shortest =
    sim.one_of([1e-9, 0.01, 0.02, 1e6, 0.05, 0.15, 0.4, 2.0, 0.02 * 1.01.powi(Sim.below(600))])
  periods = List.filled_by(1 + Sim.below(3), k => shortest * 1.2.powi(k))
  _ = checked(ground, periods, Damping(sim.one_of([0.0, 0.02, 0.05, 0.5, 0.999])))
}

test "a peak at the very end is found at every pace, wherever a span or a look ends" {
  size = each(2, 3, span, span + 1, span + 2, look_every * span + 1, look_every * span + 2)
  _ = checked(List.filled_by(size, i => F64(i * i)), [each(0.05, 0.2, 1.0, 5.0)], 0.05)
}

test "a weaker shock that comes later still counts, if it's in tune" {
  period = each(0.05, 0.2, 1.0, 3.0)
  tuned = List.filled_by(1500, i => 0.1 * (6.283 * 0.01 * F64(i) / period).sin())
  _ = checked([0.0, 0.3, 0.0] + List.filled(800, 0.0) + tuned, [period], 0.05)
}

test "an earthquake's peaks are estimated to five digits at worst" {
  found = checked(quake(1, 2000), [each(0.02, 0.1, 0.2, 0.5, 2.0, 10.0)], 0.05)[0]
  expect found.error < 1e-5 * found.peak
}

test "an estimate of a long recording is as close as it says, at every pace" {
  set_time_limit(120s)

  // At 0.02 s a step is half a cycle, and 0.14 to 1.905 s are just long enough for their paces.
  period = each(0.02, 0.1, 0.14, 0.331, 1.905, 50.0)
  (damping, offset) = each((0.0, 0.0), (0.05, 1e6))
  samples = each(Shaking.all).long(period).map(a => a + offset)
  _ = checked(samples, [period], Damping(damping))
}
