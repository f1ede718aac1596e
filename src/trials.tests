import sim
import ./helpers { Shaking, any_ground, any_period, quake }
import ./plain
import ./quantities { Seconds }
import ./recording { Recording }

// Runs strengths that come down from `fraction` of the elastic peak, and compares each lane with
// the plain version. It has to be well inside the margin that a search allows for rounding.
fn compare(ground: [F64], strong: Building, damping: Damping, fraction: F64, ratio: F64) {
  survey = shaker.survey(ground, [strong])
  peak = survey.responses[0].peak
  if peak == 0.0 { return }

  var strengths = [0.0; lanes], rig = Rig(strong, damping, survey, 0)
  for k in 0..lanes { strengths[k] = peak * fraction * ratio.powi(k) }
  rounding = recurrence.rounding(ground.size, strong.phase_step, damping)
  outcome = rig.run(ground, strengths, rounding * peak)
  for k, strength in strengths {
    response = plain.shake(ground, strong.with_strength(strength))
    margin = rounding * (peak + response.peak)
    expect (strength + outcome.drifts[k] - response.peak).abs() <= margin / 10.0
    expect plain.shake(ground[..outcome.end], strong.with_strength(strength)) == response
  }
}

test "each lane drifts as the plain version does, and not after the end" (seed: u8) {
  damping = Damping(sim.one_of([0.0, 0.02, 0.05, 0.5, 0.999]))
  strong = building.elastic(any_period(), damping, 0.01)
  fraction = sim.one_of([0.99, 0.7, 0.3, 0.1, 0.001])
  compare(any_ground(seed, 1000), strong, damping, fraction, sim.one_of([0.99, 0.9999]))
}

test "a spring may yield at the first step or the last, wherever a leg ends" {
  size = each(2, 3, 6, 7, leg_size, leg_size + 1, leg_size + 2, leg_size + 3, 2 * leg_size + 1)
  ground = List.filled_by(size, i => F64(i * i))
  compare(ground, building.elastic(each(0.1, 5.0), 0.05, 0.01), 0.05, 0.99, 0.99)
}

test "the quiet after an earthquake is left out" {
  ground = quake(1, 500) + List.filled(2000, 0.0)
  strong = building.elastic(0.5, 0.05, 0.01)
  survey = shaker.survey(ground, [strong])
  var rig = Rig(strong, 0.05, survey, 0)
  expect rig.run(ground, [survey.responses[0].peak / 4.0; lanes], 1e-9).end < 500
}

test "the margin for rounding holds on a long recording" {
  set_time_limit(120s)
  (period, damping, fraction) =
    each((0.1, 0.0, 0.9999), (1.5, 0.0, 0.3), (20.0, 0.0, 0.9), (8.0, 0.999, 0.99))

  strong = building.elastic(Seconds(period), Damping(damping), 0.01)
  compare(each(Shaking.all).long(period), strong, Damping(damping), fraction, 0.99)
}

test "the margin for rounding holds on a long recording in substeps" {
  set_time_limit(120s)
  (period, damping, fraction) = each((0.1, 0.0, 0.9999), (0.49, 0.05, 0.3), (0.99, 0.0, 0.3))
  fine = Recording(0.01, each(Shaking.all).long(period)).subdivided()
  compare(fine.ground, building.elastic(period, damping, fine.step), damping, fraction, 0.99)
}
