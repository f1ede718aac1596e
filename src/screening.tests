import sim
import ./assessing { Assessor }
import ./helpers { Shaking, any_ground, fitted, quake, rank_at_once }
import ./recording { Recording }
import ./target { Goal }

const goals: Target = [
  Goal { period: 1.0, level: 0.3 },
  Goal { period: 0.05, level: 0.4 },
  Goal { period: 0.3, level: 0.8 },
  Goal { period: 4.0, level: 0.05 },
]

fn scaled_quake(seed: Int, factor: F64, step: Seconds = 0.01) -> Samples {
  Samples { step, values: quake(seed, 100).map(a => a * factor) }
}

fn exactly(samples: Samples, name: Str = "a") -> Verdict {
  Assessor { goals, damping: 0.05 }.assess(name, Recording(samples.step, samples.values))
}

fn judged(samples: Samples, max_scale: MaxScale, bar: F64) -> Verdict? {
  var screen = Screen(goals, 0.05, max_scale)
  screen.judge("a", samples, bar)
}

test "screening changes nothing that's printed" (size: u8) {
  (max_scale, count) = (MaxScale(sim.one_of([1.5, 4.0])), 1 + Sim.below(4))
  var screen = Screen(goals, 0.05, max_scale), all = List<Verdict>()
  var tally = verdicts.Tally(max_scale, count)
  for i in 0..size % 16 {
    // Many are copies, or scaled copies, whose misfits differ only by rounding.
    factor = sim.one_of([0.0, 1e-200, 0.1, 0.5, 1.0, 1.0, 1.5, 2.0, 30.0])
    samples = scaled_quake(Sim.below(4), factor, Seconds(sim.one_of([0.01, 0.01, 0.02])))
    exact = exactly(samples, "{i}")
    all.push(exact)
    tally.lower_cutoff()
    tally.add([screen.judge("{i}", samples, tally.cutoff) else exact])
  }

  (screened, expected) = (tally.rank(), rank_at_once(all, max_scale, count))
  expect screened.selected == expected.selected
  expect report.ranked(screened, max_scale) == report.ranked(expected, max_scale)
}

test "a recording is only outranked if it's clearly worse than the cutoff" {
  samples = scaled_quake(1, 1.0)
  misfit = fitted(exactly(samples)).fit.misfit
  expect judged(samples, 100.0, misfit) is none
  expect judged(samples, 100.0, misfit - 1e-4) is some(:outranked(_))
}

test "a scale at the limit is left to be worked out exactly" {
  samples = scaled_quake(1, each(0.1, 50.0))
  scale = fitted(exactly(samples)).fit.scale
  limit = max(scale, 1.0 / scale)
  expect judged(samples, MaxScale(limit.nextafter(each(0.0, limit, 1e9))), 0.0) is none
}

test "a refused scale is left to be worked out exactly if it could be printed two ways" {
  scale = fitted(exactly(scaled_quake(1, 1.0))).fit.scale
  expect judged(scaled_quake(1, scale / 12.3455), 4.0, 0.0) is none
  expect judged(scaled_quake(1, scale / 12.345), 4.0, 0.0) is some(:refused(_))
}

// Returns whether there's a rough fit. If so, the exact one has to be within its bounds.
fn has_rough_fit(values: [F64], damping: Damping) -> Bool {
  var screen = Screen(goals, damping, 4.0)
  town = screen.town(0.01)
  rough = screen.rough_fit(screen.towns[town], Outline.of(values)) else return false
  exact = fitted(Assessor { goals, damping }.assess("a", Recording(0.01, values)))
  expect (exact.fit.scale - rough.fit.scale).abs() <= rough.scale_error * rough.fit.scale
  expect exact.fit.misfit >= rough.least_misfit
  true
}

test "a rough fit's bounds hold for any shaking" (seed: u8) {
  _ = has_rough_fit(any_ground(seed, 1500), Damping(sim.one_of([0.0, 0.02, 0.05, 0.5, 0.999])))
}

test "a rough fit's bounds hold for a long recording" {
  set_time_limit(120s)
  shaking = each(Shaking.all)
  is_found = has_rough_fit(shaking.long(0.3), Damping(each(0.0, 0.05)))
  expect is_found or shaking is not :earthquake
}
