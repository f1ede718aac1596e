import sim
import ./helpers { quake }
import ./target { Goal }

const goals: Target = [
  Goal { period: 1.0, level: 0.3 },
  Goal { period: 0.05, level: 0.4 },
  Goal { period: 0.3, level: 0.8 },
  Goal { period: 4.0, level: 0.05 },
]

fn scaled_quake(seed: Int, factor: F64, step: Seconds = 0.01) -> Recording {
  Recording(step, quake(seed, 100).map(a => a * factor))
}

fn exactly(recording: Recording) -> Candidate { ranking.assess("a", recording, goals, 0.05) }

fn screened(recording: Recording, max_scale: MaxScale, bar: F64) -> Candidate? {
  var screen = Screen(goals, 0.05, max_scale)
  screen.assess("a", recording, bar)
}

test "screening changes nothing that's printed" (size: u8) {
  (max_scale, count) = (MaxScale(sim.one_of([1.5, 4.0])), 1 + Sim.below(4))
  var screen = Screen(goals, 0.05, max_scale), all = List<Candidate>(), kept = List<Candidate>()
  for i in 0..size % 16 {
    // Many are copies, or scaled copies, whose misfits differ only by rounding.
    factor = sim.one_of([0.0, 1e-200, 0.1, 0.5, 1.0, 1.0, 1.5, 2.0, 30.0])
    recording = scaled_quake(Sim.below(4), factor, Seconds(sim.one_of([0.01, 0.01, 0.02])))
    all.push(ranking.assess("{i}", recording, goals, 0.05))
    bar = cutoff(kept, max_scale, count)
    if screen.assess("{i}", recording, bar) is some(candidate) { kept.push(candidate) }
  }

  expect ranking.rank(kept, max_scale, count).selected
    == ranking.rank(all, max_scale, count).selected
  expect report.ranked(ranking.rank(kept, max_scale, count), max_scale)
    == report.ranked(ranking.rank(all, max_scale, count), max_scale)
}

test "a recording is only dropped if it's clearly worse than the cutoff" {
  recording = scaled_quake(1, 1.0)
  exact = exactly(recording)
  expect screened(recording, 100.0, exact.fit.misfit) == exact
  expect screened(recording, 100.0, exact.fit.misfit - 1e-4) is none
}

test "a scale at the limit is worked out exactly" {
  recording = scaled_quake(1, each(0.1, 50.0))
  exact = exactly(recording)
  limit = max(exact.fit.scale, 1.0 / exact.fit.scale)
  expect screened(recording, MaxScale(limit.nextafter(each(0.0, limit, 1e9))), 0.0) == exact
}

test "a refused scale that could be printed two ways is worked out exactly" {
  recording = scaled_quake(1, exactly(scaled_quake(1, 1.0)).fit.scale / 12.3455)
  expect screened(recording, 4.0, 0.0) == exactly(recording)
}
