import sim
import ./helpers { any_ground, fitted, is_within, paired, quake, rank_at_once }
import ./quantities { Seconds }
import ./target { Goal }

fn scaled_quake(seed: Int, factor: F64) -> Recording {
  Recording(0.01, quake(seed, 300).map(a => a * factor))
}

test "a recording matches its own spectrum, at the scale that undoes its weakening" {
  periods = spectrum.periods_between(0.03, 3.0, 12)
  points = spectrum.elastic_points(scaled_quake(1, 1.0), periods, 0.02)
  goals = points.map(point => Goal { period: point.period, level: point.elastic.peak })
  assessor = Assessor { goals, damping: 0.02 }

  own = fitted(assessor.assess("own", scaled_quake(1, 1.0 / 3.0)))
  expect is_within(own.fit.scale, 3.0, 1e-12) and own.fit.misfit < 1e-12
  expect own.short_periods == 3
  expect fitted(assessor.assess("other", scaled_quake(2, 1.0))).fit.misfit > 0.1
  expect assessor.assess("silent", scaled_quake(1, 0.0))
    == :refused(Refusal { name: "silent", reason: :silent })
}

test "a candidate has the curve that was matched, in the target's order, short periods and all" {
  periods: List<Seconds> = [1.0, 0.03, 0.3]
  goals = periods.map(period => Goal { period, level: 0.5 })
  assessor = Assessor { goals, damping: 0.02 }
  single = scaled_quake(1, 1.0)
  expect fitted(assessor.assess("a", single)).peaks
    == spectrum.elastic_points(single, periods, 0.02)
      .map(point => PseudoAcceleration(point.elastic.peak))

  both = paired(quake(1, 300), quake(2, 300))
  points = pair_spectrum.points(both, periods, 0.02)
  expect fitted(assessor.assess_pair("b", both, :rotd50)).peaks
    == points.map(point => PseudoAcceleration(point.peaks.rotd50))
  expect fitted(assessor.assess_pair("b", both, :rotd100)).peaks
    == points.map(point => PseudoAcceleration(point.peaks.rotd100))
}

test "a candidate whose peaks aren't kept is otherwise the same" {
  keeping = Assessor { goals: [Goal { period: 0.2, level: 0.5 }], damping: 0.05 }
  lean = Assessor { ..keeping, keeps_peaks: false }
  single = scaled_quake(1, 1.0)
  expect fitted(lean.assess("a", single))
    == Candidate { ..fitted(keeping.assess("a", single)), peaks: [] }
}

// Returns shaking of any kind around `offset`, whose peak is `peak` without that.
fn with_peak(seed: Int, peak: F64, offset: F64) -> List<F64> {
  // It ends with two samples that differ, since a silent one has no peak to scale.
  ground = Recording(0.01, any_ground(seed, 80) + [0.0, 1e-80]).ground
  largest = ground.map(a => a.abs()).max() else panic("there are samples")
  ground.map(a => a / largest * peak + offset)
}

test "a pair can be selected just if each peak is at least a hundredth of the other" (seed: u8) {
  (peak, part) = (sim.one_of([1e-3, 0.3, 2.0]), each(1e-7, 0.0099999, 0.01, 0.0100001, 1.0))
  strong = with_peak(seed, peak, sim.one_of([0.0, 0.1, -1.0]))
  weak = with_peak(Int(seed) + 1, part * peak, sim.one_of([0.0, 0.1, -1.0]))
  both = if each(true, false) { paired(strong, weak) } else { paired(weak, strong) }
  assessor = Assessor { goals: [Goal { period: 0.2, level: 0.5 }], damping: 0.05 }
  found = assessor.assess_pair("a", both, sim.one_of(Measure.all))
  expect rank_at_once([found], 1e9, 1).selected.size == if part < 0.01 { 0 } else { 1 }
}
