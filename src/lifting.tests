import sim
import ./helpers { is_within }
import ./ranking { PseudoAcceleration }
import ./target { Fit, Goal }

const goals: Target = [
  Goal { period: 1.0, level: 0.5 },
  Goal { period: 0.1, level: 2.0 },
  Goal { period: 0.3, level: 1.0 },
]

fn with_curve(scale: F64, peaks: List<PseudoAcceleration>) -> Candidate {
  Candidate { name: "a", fit: Fit { scale, misfit: 0.0 }, short_periods: 0, peaks }
}

// Their mean is 0.75, 1 and 0.75 g, which is 1.5, 0.5 and 0.75 of the target.
fn two() -> List<Candidate> {
  [with_curve(0.5, [1.0, 1.0, 2.0]), with_curve(2.0, [0.5, 0.75, 0.25])]
}

test "one factor lifts the arithmetic mean where it's the smallest fraction of the target" {
  expect lift(two(), goals, 0.75, 4.0) == Lift { factor: 1.5, lowest_at: 0.1, scales: [0.75, 3.0] }
}

test "a mean that's high enough is never lowered" {
  expect lift(two(), goals, each(0.5, 0.1, 5e-324), 2.0)
    == Lift { factor: 1.0, lowest_at: 0.1, scales: [0.5, 2.0] }
}

test "a scale may be lifted to the limit, but not over it, wherever it's ranked" {
  selected = each(two(), two().reversed())
  expect lift(selected, goals, 1.0, 4.0)?.factor == 2.0
  expect lift(selected, goals, 1.0.nextafter(2.0), 4.0) is none
  expect lift(selected, goals, 1.0, 4.0.nextafter(0.0)) is none
}

test "of periods that tie, the lowest is the first in the target" {
  expect lift([with_curve(1.0, [0.25, 1.0, 0.5])], goals, 0.9, 4.0)?.lowest_at == 1.0
  expect lift([with_curve(1.0, [0.5, 1.0, 0.5])], goals, 0.9, 4.0)?.lowest_at == 0.1
}

expect lift([], goals, 0.9, 4.0) is none

test "a ratio that underflows can't be lifted, and one that overflows needn't be" {
  expect lift([with_curve(1e-9, [1.0, 5e-324, 1.0])], goals, 0.9, 1e9) is none

  faint = [Goal { period: 0.1, level: 5e-324 }, Goal { period: 1.0, level: 1.0 }]
  expect lift([with_curve(1.0, [1.0, 0.5])], faint, 1.0, 4.0)
    == Lift { factor: 2.0, lowest_at: 1.0, scales: [2.0] }
}

// Returns whether the recordings, at these scales, reach that fraction of the target everywhere.
fn reaches(selected: [Candidate], scales: [F64], wanted: Target, fraction: F64) -> Bool {
  var totals = List.filled(wanted.size, 0.0)
  for k, chosen in selected {
    for i, peak in chosen.peaks { totals[i] += scales[k] * peak }
  }

  every i, goal in wanted { totals[i] >= fraction * goal.level * F64(selected.size) }
}

fn any_size(spread: F64) -> F64 { spread.pow(F64(Sim.below(2001) - 1000) / 1000.0) }

test "the floor is met by the least factor, unless no allowed one meets it" (
  size: u8,
  periods: u8,
) {
  (unit, spread) = (sim.one_of([1.0, 1e-200, 1e4]), sim.one_of([1.0, 1.5, 30.0]))
  max_scale = MaxScale(sim.one_of([2.0, 4.0, 1e9]))
  fraction = Fraction(F64(1 + Sim.below(200)) / 100.0)
  wanted = List.filled_by(1 + periods % 8, i => {
    Goal { period: Seconds(F64(9 - i)), level: unit * any_size(spread) }
  })

  selected = List.filled_by(1 + Int(size), _ => {
    with_curve(any_size(2.0), wanted.map(_ => PseudoAcceleration(unit * any_size(spread))))
  })

  own = selected.map(chosen => chosen.fit.scale)
  if lift(selected, wanted, fraction, max_scale) is some(found) {
    expect reaches(selected, found.scales, wanted, fraction * (1.0 - 1e-12))
    expect found.factor == 1.0 or not reaches(selected, found.scales, wanted, fraction + 1e-12)
    expect found.factor >= 1.0 and found.scales.all(scale => scale <= max_scale)
    expect every k, scale in own { is_within(found.scales[k] / scale, found.factor, 1e-15) }
  } else {
    room = max_scale / (own.max() else panic("one is selected"))
    expect not reaches(selected, own.map(scale => scale * room), wanted, fraction + 1e-12)
  }
}
