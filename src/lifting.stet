// Lifts a selection's scales until its mean spectrum is nowhere under a fraction of the target.
import ./quantities { Fraction, MaxScale, Seconds }
import ./ranking { Candidate }
import ./target { Target }

// `scales` has each selected recording's own scale times `factor`. `lowest_at` is the period at
// which their mean is the smallest fraction of the target.
pub data Lift { factor: F64, lowest_at: Seconds, scales: List<F64> }

// The mean of the recordings at their own scales, over the target, at each of its periods.
fn mean_ratios(selected: [Candidate], goals: Target) -> List<F64> {
  List.filled_by(goals.size, i => {
    selected.sum(chosen => chosen.fit.scale * chosen.peaks[i]) / F64(selected.size) / goals[i].level
  })
}

// Returns none if nothing is selected, or if a lifted scale would be more than is allowed.
pub fn lift(
  selected: [Candidate],
  goals: Target,
  fraction: Fraction,
  max_scale: MaxScale,
) -> Lift? {
  require every chosen in selected { chosen.peaks.size == goals.size }

  if selected.is_empty() { return none }

  ratios = mean_ratios(selected, goals)
  lowest = ratios.find_min_by(ratio => ratio) else panic("a target has a period")
  factor = max(1.0, fraction / ratios[lowest])
  scales = selected.map(chosen => chosen.fit.scale * factor)
  if not scales.all(scale => scale <= max_scale) { return none }

  Lift { factor, lowest_at: goals[lowest].period, scales }
}
