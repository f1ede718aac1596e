// Lifts a selection's scales until its mean spectrum is nowhere under a fraction of the target.
import ./means
import ./quantities { Fraction, MaxScale, Seconds }
import ./ranking { Candidate }
import ./target { Target }

// `scales` has each selected recording's own scale times `factor`. `lowest_at` is the period at
// which their mean is the smallest fraction of the target.
pub data Lift { factor: F64, lowest_at: Seconds, scales: List<F64> }

// The mean of the recordings at their own scales, over the target, at each of its periods.
fn mean_ratios(selected: [Candidate], goals: Target) -> List<F64> {
  require every chosen in selected { chosen.peaks.size == goals.size }
  claim result.size == goals.size
  claim every i, ratio in result { identical(ratio, means.own_ratio(selected, goals, i)) }

  List.filled_by(goals.size, i => {
    var total = 0.0
    for k, chosen in selected {
      invariant identical(total, means.total(selected, means.own_scales(selected), i, k))

      total += chosen.fit.scale * chosen.peaks[i]
    }

    total / F64(selected.size) / goals[i].level
  })
}

// Returns none if nothing is selected, or if a lifted scale would be more than is allowed.
pub fn lift(
  selected: [Candidate],
  goals: Target,
  fraction: Fraction,
  max_scale: MaxScale,
) -> Lift? {
  require every chosen in selected { chosen.peaks.size == goals.size }

  // The mean at the scales that are handed over is nowhere under the floor, apart from rounding.
  claim if result is some(found)
      and means.is_ordinary(selected, goals, max_scale)
      and fraction >= 1e-12 {
    every i in 0..goals.size {
      means.ratio(selected, found.scales, goals, i) >= fraction * (1.0 - 1e-6)
    }
  }

  // Every scale is multiplied by one factor, of at least 1, and stays within the allowed scaling.
  claim if result is some(found) {
    found.factor >= 1.0 and found.scales.size == selected.size and every k, chosen in selected {
      identical(found.scales[k], chosen.fit.scale * found.factor)
        and (if chosen.is_allowed(max_scale) { 1.0 / max_scale <= found.scales[k] })
        and found.scales[k] <= max_scale
    }
  }

  // The factor is just what the lowest period needs, and is only refused if it takes too much.
  claim if selected.is_empty() {
    result is none
  } else {
    any i, goal in goals {
      spec needed = max(1.0, fraction / means.own_ratio(selected, goals, i))
      means.is_lowest(selected, goals, i)
        and if result is some(found) {
          found.lowest_at == goal.period and identical(found.factor, needed)
        } else {
          any chosen in selected { not (chosen.fit.scale * needed <= max_scale) }
        }
    }
  }

  if selected.is_empty() { return none }

  ratios = mean_ratios(selected, goals)
  lowest = ratios.find_min_by(ratio => ratio) else panic("a target has a period")
  factor = max(1.0, fraction / ratios[lowest])
  scales = selected.map(chosen => chosen.fit.scale * factor)
  if not scales.all(scale => scale <= max_scale) { return none }

  prove if means.is_ordinary(selected, goals, max_scale) and fraction >= 1e-12 {
    every i in 0..goals.size {
      means.ratio(selected, scales, goals, i) >= fraction * (1.0 - 1e-6)
    }
  } by {
    means.floor_is_met(selected, scales, goals, max_scale, fraction, factor, lowest)
  }

  Lift { factor, lowest_at: goals[lowest].period, scales }
}
