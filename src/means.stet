// What a selection's mean is, for the claims, and why rounding can't leave a lifted one too low.
import ./quantities { Fraction, MaxScale }
import ./ranking { Candidate }
import ./target { Target }

// Adds up the scaled peaks of the first `count` recordings, at the target's period number `i`.
pub spec fn total(selected: [Candidate], scales: [F64], i: Int, count: Int) -> F64 {
  if not (0 < count <= min(selected.size, scales.size)) { return 0.0 }
  total(selected, scales, i, count - 1)
    + scales[count - 1] * (selected[count - 1].peaks.get(i) else 0.0)
}

// The mean at those scales, as a fraction of the target.
pub spec fn ratio(selected: [Candidate], scales: [F64], goals: Target, i: Int) -> F64 {
  require 0 <= i < goals.size, selected.size <= 1 << 48

  total(selected, scales, i, selected.size) / F64(selected.size) / goals[i].level
}

pub spec fn own_scales(selected: [Candidate]) -> [F64] { selected.map(chosen => chosen.fit.scale) }

pub spec fn own_ratio(selected: [Candidate], goals: Target, i: Int) -> F64 {
  require 0 <= i < goals.size, selected.size <= 1 << 48

  ratio(selected, own_scales(selected), goals, i)
}

// No period has a smaller ratio, and no earlier one ties.
pub spec fn is_lowest(selected: [Candidate], goals: Target, lowest: Int) -> Bool {
  require 0 <= lowest < goals.size, selected.size <= 1 << 48

  least = own_ratio(selected, goals, lowest)
  every i in 0..goals.size {
    other = own_ratio(selected, goals, i)
    if i < lowest { not (other <= least) } else { not (other < least) }
  }
}

// The selection is allowed, and its numbers are far from overflow and underflow.
pub spec fn is_ordinary(selected: [Candidate], goals: Target, max_scale: MaxScale) -> Bool {
  selected.size <= 1_000_000
    and every goal in goals { goal.level >= 1e-12 }
    and every chosen in selected {
      chosen.is_allowed(max_scale)
        and chosen.peaks.size == goals.size
        and every peak in chosen.peaks { 1e-12 <= peak <= 1e9 }
    }
}

// Each scale is its recording's own times `factor`, and the numbers for period `i` are ordinary.
spec fn are_lifted(selected: [Candidate], scales: [F64], factor: F64, i: Int) -> Bool {
  scales.size == selected.size and every k, chosen in selected {
    0 <= i < chosen.peaks.size
      and 1e-12 <= chosen.peaks[i] <= 1e9
      and 9e-10 <= chosen.fit.scale <= 1e9
      and identical(scales[k], chosen.fit.scale * factor)
      and scales[k] <= 1e9
  }
}

// The factor that the lowest period needs is enough for every period, though each scale is rounded.
pub proof fn floor_is_met(
  selected: [Candidate],
  scales: [F64],
  goals: Target,
  max_scale: MaxScale,
  fraction: Fraction,
  factor: F64,
  lowest: Int,
) {
  require is_ordinary(selected, goals, max_scale), fraction >= 1e-12
  require 0 < selected.size == scales.size, every scale in scales { scale <= max_scale }
  require every k, chosen in selected { identical(scales[k], chosen.fit.scale * factor) }
  require 0 <= lowest < goals.size, is_lowest(selected, goals, lowest)
  require identical(factor, max(1.0, fraction / own_ratio(selected, goals, lowest)))

  claim every i in 0..goals.size { ratio(selected, scales, goals, i) >= fraction * (1.0 - 1e-6) }

  prove 1.0 / max_scale >= 9e-10
  prove 9e-10 <= selected[0].fit.scale <= 1e9
  prove selected[0].fit.scale * factor <= 1e9
  prove factor >= 1.0
  prove factor <= 2e18
  prove every i in 0..goals.size { are_lifted(selected, scales, factor, i) }

  ratio_is_lifted(selected, scales, goals, factor, lowest)
  prove every i in 0..goals.size {
    ratio(selected, scales, goals, i) >= fraction * (1.0 - 1e-6)
  } by {
    ratio_is_lifted(selected, scales, goals, factor, i)
    factor_is_enough(
      own_ratio(selected, goals, lowest),
      own_ratio(selected, goals, i),
      ratio(selected, scales, goals, i),
      factor,
      fraction,
    )
  }
}

proof fn factor_is_enough(least: F64, own: F64, lifted: F64, factor: F64, fraction: F64) {
  require 1e-38 <= least <= own <= 1e38, 1e-12 <= fraction <= 2.0
  require 1.0 <= factor <= 2e18, factor >= fraction / least
  require own * factor * (1.0 - 1e-7) <= lifted <= 1e58

  claim lifted >= fraction * (1.0 - 1e-6)
}

proof fn ratio_is_lifted(selected: [Candidate], scales: [F64], goals: Target, factor: F64, i: Int) {
  require 0 < selected.size <= 1_000_000, 1.0 <= factor <= 2e18
  require 0 <= i < goals.size, goals[i].level >= 1e-12, are_lifted(selected, scales, factor, i)

  spec own = own_ratio(selected, goals, i)

  claim 1e-38 <= own <= 1e38
  claim own * factor * (1.0 - 1e-7) <= ratio(selected, scales, goals, i) <= 1e58

  total_is_lifted(selected, scales, factor, i, selected.size)
  division_keeps(
    total(selected, own_scales(selected), i, selected.size),
    total(selected, scales, i, selected.size),
    F64(selected.size),
    goals[i].level,
    factor,
  )
}

proof fn division_keeps(own: F64, lifted: F64, count: F64, level: F64, factor: F64) {
  require 1.0 <= count <= 1e6, 1e-12 <= level <= 1e9, 1.0 <= factor <= 2e18
  require 1e-22 <= own <= count * 2e18,
    own * factor * (1.0 - count * 1e-14) <= lifted <= count * 2e18

  claim 1e-38 <= own / count / level <= 1e38
  claim own / count / level * factor * (1.0 - 1e-7) <= lifted / count / level <= 1e58
}

// Each recording that's added loses at most 1e-14 of the total to rounding.
proof fn total_is_lifted(selected: [Candidate], scales: [F64], factor: F64, i: Int, count: Int) {
  require 0 < count <= selected.size <= 1_000_000, 1.0 <= factor <= 2e18
  require are_lifted(selected, scales, factor, i)

  spec own = total(selected, own_scales(selected), i, count)

  claim 1e-22 <= own <= F64(count) * 2e18
  claim own * factor * (1.0 - F64(count) * 1e-14)
    <= total(selected, scales, i, count)
    <= F64(count) * 2e18

  if count > 1 { total_is_lifted(selected, scales, factor, i, count - 1) }
  last = selected[count - 1]
  addition_keeps(
    total(selected, own_scales(selected), i, count - 1),
    total(selected, scales, i, count - 1),
    last.fit.scale,
    last.peaks[i],
    factor,
    count,
  )
}

proof fn addition_keeps(own: F64, lifted: F64, scale: F64, peak: F64, factor: F64, count: Int) {
  require 0 < count <= 1_000_000, 1.0 <= factor <= 2e18, 9e-10 <= scale <= 1e9, 1e-12 <= peak <= 1e9
  require scale * factor <= 1e9

  spec before = F64(count - 1)

  require own == 0.0 or own >= 1e-22
  require own <= before * 2e18, own * factor * (1.0 - before * 1e-14) <= lifted <= before * 2e18

  claim 1e-22 <= own + scale * peak <= F64(count) * 2e18
  claim lifted + scale * factor * peak <= F64(count) * 2e18
  claim lifted + scale * factor * peak >= (own + scale * peak) * factor * (1.0 - F64(count) * 1e-14)

  keep = 1.0 - before * 1e-14
  next = 1.0 - F64(count) * 1e-14
  prove 0.5 <= keep <= 1.0 and 0.5 <= next <= keep - 8e-15
  prove 0.0 <= own <= 3e24 and 0.0 <= lifted <= 3e24
  prove 0.0 <= scale * factor * peak <= 1.1e18
  prove scale * factor * peak >= scale * peak * factor * (1.0 - 1e-15)
  sum_keeps(own, lifted, scale * peak, scale * factor * peak, factor, keep, next)
}

// `a` and `b` are what a recording adds to each total. `keep` is the part of the lift that rounding
// had left before, and `next` is the part that it leaves after.
proof fn sum_keeps(own: F64, lifted: F64, a: F64, b: F64, factor: F64, keep: F64, next: F64) {
  require own == 0.0 or own >= 1e-22,
    0.0 <= own <= 3e24,
    0.0 <= lifted <= 3e24,
    1e-22 <= a <= 2e18,
    0.0 <= b <= 2e18
  require 1.0 <= factor <= 2e18, 0.5 <= keep <= 1.0, 0.5 <= next <= keep - 8e-15
  require lifted >= own * factor * keep, b >= a * factor * (1.0 - 1e-15)

  claim lifted + b >= (own + a) * factor * next
}
