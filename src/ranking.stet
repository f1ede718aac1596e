// Chooses the recordings that match a target best.
import ./lemmas
import ./quantities { MaxScale }
import ./target { Fit }

pub type PseudoAcceleration = F64 where it >= 0.0  // In g.

// `short_periods` counts the target's periods that are too short for the recording. `peaks` has
// the curve that was matched, unscaled and in the target's order, or nothing if it wasn't kept.
pub data Candidate {
  name: Text,
  fit: Fit,
  short_periods: Int,
  peaks: List<PseudoAcceleration> = [],
}

// Why a recording or a pair can't be selected. Each has a line of its own in a ranking.
pub type Reason =
  | silent                   // A recording has a peak of zero, which no scale lifts to a target.
  | silent_component         // One of a pair's files is silent, or the pair has a peak of zero.
  | nearly_silent_component  // One of a pair's files shakes under a hundredth as hard as the other.
  | scale(needed: F64)       // Its best fit needs more than the allowed scaling, up or down.

pub data Refusal { name: Text, reason: Reason }

// A scale is only given as the reason if it's outside the allowed range.
pub spec fn Refusal.is_warranted(self, max_scale: MaxScale) -> Bool {
  :scale(needed) = @reason else return true
  not (1.0 / max_scale <= needed <= max_scale)
}

// `selected` has the best match first, and `refused` is in the order of the command line.
pub data Ranking { selected: List<Candidate>, refused: List<Refusal> }

pub fn Candidate.is_allowed(self, max_scale: MaxScale) -> Bool {
  1.0 / max_scale <= @fit.scale <= max_scale
}

// Returns the best `count` of the allowed candidates. Those that match equally well keep their
// order.
pub fn select(candidates: [Candidate], max_scale: MaxScale, count: Size) -> List<Candidate> {
  // None is selected that needs more than the allowed scaling.
  claim every chosen in result {
    candidates.has(chosen) and 1.0 / max_scale <= chosen.fit.scale <= max_scale
  }

  // As many are selected as were asked for, if there are that many.
  claim result.size
    == min(count, candidates.count(c => 1.0 / max_scale <= c.fit.scale <= max_scale))

  // The best come first, and none that's left out is better than one that's selected.
  claim every i in 1..result.size { result[i - 1].fit.misfit <= result[i].fit.misfit }

  claim every other in candidates {
    if 1.0 / max_scale <= other.fit.scale <= max_scale and not result.has(other) {
      every chosen in result { chosen.fit.misfit <= other.fit.misfit }
    }
  }

  // The selection is full and within a bar, just when that many allowed candidates are.
  claim every bar: F64 {
    (result.size == count and every chosen in result { chosen.fit.misfit <= bar })
      == (candidates.count(c => c.is_allowed(max_scale) and c.fit.misfit <= bar) >= count)
  }

  // Of those that match equally well, the earlier ones come first, and are selected first.
  claim every j, later in result {
    every earlier in result[..j] {
      if earlier.fit.misfit == later.fit.misfit { appears_before(candidates, earlier, later) }
    }
  }

  claim every other in candidates {
    if other.is_allowed(max_scale) and not result.has(other) {
      every chosen in result {
        if chosen.fit.misfit == other.fit.misfit { appears_before(candidates, chosen, other) }
      }
    }
  }

  // An allowed candidate has no NaN, so `has` can find it.
  prove every c in candidates {
    if c.is_allowed(max_scale) { c == c }
  }

  var selected = candidates.filter(candidate => candidate.is_allowed(max_scale))
  selected.sort_by(candidate => candidate.fit.misfit)
  prove every bar: F64 {
    selected.count(c => c.fit.misfit <= bar)
      == candidates.count(c => c.is_allowed(max_scale) and c.fit.misfit <= bar)
  }

  prove every bar: F64 {
    (selected.count(c => c.fit.misfit <= bar) >= count)
      == (selected.size >= count and every i in 0..count { selected[i].fit.misfit <= bar })
  } by {
    lemmas.passing_come_first(selected, count, c => c.fit.misfit <= bar)
  }

  spec sorted = selected
  prove every j, later in sorted {
    every earlier in sorted[..j] {
      if earlier.fit.misfit == later.fit.misfit { appears_before(candidates, earlier, later) }
    }
  }

  selected.truncate(count)
  prove every other in candidates {
    if other.is_allowed(max_scale) and not selected.has(other) {
      any j in selected.size..sorted.size { identical(sorted[j], other) }
    }
  }

  selected
}
