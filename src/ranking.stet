// Chooses the recordings that match a target best.
import ./angles { Measure }
import ./lemmas
import ./pair { Pair }
import ./pair_spectrum
import ./quantities { Damping, MaxScale }
import ./recording { Recording }
import ./spectrum
import ./target { Fit, Target }

// A pseudo-acceleration in g.
pub type Peak = F64 where it >= 0.0

// `short_periods` counts the target's periods that are too short for the recording. `peaks` has
// the curve that was matched, unscaled and in the target's order, or nothing if it wasn't kept.
pub data Candidate {
  name: Text,
  fit: Fit,
  short_periods: Int,
  peaks: List<Peak> = [],
  is_nearly_silent: Bool = false,  // One of a pair's components is, so it has a silent one's fit.
}

// `selected` has the best match first, and `refused` has those that need too much scaling.
pub data Ranking { selected: List<Candidate>, refused: List<Candidate> }

pub fn assess(name: Str, recording: Recording, goals: Target, damping: Damping) -> Candidate {
  claim result.name == name
  claim result.short_periods == goals.count(goal => recording.is_too_short(goal.period))

  points = spectrum.elastic_points(recording, goals.map(goal => goal.period), damping)
  peaks = points.map(point => point.elastic.peak)
  Candidate {
    name,
    fit: target.fit(goals, peaks),
    short_periods: points.count(point => point.is_too_short),
    peaks: peaks.map(peak => Peak(peak)),
  }
}

// A dead channel leaves a pair with a curve, which mustn't be matched.
pub fn assess_pair(
  name: Str,
  pair: Pair,
  measure: Measure,
  goals: Target,
  damping: Damping,
) -> Candidate {
  claim result.name == name
  claim result.short_periods == goals.count(goal => pair.first.is_too_short(goal.period))
  claim if pair.first.is_silent() or pair.second.is_silent() {
    every max_scale: MaxScale { not result.is_allowed(max_scale) }
  }

  claim if pair.first.dwarfs(pair.second, 100.000_001)
      or pair.second.dwarfs(pair.first, 100.000_001) {
    every max_scale: MaxScale { not result.is_allowed(max_scale) }
  }

  // No pair is called nearly silent unless it is, and one with a silent file is called that.
  claim if result.is_nearly_silent {
    (pair.first.dwarfs(pair.second, 100.0) or pair.second.dwarfs(pair.first, 100.0))
      and not (pair.first.is_silent() or pair.second.is_silent())
  }

  short_periods = goals.count(goal => pair.first.is_too_short(goal.period))
  if pair.has_silent_component() { return Candidate { name, fit: target.silent, short_periods } }
  if pair.has_nearly_silent_component() {
    return Candidate { name, fit: target.silent, short_periods, is_nearly_silent: true }
  }

  points = pair_spectrum.points(pair, goals.map(goal => goal.period), damping)
  peaks = points.map(point => point.peaks.peak(measure))
  Candidate {
    name,
    fit: target.fit(goals, peaks),
    short_periods,
    peaks: peaks.map(peak => Peak(peak)),
  }
}

pub fn Candidate.is_allowed(self, max_scale: MaxScale) -> Bool {
  1.0 / max_scale <= @fit.scale <= max_scale
}

// Selects up to `count` candidates. Those that match equally well keep their order.
pub fn rank(candidates: [Candidate], max_scale: MaxScale, count: Size) -> Ranking {
  // None is selected that needs more than the allowed scaling.
  claim every chosen in result.selected {
    candidates.has(chosen) and 1.0 / max_scale <= chosen.fit.scale <= max_scale
  }

  // As many are selected as were asked for, if there are that many.
  claim result.selected.size
    == min(count, candidates.count(c => 1.0 / max_scale <= c.fit.scale <= max_scale))

  // The best come first, and none that's left out is better than one that's selected.
  claim every i in 1..result.selected.size {
    result.selected[i - 1].fit.misfit <= result.selected[i].fit.misfit
  }

  claim every other in candidates {
    if 1.0 / max_scale <= other.fit.scale <= max_scale and not result.selected.has(other) {
      every chosen in result.selected { chosen.fit.misfit <= other.fit.misfit }
    }
  }

  // The selection is full and within a bar, just when that many allowed candidates are.
  claim every bar: F64 {
    (result.selected.size == count and every chosen in result.selected { chosen.fit.misfit <= bar })
      == (candidates.count(c => c.is_allowed(max_scale) and c.fit.misfit <= bar) >= count)
  }

  // Of those that match equally well, the earlier ones come first, and are selected first.
  claim every j, later in result.selected {
    every earlier in result.selected[..j] {
      if earlier.fit.misfit == later.fit.misfit { appears_before(candidates, earlier, later) }
    }
  }

  claim every other in candidates {
    if other.is_allowed(max_scale) and not result.selected.has(other) {
      every chosen in result.selected {
        if chosen.fit.misfit == other.fit.misfit { appears_before(candidates, chosen, other) }
      }
    }
  }

  // Just those that need more than the allowed scaling are refused, in their order.
  claim identical(
    result.refused,
    candidates.filter(c => not (1.0 / max_scale <= c.fit.scale <= max_scale)),
  )

  // An allowed candidate has no NaN, so `has` can find it.
  prove every c in candidates {
    if c.is_allowed(max_scale) { c == c }
  }

  var selected = candidates.filter(candidate => candidate.is_allowed(max_scale))
  selected.sort_by(candidate => candidate.fit.misfit)
  prove every bar: F64 {
    selected.count(c => c.fit.misfit <= bar)
      == candidates.count(c => c.is_allowed(max_scale) and c.fit.misfit <= bar)
  }

  prove every bar: F64 {
    (selected.count(c => c.fit.misfit <= bar) >= count)
      == (selected.size >= count and every i in 0..count { selected[i].fit.misfit <= bar })
  } by {
    lemmas.passing_come_first(selected, count, c => c.fit.misfit <= bar)
  }

  spec sorted = selected
  prove every j, later in sorted {
    every earlier in sorted[..j] {
      if earlier.fit.misfit == later.fit.misfit { appears_before(candidates, earlier, later) }
    }
  }

  selected.truncate(count)
  prove every other in candidates {
    if other.is_allowed(max_scale) and not selected.has(other) {
      any j in selected.size..sorted.size { identical(sorted[j], other) }
    }
  }

  Ranking { selected, refused: candidates.filter(candidate => not candidate.is_allowed(max_scale)) }
}
