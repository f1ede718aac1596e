// Ranks a library in which only some recordings were assessed exactly.
import ./quantities { MaxScale }
import ./ranking { Candidate, Ranking, Refusal }

// What's known of a recording or a pair. A refused one is silent, or has an estimated scale that's
// printed just as the exact one is. An outranked one's scale is allowed, and its misfit is at least
// `least_misfit`.
pub type Verdict = exact(Candidate) | refused(Refusal) | outranked(least_misfit: F64)

fn Verdict.candidate(self) -> Candidate? {
  if self is :exact(candidate) { candidate } else { none }
}

// Returns why it's listed as refused, if it is.
fn Verdict.refusal(self, max_scale: MaxScale) -> Refusal? {
  // Of those that were fitted, just the ones that need more than the allowed scaling are refused.
  claim if self is :exact(Candidate { name, fit, .. }) {
    if 1.0 / max_scale <= fit.scale <= max_scale {
      result is none
    } else {
      identical(result, some(Refusal { name, reason: :scale(fit.scale) }))
    }
  }

  match self {
    :exact(candidate) if not candidate.is_allowed(max_scale) => Refusal {
      name: candidate.name,
      reason: :scale(candidate.fit.scale),
    }
    :refused(refusal) => refusal
    :exact(_) | :outranked(_) => none
  }
}

// An allowed scale is never refused, and a recording is only dropped if it's above the cutoff.
pub spec fn Verdict.is_within(self, max_scale: MaxScale, cutoff: F64) -> Bool {
  match self {
    :exact(_) => true
    :refused(refusal) => refusal.is_warranted(max_scale)
    :outranked(least_misfit) => least_misfit > cutoff
  }
}

// The verdicts so far on a library, of which `count` are to be selected. `candidates` has those
// that were fitted exactly, and a later recording is outranked if its misfit is above `cutoff`.
pub type Tally {
  pub readonly max_scale: MaxScale,
  pub readonly count: Size,
  pub readonly cutoff: F64,
  pub readonly verdicts: ProofOnly<List<Verdict>>,
  candidates: List<Candidate>,
  refused: List<Refusal>,
}
  claim identical(@refused, @verdicts.filter_map(verdict => verdict.refusal(@max_scale)))
  claim @cutoff == F64.infinity() or count_up_to(@candidates, @max_scale, @cutoff) >= @count
  claim every verdict in @verdicts { verdict.is_within(@max_scale, @cutoff) }
  claim every verdict in @verdicts {
    if verdict is :exact(candidate) {
      any kept in @candidates { identical(kept, candidate) }
    }
  }
  claim every candidate in @candidates {
    if candidate.is_allowed(@max_scale) {
      any verdict in @verdicts { identical(verdict, Verdict.exact(candidate)) }
    }
  }

// How many candidates are allowed, and have a misfit of at most `bar`.
spec fn count_up_to(candidates: [Candidate], max_scale: MaxScale, bar: F64) -> Int {
  candidates.count(c => c.is_allowed(max_scale) and c.fit.misfit <= bar)
}

pub fn Tally.new(max_scale: MaxScale, count: Size) -> Tally {
  claim identical(result.max_scale, max_scale)
    and result.count == count
    and result.verdicts.size == 0

  Tally {
    max_scale,
    count,
    cutoff: F64.infinity(),
    verdicts: proof_only([]),
    candidates: [],
    refused: [],
  }
}

pub fn Tally.add(edit self, more: [Verdict]) {
  proved require every verdict in more { verdict.is_within(@max_scale, @cutoff) }
  claim identical(@verdicts, old @verdicts + more)
  claim identical((@max_scale, @count, @cutoff), old (@max_scale, @count, @cutoff))

  @verdicts = proof_only(@verdicts + more)
  @candidates.append(more.filter_map(verdict => verdict.candidate()))
  @refused.append(more.filter_map(verdict => verdict.refusal(@max_scale)))
}

// Brings the cutoff down to the worst misfit of the best `count` so far, if there are that many.
pub fn Tally.lower_cutoff(edit self) {
  claim identical((@max_scale, @count, @verdicts), old (@max_scale, @count, @verdicts))

  best = ranking.select(@candidates, @max_scale, @count)
  if best.size == @count and best.last() is some(worst) and worst.fit.misfit < @cutoff {
    @cutoff = worst.fit.misfit
  }
}

pub fn Tally.rank(self) -> Ranking {
  // Each that's selected was assessed exactly, and needs no more than the allowed scaling.
  claim every chosen in result.selected {
    @verdicts.has(:exact(chosen)) and 1.0 / @max_scale <= chosen.fit.scale <= @max_scale
  }

  // The best come first.
  claim every i in 1..result.selected.size {
    result.selected[i - 1].fit.misfit <= result.selected[i].fit.misfit
  }

  // Every refusal is listed, in its order, and none is for a scale that's allowed.
  claim identical(result.refused, @verdicts.filter_map(verdict => verdict.refusal(@max_scale)))
  claim every refusal in result.refused { refusal.is_warranted(@max_scale) }

  // If an allowed one isn't selected, the selection is full, and has none that's worse.
  claim every verdict in @verdicts {
    match verdict {
      :exact(other) => not other.is_allowed(@max_scale)
        or result.selected.has(other)
        or is_full(result, @count, other.fit.misfit)
      :outranked(least_misfit) => is_full(result, @count, @cutoff) and @cutoff < least_misfit
      :refused(_) => true
    }
  }

  Ranking { selected: ranking.select(@candidates, @max_scale, @count), refused: @refused }
}

pub spec fn is_full(ranked: Ranking, count: Size, bar: F64) -> Bool {
  ranked.selected.size == count and every chosen in ranked.selected { chosen.fit.misfit <= bar }
}
