// Shakes a recording or a pair at a target's periods, and fits its exact curve to the target.
import ./angles { Measure }
import ./pair { Pair }
import ./pair_spectrum
import ./quantities { Damping }
import ./ranking { Candidate, PseudoAcceleration, Reason, Refusal }
import ./recording { Recording }
import ./spectrum
import ./target { Target }
import ./verdicts { Verdict }

// What every entry of a ranking is assessed by. A candidate's peaks are only kept if they're
// wanted, as a large library's take room.
pub data Assessor { goals: Target, damping: Damping, keeps_peaks: Bool = true }

// It has the entry's name, and is either a candidate that counts the periods that are too short for
// `recording`, or a refusal for silence. Whether a scale is allowed is left to the Tally.
spec fn is_assessment(verdict: Verdict, name: Str, recording: Recording, goals: Target) -> Bool {
  match verdict {
    :exact(candidate) => candidate.name == name
      and candidate.short_periods == goals.count(goal => recording.is_too_short(goal.period))
    :refused(refusal) => refusal.name == name and refusal.reason is not :scale(_)
    :outranked(_) => false
  }
}

// `peaks` is the entry's curve, and `recording` has its step. `silence` is why the entry is refused
// if one of the peaks is zero.
fn Assessor.fit_curve(
  self,
  name: Str,
  recording: Recording,
  peaks: [F64],
  silence: Reason,
) -> Verdict {
  fit = target.fit(@goals, peaks) else return :refused(Refusal { name, reason: silence })
  :exact(Candidate {
    name,
    fit,
    short_periods: @goals.count(goal => recording.is_too_short(goal.period)),
    peaks: if @keeps_peaks { peaks.map(peak => PseudoAcceleration(peak)) } else { [] },
  })
}

pub fn Assessor.assess(self, name: Str, recording: Recording) -> Verdict {
  claim is_assessment(result, name, recording, @goals)
  claim if recording.is_silent() { result is :refused(Refusal { reason: :silent, .. }) }

  points = spectrum.elastic_points(recording, @goals.map(goal => goal.period), @damping)
  @fit_curve(name, recording, points.map(point => point.elastic.peak), :silent)
}

// A dead channel leaves a pair with a curve, which mustn't be matched.
pub fn Assessor.assess_pair(self, name: Str, pair: Pair, measure: Measure) -> Verdict {
  claim is_assessment(result, name, pair.first, @goals)
  claim if pair.first.is_silent() or pair.second.is_silent() {
    result is :refused(Refusal { reason: :silent_component, .. })
  }

  claim if pair.first.dwarfs(pair.second, 100.000_001)
      or pair.second.dwarfs(pair.first, 100.000_001) {
    result is :refused(_)
  }

  // No pair is called nearly silent unless it is, and one with a silent file is called that.
  claim if result is :refused(Refusal { reason: :nearly_silent_component, .. }) {
    (pair.first.dwarfs(pair.second, 100.0) or pair.second.dwarfs(pair.first, 100.0))
      and not (pair.first.is_silent() or pair.second.is_silent())
  }

  if pair.has_silent_component() { return :refused(Refusal { name, reason: :silent_component }) }
  if pair.has_nearly_silent_component() {
    return :refused(Refusal { name, reason: :nearly_silent_component })
  }

  points = pair_spectrum.points(pair, @goals.map(goal => goal.period), @damping)
  peaks = points.map(point => point.peaks.peak(measure))
  @fit_curve(name, pair.first, peaks, :silent_component)
}
