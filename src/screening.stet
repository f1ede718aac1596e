// Spares most of a library's recordings from being assessed exactly. An estimate is enough if it
// shows that a recording can't be selected, and settles whatever is printed about it.
import ./building
import ./estimate { Group }
import ./intake { Samples }
import ./outline { Outline }
import ./quantities { Damping, MaxScale, Seconds }
import ./ranking { Refusal }
import ./report
import ./target { Fit, Target }
import ./vectors { width }
import ./verdicts { Verdict }

// A target's buildings for one time step, from the shortest period to the longest.
data Town { step: Seconds, groups: List<Group> }

// `sorted` is the target in that order, and `towns` has those for the steps that were met.
pub type Screen {
  sorted: Target,
  damping: Damping,
  pub readonly max_scale: MaxScale,
  towns: List<Town> = [],
}

pub fn Screen.new(goals: Target, damping: Damping, max_scale: MaxScale) -> Screen {
  Screen { sorted: goals.sorted_by(goal => goal.period), damping, max_scale }
}

fn Screen.town(edit self, step: Seconds) -> Size {
  if @towns.find_where(town => town.step == step) is some(at) { return at }

  buildings = @sorted.map(goal => building.elastic(goal.period, @damping, step))
  groups = buildings.chunks(width).map(batch => Group.of(batch, @damping))
  @towns.push(Town { step, groups })
  @towns.size - 1
}

// The exact scale is within a fraction `scale_error` of this one, and the exact misfit is at least
// `least_misfit`.
data RoughFit { fit: Fit, scale_error: F64, least_misfit: F64 } where scale_error >= 0.0

// Beyond this error, a logarithm is too far from a straight line.
const roughest = 1e-3

fn Screen.rough_fit(self, town: Town, shape: Outline) -> RoughFit? {
  claim if result is some(rough) { not (rough.fit.scale <= 0.0) }

  if shape.peak < estimate.faintest { return none }

  var peaks = List<F64>(), errors = List<F64>()
  for group in town.groups {
    for found in group.estimates(shape).first_items(@sorted.size - peaks.size) {
      if not (found.error < roughest * found.peak) { return none }

      peaks.push(found.peak)
      errors.push(1.01 * found.error / found.peak)
    }
  }

  // The fit's own rounding differs too, as its sums are in another order.
  rounding = 1e-12 * F64(peaks.size)
  fit = try target.fit(@sorted, peaks)
  if fit.scale < F64.smallest_normal() { return none }

  RoughFit {
    fit,
    scale_error: 1.01 * errors.sum() / F64(errors.size) + rounding,
    least_misfit: fit.misfit - (errors.sum(e => e * e) / F64(errors.size)).sqrt() - rounding,
  }
}

// Returns a verdict if an estimate is enough for one, and none if the recording has to be assessed
// exactly.
pub fn Screen.judge(edit self, name: Str, take samples: Samples, cutoff: F64) -> Verdict? {
  claim identical(@max_scale, old @max_scale)
  claim if result is some(verdict) {
    verdict is not :exact(_) and verdict.is_within(@max_scale, cutoff)
  }

  town = @town(samples.step)
  rough = try @rough_fit(@towns[town], Outline.of(take samples.values))
  low = rough.fit.scale * (1.0 - rough.scale_error)
  high = rough.fit.scale * (1.0 + rough.scale_error)
  if 1.0 / @max_scale <= low and high <= @max_scale and rough.least_misfit > cutoff {
    Verdict.outranked(rough.least_misfit)
  } else if (high < 1.0 / @max_scale or low > @max_scale)
      and report.number(low) == report.number(high) {
    Verdict.refused(Refusal { name, reason: :scale(rough.fit.scale) })
  } else {
    none
  }
}
