// The plain version for a pair, which shakes one building at a time, and tries every angle at every
// sample. It says what the quick code has to give, so keep the two apart.
import ./angles { Angle, Rotated, Sway }
import ./building { Building }
import ./pair { Pair }
import ./plain { Motion, motion_at }

pub spec fn sway_at(pair: Pair, building: Building, i: Int) -> Sway {
  Sway {
    x: motion_at(pair.first.ground, building, i).stretch,
    y: motion_at(pair.second.ground, building, i).stretch,
  }
}

// The largest sway along one angle, and the first sample at which it was that large.
pub data Peak { size: F64 = 0.0, sample: Int = 0 }

// Where `shake` has got to at sample `i`.
pub spec fn peak_at(pair: Pair, building: Building, angle: Angle, i: Int) -> Peak {
  claim identical(result, Peak {})
    or (result.size > 0.0
      and 0 < result.sample <= i
      and identical(result.size, sway_at(pair, building, result.sample).along(angle)))

  claim if i < pair.first.ground.size {
    every j in 1..=i { not (sway_at(pair, building, j).along(angle) > result.size) }
  }

  claim every j in 1..result.sample { sway_at(pair, building, j).along(angle) != result.size }

  if not (0 < i < pair.first.ground.size) { return Peak {} }
  (before, size) = (peak_at(pair, building, angle, i - 1), sway_at(pair, building, i).along(angle))
  if size > before.size { Peak { size, sample: i } } else { before }
}

pub spec fn peak_of(pair: Pair, building: Building, angle: Angle) -> Peak {
  peak_at(pair, building, angle, pair.first.ground.size - 1)
}

// `sway` goes past none of the building's peaks.
pub spec fn is_bounded(sway: Sway, pair: Pair, building: Building) -> Bool {
  every angle in 0..angles.count {
    not (sway.along(angle) > peak_of(pair, building, angle).size)
  }
}

pub proof fn sways_are_bounded(pair: Pair, building: Building, i: Int) {
  claim is_bounded(sway_at(pair, building, i), pair, building)
}

pub spec fn peaks_of(pair: Pair, building: Building) -> [F64] {
  range_list(0, angles.count).map(angle => peak_of(pair, building, angle).size)
}

// `found` sums up the building's peaks at all 180 angles. The components' are those at 0 and 90
// degrees, RotD50 is the mean of the middle two, and RotD100 is the greatest. Its angle is the
// lowest that has it, and its sample is the first at which that angle peaks.
pub spec fn is_rotated(found: Rotated, pair: Pair, building: Building) -> Bool {
  peaks = peaks_of(pair, building)
  sorted = peaks.sorted()
  identical((found.first, found.second), (peaks[0], peaks[90]))
    and identical(found.rotd50, sorted[90] - (sorted[90] - sorted[89]) / 2.0)
    and identical(found.rotd100, sorted[179])
    and peaks.find(found.rotd100) == found.angle
    and found.sample == peak_of(pair, building, found.angle).sample
}

// RotD100 isn't under RotD50 or a component's peak, and no sway goes past it along any angle.
pub proof fn rotd100_is_greatest(found: Rotated, pair: Pair, building: Building) {
  require is_rotated(found, pair, building)
  claim not (found.rotd100 < found.rotd50)
  claim found.rotd100 >= found.first and found.rotd100 >= found.second
  claim every angle in 0..angles.count {
    every i in 1..pair.first.ground.size {
      not (sway_at(pair, building, i).along(angle) > found.rotd100)
    }
  }

  spec peaks = peaks_of(pair, building)
  prove every peak in peaks { peak >= 0.0 }
  prove every peak in peaks { peak <= found.rotd100 }
  prove every angle in 0..angles.count { peak_of(pair, building, angle).size <= found.rotd100 } by {
    prove identical(peaks[angle], peak_of(pair, building, angle).size)
  }
}

// Unless a sway overflows, angles 0 and 90 have just the peaks of the components alone.
pub proof fn axes_are_components(pair: Pair, building: Building, i: Int) {
  require building.is_elastic(), 0 <= i < pair.first.ground.size
  require every j in 1..=i {
    sway_at(pair, building, j).x.is_finite() and sway_at(pair, building, j).y.is_finite()
  }

  claim peak_at(pair, building, 0, i).size
    == motion_at(pair.first.ground, building, i).response.peak
  claim peak_at(pair, building, 90, i).size
    == motion_at(pair.second.ground, building, i).response.peak

  if i > 0 {
    axes_are_components(pair, building, i - 1)
    angles.axes_are_exact(sway_at(pair, building, i))

    // Each component's peak grows by the same rule as an angle's.
    plain.peak_is_first_largest_stretch(pair.first.ground, building, i)
    plain.peak_is_first_largest_stretch(pair.second.ground, building, i)
  }
}

pub proof fn silence_gives_zero(found: Rotated, pair: Pair, building: Building) {
  require is_rotated(found, pair, building), pair.first.is_silent(), pair.second.is_silent()
  claim found.is_zero()

  prove every angle in 0..angles.count { identical(peak_of(pair, building, angle), Peak {}) } by {
    spec sample = peak_of(pair, building, angle).sample

    // Neither component moves the building.
    plain.stays_at_rest(pair.first.ground, building, sample)
    plain.stays_at_rest(pair.second.ground, building, sample)
    angles.rest_is_zero(sway_at(pair, building, sample), angle)
  }
}

pub fn shake(pair: Pair, building: Building) -> Rotated {
  claim is_rotated(result, pair, building)

  (first, second) = (pair.first.ground[..], pair.second.ground[..])
  var x = Motion {}, y = Motion {}, found = List.filled(angles.count, Peak {})
  for i in 1..first.size {
    invariant identical(x, motion_at(first, building, i - 1))
    invariant identical(y, motion_at(second, building, i - 1))
    invariant every a in 0..angles.count { identical(found[a], peak_at(pair, building, a, i - 1)) }

    x = x.step(building, first[i - 1], first[i], i)
    y = y.step(building, second[i - 1], second[i], i)
    for angle in 0..angles.count {
      invariant every a in 0..angles.count {
        identical(found[a], peak_at(pair, building, a, if a < angle { i } else { i - 1 }))
      }

      size = Sway { x: x.stretch, y: y.stretch }.along(angle)
      if size > found[angle].size { found[angle] = Peak { size, sample: i } }
    }
  }

  peaks = found.map(peak => peak.size)
  prove identical(peaks, peaks_of(pair, building))
  sorted = peaks.sorted()
  angle = peaks.find(sorted[179]) else panic("it's one of them")
  Rotated {
    first: peaks[0],
    second: peaks[90],
    rotd50: sorted[90] - (sorted[90] - sorted[89]) / 2.0,
    rotd100: sorted[179],
    angle,
    sample: found[angle].sample,
  }
}
