// Keeps buildings' peaks at every angle, without trying every sway at every angle. A sway is left
// out if it's nearer to rest than the least peak is. The others are only tried at the angles where
// a rectangle around them sticks out past the peak.
import ./angles { Angle, Sway, cosines, sines }
import ./circle { safe_reach }
import ./vectors { Vector, larger, smaller, width }

// A building's Sway in each lane.
pub data Sways { x: Vector = [0.0; width], y: Vector = [0.0; width] }

pub inline fn Sways.lane(self, k: Size) -> Sway {
  require k < width

  Sway { x: @x[k], y: @y[k] }
}

spec fn is_between(sway: Sway, low: Sway, high: Sway) -> Bool {
  low.x <= sway.x <= high.x and low.y <= sway.y <= high.y
}

spec fn encloses(low: Sway, high: Sway, trail: [Sways], lane: Size, ignored: F64) -> Bool {
  lane < width
    and not (low.x.is_nan() or low.y.is_nan() or high.x.is_nan() or high.y.is_nan())
    and every sways in trail {
      if sways.lane(lane).reach() > ignored { is_between(sways.lane(lane), low, high) }
    }
}

// Returns the corners of the rectangles around the sways whose `reach` is above `ignored`.
inline fn corners(trail: [Sways], ignored: Vector) -> (Sways, Sways) {
  claim every k in 0..width {
    encloses(result.0.lane(k), result.1.lane(k), trail, k, ignored[k])
  }

  var left = [F64.infinity(); width], right = [-F64.infinity(); width]
  var bottom = [F64.infinity(); width], top = [-F64.infinity(); width]
  for j, sways in trail {
    invariant every m in 0..width {
      encloses(
        Sway { x: left[m], y: bottom[m] },
        Sway { x: right[m], y: top[m] },
        trail[..j],
        m,
        ignored[m],
      )
    }

    for k in 0..width {
      invariant every m in 0..width {
        encloses(
          Sway { x: left[m], y: bottom[m] },
          Sway { x: right[m], y: top[m] },
          trail[..j + Int(m < k)],
          m,
          ignored[m],
        )
      }

      sway = sways.lane(k)
      is_far = sway.reach() > ignored[k]
      left[k] = if is_far { smaller(sway.x, left[k]) } else { left[k] }
      right[k] = if is_far { larger(sway.x, right[k]) } else { right[k] }
      bottom[k] = if is_far { smaller(sway.y, bottom[k]) } else { bottom[k] }
      top[k] = if is_far { larger(sway.y, top[k]) } else { top[k] }
    }
  }

  (Sways { x: left, y: bottom }, Sways { x: right, y: top })
}

// Rounding keeps numbers in order, so nothing in a rectangle goes further than its corners do.
inline fn is_within(low: Sway, high: Sway, angle: Angle, peak: F64) -> Bool {
  (left, right) = (low.x * cosines[angle], high.x * cosines[angle])
  most = larger(left, right) + high.y * sines[angle]
  least = smaller(left, right) + low.y * sines[angle]
  most <= peak and -peak <= least
}

proof fn corners_go_furthest(sway: Sway, low: Sway, high: Sway, angle: Angle, peak: F64) {
  require is_between(sway, low, high), is_within(low, high, angle, peak)
  claim not (sway.along(angle) > peak)

  angles.is_a_direction(angle)
  spec c = cosines[angle]
  spec s = sines[angle]
  prove not (sway.x * c > larger(low.x * c, high.x * c)) and not (sway.y * s > high.y * s)
  prove not (sway.x * c < smaller(low.x * c, high.x * c)) and not (sway.y * s < low.y * s)
  sums_keep_order(sway.x * c, sway.y * s, larger(low.x * c, high.x * c), high.y * s)
  sums_keep_order(smaller(low.x * c, high.x * c), low.y * s, sway.x * c, sway.y * s)
}

proof fn sums_keep_order(a: F64, b: F64, c: F64, d: F64) {
  require not (a > c), not (b > d)
  claim not (a + b > c + d)

  prove not (a + b > c + b) and not (c + b > c + d)
}

// `after` is the greatest of `before` and of a lane's sways along `angle`.
pub spec fn is_raised(before: F64, after: F64, trail: [Sways], lane: Size, angle: Angle) -> Bool {
  lane < width
    and (every sways in trail { not (sways.lane(lane).along(angle) > after) })
    and (identical(after, before)
      or (after > before
        and any sways in trail { identical(sways.lane(lane).along(angle), after) }))
}

// One building's peak at each angle.
pub type Fan = [F64; angles.count]

// The angles are taken a vector at a time, and the last overlaps the one before.
const vector_count = angles.count.ceil_div(width)

inline fn vector_start(vector: Size) -> Size { min(vector * width, angles.count - width) }

// Raises the peaks to take in a lane of `trail`, and returns whether any may have risen.
inline fn raise(edit fan: Fan, trail: [Sways], lane: Size, low: Sway, high: Sway) -> Bool {
  require lane < width
  proved require every sways in trail {
    is_between(sways.lane(lane), low, high)
      or every a in 0..angles.count { not (sways.lane(lane).along(a) > fan[a]) }
  }

  claim every a in 0..angles.count { is_raised((old fan)[a], fan[a], trail, lane, a) }
  claim result or identical(fan, old fan)

  var has_risen = false
  for vector in 0..vector_count {
    invariant every a in 0..angles.count {
      if a < vector * width {
        is_raised((old fan)[a], fan[a], trail, lane, a)
      } else {
        identical(fan[a], (old fan)[a])
      }
    }

    at = vector_start(vector)
    var peaks = [0.0; width]
    for k in 0..width { peaks[k] = fan[at + k] }
    if vectors.mask(k => is_within(low, high, at + k, peaks[k])) == 255 {
      prove every a in at..at + width {
        every sways in trail { not (sways.lane(lane).along(a) > fan[a]) }
      } by {
        if is_between(sways.lane(lane), low, high) {
          corners_go_furthest(sways.lane(lane), low, high, a, fan[a])
        }
      }

      continue
    }

    for j, sways in trail {
      invariant every k in 0..width { is_raised(fan[at + k], peaks[k], trail[..j], lane, at + k) }

      sway = sways.lane(lane)
      for k in 0..width { peaks[k] = larger(sway.along(at + k), peaks[k]) }
    }

    for k in 0..width { fan[at + k] = peaks[k] }
    has_risen = true
  }

  has_risen
}

inline fn least_peak(fan: Fan) -> F64 {
  proved require every peak in fan { peak >= 0.0 }
  claim every peak in fan { 0.0 <= result <= peak }

  var lowest = [F64.infinity(); width], least = F64.infinity()
  for vector in 0..vector_count {
    invariant every low in lowest { low >= 0.0 }
    invariant every a in 0..min(vector * width, angles.count) {
      any low in lowest { low <= fan[a] }
    }

    for k in 0..width {
      lowest[k] = smaller(fan[vector_start(vector) + k], lowest[k])
    }
  }

  for k, peak in lowest {
    invariant least >= 0.0 and every m in 0..k { least <= lowest[m] }

    least = smaller(peak, least)
  }

  least
}

// A Fan for each lane, and the least of its peaks.
pub type Fans {
  pub readonly peaks: [Fan; width] = [[0.0; angles.count]; width],
  pub readonly least: Vector = [0.0; width],
}
  claim every k in 0..width {
    every peak in @peaks[k] { 0.0 <= @least[k] <= peak }
  }

pub fn Fans.new() -> Fans {
  claim every fan in result.peaks {
    every peak in fan { identical(peak, 0.0) }
  }

  Fans {}
}

// Raises the peaks to take in `trail`. It's quickest if a lane's sways are close together.
pub simd fn Fans.add(edit self, trail: [Sways]) {
  claim every k in 0..width {
    every a in 0..angles.count { is_raised((old @peaks)[k][a], @peaks[k][a], trail, k, a) }
  }

  var ignored = [0.0; width]
  for k in 0..width { ignored[k] = safe_reach(@least[k]) }
  (low, high) = corners(trail, ignored)
  for k in 0..width {
    invariant every m in 0..k {
      every a in 0..angles.count { is_raised((old @peaks)[m][a], @peaks[m][a], trail, m, a) }
    }

    invariant every m in 0..width {
      every peak in @peaks[m] { 0.0 <= @least[m] <= peak }
    }

    invariant every m in k..width {
      identical(@peaks[m], (old @peaks)[m]) and identical(@least[m], (old @least)[m])
    }

    prove every sways in trail {
      every a in 0..angles.count {
        is_between(sways.lane(k), low.lane(k), high.lane(k))
          or not (sways.lane(k).along(a) > @peaks[k][a])
      }
    } by {
      if not (sways.lane(k).reach() > safe_reach(@least[k])) {
        circle.stays_under(sways.lane(k), a, @least[k])
      }
    }

    if low.x[k] <= high.x[k] and raise(edit @peaks[k], trail, k, low.lane(k), high.lane(k)) {
      @least[k] = least_peak(@peaks[k])
    }
  }
}
