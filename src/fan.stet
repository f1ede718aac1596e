// Keeps buildings' peaks at every angle, without trying every sway at every angle. A sway is left
// out if it's nearer to rest than the least peak is. The others are only tried at the angles where
// a rectangle around them sticks out past the peak.
import ./angles { Angle, Sway, cosines, sines }
import ./rows { Row, larger, smaller, width }

// A building's Sway in each lane.
pub data Sways { x: Row = [0.0; width], y: Row = [0.0; width] }

pub inline fn Sways.lane(self, k: Size) -> Sway {
  require k < width

  Sway { x: @x[k], y: @y[k] }
}

// Returns a `reach` up to which a sway is under `peak` at every angle, however it's rounded. Where
// squares could underflow or overflow, no sway has it.
pub inline fn safe_reach(peak: F64) -> F64 {
  if 1e-20 <= peak <= 1e20 { 0.9999 * peak * peak } else { -1.0 }
}

// Returns the corners of the rectangles around the sways whose `reach` is above `ignored`.
inline fn corners(trail: [Sways], ignored: Row) -> (Sways, Sways) {
  var left = [F64.infinity(); width], right = [-F64.infinity(); width]
  var bottom = [F64.infinity(); width], top = [-F64.infinity(); width]
  for sways in trail {
    for k in 0..width {
      sway = sways.lane(k)
      is_far = sway.reach() > ignored[k]
      left[k] = if is_far { smaller(sway.x, left[k]) } else { left[k] }
      right[k] = if is_far { larger(sway.x, right[k]) } else { right[k] }
      bottom[k] = if is_far { smaller(sway.y, bottom[k]) } else { bottom[k] }
      top[k] = if is_far { larger(sway.y, top[k]) } else { top[k] }
    }
  }

  (Sways { x: left, y: bottom }, Sways { x: right, y: top })
}

// Rounding keeps numbers in order, so nothing in a rectangle goes further than its corners do.
inline fn is_within(low: Sway, high: Sway, angle: Angle, peak: F64) -> Bool {
  (left, right) = (low.x * cosines[angle], high.x * cosines[angle])
  most = larger(left, right) + high.y * sines[angle]
  least = smaller(left, right) + low.y * sines[angle]
  most <= peak and -peak <= least
}

// One building's peak at each angle.
pub type Fan = [F64; angles.count]

// The angles are taken a vector at a time, and the last overlaps the one before.
const row_count = angles.count.ceil_div(width)

inline fn row_start(row: Size) -> Size { min(row * width, angles.count - width) }

// Raises the peaks to take in a lane of `trail`, and returns whether any may have risen.
inline fn raise(edit fan: Fan, trail: [Sways], lane: Size, low: Sway, high: Sway) -> Bool {
  require lane < width

  var has_risen = false
  for row in 0..row_count {
    at = row_start(row)
    var peaks = [0.0; width]
    for k in 0..width { peaks[k] = fan[at + k] }
    if rows.mask(k => is_within(low, high, at + k, peaks[k])) == 255 { continue }

    for sways in trail {
      sway = sways.lane(lane)
      for k in 0..width { peaks[k] = larger(sway.along(at + k), peaks[k]) }
    }

    for k in 0..width { fan[at + k] = peaks[k] }
    has_risen = true
  }

  has_risen
}

inline fn least_peak(fan: Fan) -> F64 {
  var lowest = [F64.infinity(); width], least = F64.infinity()
  for row in 0..row_count {
    for k in 0..width { lowest[k] = smaller(fan[row_start(row) + k], lowest[k]) }
  }

  for peak in lowest { least = smaller(peak, least) }
  least
}

// A Fan for each lane. No sway whose `reach` is at most `ignored` can raise any of its peaks.
pub type Fans {
  pub readonly peaks: [Fan; width] = [[0.0; angles.count]; width],
  pub readonly ignored: Row = [-1.0; width],
}

pub fn Fans.new() -> Fans { Fans {} }

// Raises the peaks to take in `trail`. It's quickest if a lane's sways are close together.
pub simd fn Fans.add(edit self, trail: [Sways]) {
  (low, high) = corners(trail, @ignored)
  for k in 0..width {
    if low.x[k] <= high.x[k] and raise(edit @peaks[k], trail, k, low.lane(k), high.lane(k)) {
      @ignored[k] = safe_reach(least_peak(@peaks[k]))
    }
  }
}
