// The directions in which a pair's sway is measured, and what's printed of their peaks.
import math { pi }

// There's one at each whole degree, from the first component toward the second.
pub const count = 180

pub type Angle = Int where 0 <= it < count

// Angles that mirror each other share one number here. So 0 and 90 are exact, and swapping the
// components or reversing one only puts the same peaks at other angles.
fn sine(degrees: Int) -> F64 {
  (F64(min(degrees.abs(), 180 - degrees.abs())) * pi / 180.0).sin() * F64(degrees.sign())
}

pub const sines = List.filled_by(count, angle => sine(angle))
pub const cosines = List.filled_by(count, angle => sine(90 - angle))

// A building's sway under the first component and under the second, at one sample.
pub data Sway { x: F64 = 0.0, y: F64 = 0.0 }

// With `mul_add`, the two components would be rounded differently.
pub inline fn Sway.along(self, angle: Angle) -> F64 {
  (@x * cosines[angle] + @y * sines[angle]).abs()
}

// The square of its distance from rest.
pub inline fn Sway.reach(self) -> F64 { @x * @x + @y * @y }

pub proof fn is_a_direction(angle: Angle) {
  spec c = cosines[angle]
  spec s = sines[angle]
  claim -1.0 <= c <= 1.0 and 0.0 <= s <= 1.0
  claim c * c + s * s <= 1.00000000001
}

pub proof fn axes_are_exact(sway: Sway) {
  require sway.x.is_finite(), sway.y.is_finite()
  claim sway.along(0) == sway.x.abs() and sway.along(90) == sway.y.abs()
}

pub proof fn rest_is_zero(sway: Sway, angle: Angle) {
  require sway.x == 0.0, sway.y == 0.0
  claim sway.along(angle) == 0.0

  is_a_direction(angle)
}

// What a pair did to a building that never yields. Lengths are scaled as a Response's are.
pub data Rotated {
  first: F64,    // The peak at angle 0.
  second: F64,   // The peak at angle 90.
  rotd50: F64,   // The mean of the middle two of all the angles' peaks.
  rotd100: F64,  // The greatest of them.
  angle: Angle,  // The lowest angle that has it.
  sample: Int,   // The first sample at which that angle peaks.
}

pub spec fn Rotated.is_zero(self) -> Bool {
  @first == 0.0
    and @second == 0.0
    and @rotd50 == 0.0
    and @rotd100 == 0.0
    and @angle == 0
    and @sample == 0
}

// Which of a pair's curves is matched to a target.
pub type Measure = rotd50 | rotd100

pub fn Rotated.peak(self, measure: Measure) -> F64 {
  match measure {
    :rotd50 => @rotd50
    :rotd100 => @rotd100
  }
}

test "each angle has its sine and cosine, and 0 and 90 are exactly the components" {
  for angle in 0..count {
    expect (sines[angle] - F64(angle).to_radians().sin()).abs() < 1e-15
    expect (cosines[angle] - F64(angle).to_radians().cos()).abs() < 1e-15
  }

  expect Sway { x: -1e-30, y: 1e30 }.along(0) == 1e-30
  expect Sway { x: 1e30, y: -1e-30 }.along(90) == 1e-30
}
