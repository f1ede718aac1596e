// A sway goes no further along any angle than its distance from rest. That's simple in exact
// arithmetic, and this proves it with rounding.
import ./angles { Angle, Sway, cosines, sines }

// Returns a `reach` up to which a sway is under `peak` at every angle. Where squares could
// underflow or overflow, no sway has it.
pub inline fn safe_reach(peak: F64) -> F64 {
  if 1e-20 <= peak <= 1e20 { 0.9999 * peak * peak } else { -1.0 }
}

pub proof fn stays_under(sway: Sway, angle: Angle, peak: F64) {
  require not (sway.reach() > safe_reach(peak))
  claim not (sway.along(angle) >= peak)

  angles.is_a_direction(angle)
  if not sway.x.is_nan() and not sway.y.is_nan() {
    prove sway.reach() >= 0.0
    in_any_quadrant(sway.x, sway.y, cosines[angle], sines[angle], peak)
  }
}

proof fn in_any_quadrant(x: F64, y: F64, c: F64, s: F64, peak: F64) {
  require -1.0 <= c <= 1.0, 0.0 <= s <= 1.0, c * c + s * s <= 1.00000000001
  require 1e-20 <= peak <= 1e20, x * x + y * y <= 0.9999 * peak * peak
  claim (x * c + y * s).abs() < peak

  prove -2e20 <= x <= 2e20 and -2e20 <= y <= 2e20
  prove x.abs() * x.abs() == x * x and y.abs() * y.abs() == y * y and c.abs() * c.abs() == c * c

  in_first_quadrant(x.abs(), y.abs(), c.abs(), s, peak)
}

// This shrinks the circle to a radius of 1, where no rounding error is large, and then goes back.
proof fn in_first_quadrant(x: F64, y: F64, c: F64, s: F64, peak: F64) {
  require 0.0 <= c <= 1.0, 0.0 <= s <= 1.0, c * c + s * s <= 1.00000000001
  require 1e-20 <= peak <= 1e20, x * x + y * y <= 0.9999 * peak * peak
  require 0.0 <= x <= 2e20, 0.0 <= y <= 2e20
  claim x * c + y * s <= 0.999999 * peak

  spec u = x / peak
  spec v = y / peak
  prove u * u + v * v <= 0.99991
  prove u * c + v * s <= 0.99999
}
