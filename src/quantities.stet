// The numbers that a user gives, with their ranges. The ranges are far wider than any earthquake
// needs. They keep every step of the arithmetic finite.

// Standard gravity in m/s². Accelerations and strengths are kept in multiples of it.
pub const gravity = 9.80665

pub type Seconds = F64 where 1e-9 <= it <= 1e9, "has to be from 1e-9 to 1e9 seconds"

// The seconds between two samples, or a part of that.
pub type Step = F64 where 1e-11 <= it <= 1e9

// A fraction of critical damping.
pub type Damping = F64 where 0.0 <= it < 1.0, "has to be at least 0 and under 1, such as 0.05"

pub type Acceleration = F64 where -1e9 <= it <= 1e9

pub spec fn are_accelerations(values: [F64]) -> Bool {
  every value in values { Acceleration.of(value) is not none }
}

pub table Units | per_g: F64 {
  g             | 1.0
  mps2          | gravity
  gal           | 100.0 * gravity
}

// A building's peak sway, over the sway at which its spring starts to yield.
pub type Ductility = F64 where 1.0 <= it <= 1e9, "has to be from 1 to 1e9"

// The most that a recording may be scaled by, up or down.
pub type MaxScale = F64 where 1.0 <= it <= 1e9, "has to be from 1 to 1e9"

// The part of a target that a selection's mean has to reach.
pub type Fraction = F64 where 0.0 < it <= 2.0, "has to be above 0 and at most 2, such as 0.9"
