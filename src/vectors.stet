// Small helpers for vector code. None is meant for NaN, and so each is an instruction or a few.

// How many floats fill the widest vector.
pub const width = 8

pub type Vector = [F64; width]

pub inline fn larger(a: F64, b: F64) -> F64 {
  if a > b { a } else { b }
}

pub inline fn smaller(a: F64, b: F64) -> F64 {
  if a < b { a } else { b }
}

pub inline fn largest(vector: Vector) -> F64 {
  var four = [0.0; 4], two = [0.0; 2]
  for k in 0..4 { four[k] = larger(vector[k], vector[k + 4]) }
  for k in 0..2 { two[k] = larger(four[k], four[k + 2]) }
  larger(two[0], two[1])
}

pub inline fn total(vector: Vector) -> F64 {
  var four = [0.0; 4], two = [0.0; 2]
  for k in 0..4 { four[k] = vector[k] + vector[k + 4] }
  for k in 0..2 { two[k] = four[k] + four[k + 2] }
  two[0] + two[1]
}

// Returns a vector that's all `vector[at]`. Written this way, it's a single shuffle.
pub inline fn spread(vector: Vector, at: Size) -> Vector {
  require at < width

  var from = [u64(at); width], picked = [0.0; width]
  for k in 0..width { picked[k] = vector[Int(from[k] & 7)] }
  picked
}

// Returns a mask whose bit `k` is set if `test(k)` is true.
pub inline fn mask(test: fn(Int) -> Bool) -> u8 {
  claim if result == 255 {
    every k in 0..width { test(k) }
  }

  var bits: u8 = 0
  for k in 0..width {
    invariant Int(bits) < 1 << k
    invariant if Int(bits) == (1 << k) - 1 {
      every m in 0..k { test(m) }
    }

    bits |= if test(k) { u8(1) << k } else { 0 }
  }

  bits
}

spec fn is_reached(size: F64, values: [F64]) -> Bool {
  size == 0.0 or any value in values { size == value.abs() }
}

// Returns the largest distance from zero in `values`, or 0 if there are none.
pub simd fn peak(values: [F64]) -> F64 {
  claim is_reached(result, values) and every value in values { not (value.abs() > result) }

  var peaks = [0.0; 4 * width], at: Size = 0
  while at + peaks.size <= values.size {
    invariant at % peaks.size == 0 and at <= values.size
    invariant every size in peaks { is_reached(size, values) }
    invariant every i in 0..at { not (values[i].abs() > peaks[i % peaks.size]) }

    for k in 0..peaks.size { peaks[k] = larger(values[at + k].abs(), peaks[k]) }
    at += peaks.size
  }

  var peak = 0.0
  for value in peaks { peak = larger(value, peak) }
  for value in values[at..] { peak = larger(value.abs(), peak) }
  peak
}
