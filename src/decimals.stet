// Turns vectors of decimal digits into floats, with a number in each SIMD lane.
import ./vectors { width }

// A byte for each digit of eight numbers.
pub type Bytes64 = [u8; 8 * width]

pub type Words = [u64; width]

// Returns the number that each eight bytes spell, where each is a digit's value.
pub inline fn from_digits(digits: Bytes64) -> Words {
  var pairs = [i16(0); 4 * width], fours = [u32(0); 2 * width], eights = [u64(0); width]
  for k in 0..pairs.size {
    // The high byte of this product is ten times the first digit plus the second.
    pairs[k] = i16((digits.load_le16(2 * k) *% 0x0a01) >> 8)
  }

  for k in 0..fours.size {
    fours[k] = u32.wrap(i32(pairs[2 * k]) * 100 + i32(pairs[2 * k + 1]))
  }

  for k in 0..width {
    eights[k] = u64(fours[2 * k]) * 10000 + u64(fours[2 * k + 1])
  }

  eights
}

// Floats hold the powers of ten exactly up to this one.
pub const most_places = 22

const small_powers = [1.0, 1e1, 1e2, 1e3, 1e4, 1e5, 1e6, 1e7]
const large_powers = [1.0, 1e8, 1e16, 1.0, 1.0, 1.0, 1.0, 1.0]

// Returns the float that's nearest to `digits` over 10^`places`, if `digits` is under 2^53 and
// there are up to `most_places`. Both are then exact, so only the division rounds.
pub inline fn nearest(digits: u64, places: u64) -> F64 {
  F64(Int.wrap(digits)) / (small_powers[Int(places & 7)] * large_powers[Int((places >> 3) & 7)])
}
