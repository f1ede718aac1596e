// Reads lines of numbers of any width, with a number in each SIMD lane.
import masks
import ./decimals { Words }
import ./vectors { Vector, width }

// How many bytes have to be before and after the lines in a text, as they're read in whole vectors.
pub const lead = 16
pub const trail = 64

// The most bytes that are read at once.
const piece = 4096

// What a line may hold: any count of numbers, or one or two columns.
pub type Shape = any_count | one_column | two_columns

// Word `i` goes from `edges[2 * i]` up to `edges[2 * i + 1]`.
data Split {
  edges: [u16; piece + 2 * trail] = [0; piece + 2 * trail],
  words: Size = 0,
  lines: Size = 0,
  commas: Size = 0,
}

inline fn Split.find(edit self, text: [u8], size: Size) {
  require size <= piece, size + trail <= text.size

  var count: Size = 0, was_inside: u64 = 0, lines = 0, commas = 0
  for at in 0..size by 64 {
    block = text[at..at + 64]
    valid = if size - at >= 64 { u64.max_value() } else { (u64(1) << (size - at)) - 1 }
    breaks = masks.bitmask_x64(k => block[k] == '\n') & valid
    marks = masks.bitmask_x64(k => block[k] == ',') & valid
    blanks = masks.bitmask_x64(k => (block[k] == ' ') | (block[k] == '\t') | (block[k] == '\r'))
    inside = valid & ~(breaks | marks | blanks)
    lines += breaks.count_ones()
    commas += marks.count_ones()

    var changes = inside ^ ((inside <<% 1) | was_inside)
    was_inside = inside >> 63
    edit found = @edges[count..count + 64]
    count += changes.count_ones()

    // Writing some that aren't there is quicker than a loop whose end can't be predicted.
    for group in 0..64 by 16 {
      for k in 0..16 {
        found[group + k] = u16.wrap(at + masks.first_set_bit(changes))
        changes = masks.clear_first_set_bit(changes)
      }

      if changes == 0 { break }
    }
  }

  (@words, @lines, @commas) = (count / 2, lines, commas)
}

// Returns whether each line has just its columns. Each line break and comma is accounted for at the
// end of a word, so there are none elsewhere.
inline fn Split.has_columns(self, text: [u8], columns: Size) -> Bool {
  if @words != columns * @lines { return false }

  var commas = 0
  for line in 0..@lines {
    if columns == 2 {
      between = text[@edges[4 * line + 1]]
      if between is '\n' | '\r' { return false }
      commas += Int(between == ',')
    }

    var at = Int(@edges[2 * columns * (line + 1) - 1])
    while text[at] != '\n' {
      if text[at] is not ' ' | '\t' | '\r' { return false }
      at += 1
    }
  }

  commas == @commas
}

inline fn each_byte(byte: u8) -> u64 { u64(byte) * 0x0101_0101_0101_0101 }

// Returns the last `count` of eight characters as digits, with zeros before them.
inline fn last_digits(characters: u64, count: u64) -> u64 {
  digits = characters ^ each_byte('0')
  if count >= 8 { digits } else { digits & ~(u64.max_value() >> Int((count *% 8) & 63)) }
}

// Returns a 1 in each byte that's over 9.
inline fn non_digits(digits: u64) -> u64 {
  ((((digits & each_byte(0x7f)) +% each_byte(0x76)) | digits) >> 7) & each_byte(1)
}

inline fn from_digits(digits: Words) -> Words {
  var bytes = [u8(0); 8 * width]
  for k in 0..bytes.size { bytes[k] = u8.wrap(digits[k / 8] >> (8 * (k % 8))) }
  decimals.from_digits(bytes)
}

// Returns the words' values, or NaN for any that isn't a plain decimal of up to 16 bytes, with an
// exponent of two digits or none, that's easy to round.
inline fn convert(early: [u64], late: [u64], sizes: [u64]) -> Vector {
  require early.size == width, late.size == width, sizes.size == width

  var high = [u64(0); width]
  var low = [u64(0); width]
  var places = [u64(0); width]
  var wrong = [u64(0); width]
  for k in 0..width {
    whole_size = sizes[k] >> 1
    tail = late[k] >> 32
    is_small = (tail & 0xffdf) == 0x2d45
    has_exponent = (is_small | ((tail & 0xffdf) == 0x2b45)) & (whole_size > 4)
    power = if has_exponent { (tail >> 16) ^ 0x3030 } else { 0 }
    exponent = (power & 15) * 10 + ((power >> 8) & 15)

    size = if has_exponent { whole_size -% 4 } else { whole_size }
    first =
      last_digits(if has_exponent { early[k] <<% 32 } else { early[k] }, size.saturating_sub(8))
    second =
      last_digits(if has_exponent { (late[k] <<% 32) | (early[k] >> 32) } else { late[k] }, size)

    // The only byte that may not be a digit is a point. Those before it move up to take its place.
    (first_point, second_point) = (non_digits(first), non_digits(second))
    first_digits = first ^ ((first_point <<% 5) -% (first_point <<% 1))
    second_digits = second ^ ((second_point <<% 5) -% (second_point <<% 1))
    points = u64(first_point.count_ones() + second_point.count_ones())
    not_points = (first_digits & ((first_point <<% 8) -% first_point))
      | (second_digits & ((second_point <<% 8) -% second_point))
    first_moved = if points == 0 { 0 } else { first_point -% 1 }
    second_moved = second_point.saturating_sub(1)
    high[k] = (first_digits & ~first_moved) | ((first_digits & first_moved) <<% 8)
    low[k] = (second_digits & ~second_moved)
      | ((second_digits & second_moved) <<% 8)
      | ((first_digits & first_moved) >> 56)

    moved = u64(first_moved.count_ones() + second_moved.count_ones()) >> 3
    fraction = if points == 0 { 0 } else { 15 -% moved }
    places[k] = if is_small { fraction +% exponent } else { fraction -% exponent }
    wrong[k] = not_points
      | (points >> 1)
      | ((power | (power +% 0x0606)) & 0xf0f0)
      | whole_size.saturating_sub(16)
      | (points +% 1).saturating_sub(size)
      | places[k].saturating_sub(decimals.most_places)
  }

  (highs, lows) = (from_digits(high), from_digits(low))
  var values = [0.0; width]
  for k in 0..width {
    digits = (highs[k] & 0xffff_ffff) * 100_000_000 +% lows[k]
    value = decimals.nearest(digits, places[k])
    signed = if sizes[k] & 1 != 0 { -value } else { value }
    values[k] = if wrong[k] | (digits >> 53) == 0 { signed } else { F64.nan() }
  }

  values
}

// How many words are gathered before they're converted.
const batch = 64

// `text` has `size` bytes of whole lines after its lead.
simd fn read_piece(text: [u8], size: Size, shape: Shape, edit numbers: List<F64>) -> Bool {
  require size <= piece, lead + size + trail <= text.size

  lines = text[lead..]
  var split = Split {}
  split.find(lines, size)
  has_shape = match shape {
    :any_count => split.commas == 0
    :one_column => split.has_columns(lines, 1)
    :two_columns => split.has_columns(lines, 2)
  }

  if not has_shape { return false }

  had = numbers.size
  numbers.grow_by(split.words + width, 0.0)
  var early = [u64(0); batch], late = [u64(0); batch], sizes = [u64(0); batch]
  for first in 0..split.words by batch {
    count = min(batch, split.words - first)
    edges = split.edges[2 * first..2 * first + 2 * batch]
    for k in 0..count {
      (start, end) = (edges[2 * k], edges[2 * k + 1])
      early[k] = text.load_le64(Int(end))
      late[k] = text.load_le64(Int(end) + 8)

      // The low bit is for a minus sign, which the size leaves out.
      sizes[k] = 2 * u64(end -% start) -% u64(lines[start] == '-')
    }

    for at in 0..count by width {
      values = convert(early[at..at + width], late[at..at + width], sizes[at..at + width])
      edit out = numbers[had + first + at..had + first + at + width]
      out.copy_from(values)

      var hard = u64(vectors.mask(k => values[k] != values[k]))
      while hard != 0 {
        k = masks.first_set_bit(hard)
        if at + k >= count { break }

        word = lines[edges[2 * (at + k)]..edges[2 * (at + k) + 1]]
        out[k] = word.to_float() else return false
        hard = masks.clear_first_set_bit(hard)
      }
    }
  }

  numbers.truncate(had + split.words)
  true
}

// Appends what `to_float` gives for each word in the lines from `start` to `end`. Returns false if
// one isn't a number, or a line hasn't the shape, or is blank among columns, or is very long.
pub fn read(text: [u8], start: Size, end: Size, shape: Shape, edit numbers: List<F64>) -> Bool {
  require lead <= start <= end, end + trail <= text.size

  var at = start
  while at < end {
    size = (text[at..min(at + piece, end)].find_last('\n') else return false) + 1
    if not read_piece(text[at - lead..], size, shape, edit numbers) { return false }
    at += size
  }

  true
}
