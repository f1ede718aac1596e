// Reads lines of numbers in fixed columns, such as the 5E15.7 of a PEER file.
import ./decimals { Bytes64, Words }
import ./vectors { Vector, width }

// Each field is copied to the end of a slot of this many bytes.
const slot = 16

// The most fields that are read at once.
const batch = 320

// A line has `count` fields of `size` bytes, and then white space that's the same on every line. A
// field has spaces, perhaps a minus sign, perhaps a digit, a point, `places` digits, and an
// exponent such as E-02.
//
// A byte of a slot has to be from `low` to `low + span`. `order` moves a slot's digits to its first
// half, and the rest of what varies to its second. `slots` is scratch space.
pub type Layout {
  size: Int where 9 <= it <= slot,
  count: Int where 1 <= it <= batch / width,
  places: Int where 1 <= it <= 7,
  ending_size: Int where 1 <= it <= 8,
  ending: u64,
  slots: [u8; batch * slot] = [0; batch * slot],
  low: Bytes64,
  span: Bytes64,
  order: Bytes64,
}

// Takes the layout from the first line of `text`, if that has one.
pub fn Layout.of(text: [u8]) -> Layout? {
  line = text[..(try text.find('\n')) + 1]
  (count, filled) = (line.words().count(), line.trim_end().size)
  if not (1 <= count <= batch / width and filled % count == 0) { return none }

  (size, ending) = (filled / count, line[filled..])
  places = size - 5 - (try line[..size].find('.'))
  if not (1 <= places <= 7 and places + 8 <= size <= slot and ending.size <= 8) { return none }

  letter = line[size - 4]
  if letter is not 'E' | 'e' { return none }

  point = slot - 5 - places
  var low = [u8(0); 64], span = [u8(0); 64], order = [u8(0); 64]
  for at in 0..slot {
    (first, last) = if at < slot - size {
      (u8(0), u8(255))
    } else if at < point - 2 {
      (u8(' '), u8(' '))
    } else if at < point {
      (u8(' '), u8(if at == point - 1 { '9' } else { '-' }))
    } else if at == point {
      (u8('.'), u8('.'))
    } else if at == slot - 4 {
      (letter, letter)
    } else if at == slot - 3 {
      (u8('+'), u8('-'))
    } else {
      (u8('0'), u8('9'))
    }

    // The point stands for a leading zero.
    source = match at {
      0..=7 => if at > 7 - places { at + 4 } else if at == 7 - places { point - 1 } else { point }
      8 => point - 2
      9 => point - 1
      else => at
    }

    for start in 0..64 by slot {
      (low[start + at], span[start + at]) = (first, last - first)
      order[start + at] = u8(start + source)
    }
  }

  Layout {
    size,
    count,
    places,
    ending_size: ending.size,
    ending: ending.load_le64_padded(),
    low,
    span,
    order,
  }
}

pub fn Layout.line_size(self) -> Size { @size * @count + @ending_size }

// Returns how many lines to read next, of those that fit in `bytes`. That may be none of the last
// few.
pub fn Layout.lines_in(self, bytes: Size) -> Size {
  min(batch / @count, bytes / @line_size()) / width * width
}

// Returns false if a line's ending isn't the layout's.
inline fn Layout.gather(edit self, text: [u8], size: Size, count: Size, lines: Size) -> Bool {
  line_size = size * count + @ending_size
  var endings: u64 = 0
  for line in 0..lines {
    from = text[line * line_size..line * line_size + slot + line_size]
    edit to = @slots[line * count * slot..line * count * slot + count * slot]
    for k in 0..count {
      to[slot * k..slot * k + slot].copy_from(from[size * k + size..size * k + size + slot])
    }

    endings |= (from.load_le64(from.size - 8) >> (64 - 8 * @ending_size)) ^ @ending
  }

  endings == 0
}

// What a byte from a space to a 9 says, as a field's sign, its leading digit or its exponent's
// sign.
const minus = 1
const not_space = 2
const bad_before_point = 4
const bad_in_exponent = 8
const not_digit = 16

fn make_kinds() -> Bytes64 {
  var found = [u8(bad_before_point | bad_in_exponent); 64]
  found[' '] = not_digit
  found['-'] = minus | not_space | not_digit
  found['+'] = bad_before_point
  for digit in 0..10 { found['0' + digit] = 0 }
  found
}

const kinds = make_kinds()

// Converts eight slots. It sets a byte of `outside` or a word of `wrong` for any that it can't.
inline fn convert(raw: [u8], layout: Layout, edit outside: Bytes64, edit wrong: Words) -> Vector {
  require raw.size == width * slot

  var first = [u8(0); 64], second = [u8(0); 64], sorted = [u8(0); 128]
  for k in 0..64 {
    (first[k], second[k]) = (raw[k], raw[64 + k])
    above = max(first[k] -% layout.low[k], second[k] -% layout.low[k])
    outside[k] |= above.saturating_sub(layout.span[k])
  }

  for k in 0..64 { sorted[k] = first[Int(layout.order[k] & 63)] }
  for k in 0..64 { sorted[64 + k] = second[Int(layout.order[k] & 63)] }

  // A space, a point or a minus sign among the digits counts as a zero.
  var digits = [u8(0); 64], rest = [u8(0); 64], rest_kinds = [u8(0); 64]
  for k in 0..64 { digits[k] = sorted[k / 8 * slot + k % 8].saturating_sub('0') }
  for k in 0..64 { rest[k] = sorted[k / 8 * slot + k % 8 + 8] }
  for k in 0..64 { rest_kinds[k] = kinds[Int(rest[k] & 63)] }
  mantissas = decimals.from_digits(digits)

  var values = [0.0; width]
  for k in 0..width {
    // Byte 0 is the sign, 1 the leading digit, 5 the exponent's sign, and 6 and 7 its digits.
    (bytes, kind) = (rest.load_le64(8 * k), rest_kinds.load_le64(8 * k))
    exponent = ((bytes >> 48) & 15) * 10 + ((bytes >> 56) & 15)
    is_small = kind & (minus << 40) != 0
    places = if is_small { u64(layout.places) +% exponent } else { u64(layout.places) -% exponent }
    stray_byte = kind & ((bad_before_point * 0x101) | (bad_in_exponent << 40))
    stray_sign = kind & (kind >> 11) & not_space
    wrong[k] |= stray_byte | stray_sign | places.saturating_sub(decimals.most_places)

    value = decimals.nearest(mantissas[k], places)
    values[k] = if kind & (minus * 0x101) != 0 { -value } else { value }
  }

  values
}

// Appends the numbers in some lines from `start`, which are those that `to_float` gives, and are
// all under 1e9. Returns false, with none appended, if a line doesn't have the layout or a number
// is too large or too small for this. `lines` comes from `lines_in`.
pub simd fn Layout.read(
  edit self,
  text: [u8],
  start: Size,
  lines: Size,
  edit numbers: List<F64>,
) -> Bool {
  require start >= slot, lines <= batch

  // The copies are unrolled for the usual layout.
  has_endings = if @size == 15 and @count == 5 {
    @gather(text[start - slot..], 15, 5, lines)
  } else {
    @gather(text[start - slot..], @size, @count, lines)
  }

  had = numbers.size
  var outside = [u8(0); 64], wrong = [u64(0); width]
  for vector in 0..min(lines * @count, batch) / width {
    raw = @slots[vector * width * slot..vector * width * slot + width * slot]
    numbers.extend(convert(raw, self, edit outside, edit wrong))
  }

  var any_wrong: u64 = 0
  for k in 0..width { any_wrong |= wrong[k] | outside.load_le64(8 * k) }
  if any_wrong != 0 or not has_endings { numbers.truncate(had) }
  numbers.size > had
}
