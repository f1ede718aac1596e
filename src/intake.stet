// Reads an ordinary recording quickly, a piece at a time. It gives up on a file that has anything
// unusual or wrong in it, and leaves that to formats.stet.
import ./columns
import ./fields { Layout }
import ./formats { Defaults }
import ./quantities { Acceleration, Seconds, are_accelerations }
import ./recording { Recording }
import ./vectors
import ./words { Shape, lead, trail }

// A recording whose offset hasn't been removed.
pub data Samples { step: Seconds, values: List<F64>, start: F64? = none }

pub spec fn Samples.are_valid(self) -> Bool { @values.size >= 2 and are_accelerations(@values) }

// What the top of a file says about the rest.
type Form = peer(count: Int, step: Seconds) | one_column | two_columns

// Returns a file's form and where its numbers start. `top` is whole lines, and at least four unless
// that's all there is.
fn read_top(top: [u8]) -> (Form, Size)? {
  lines = top.split_n('\n', 5)
  if formats.is_peer(lines) {
    (count, step) = formats.read_peer_header(lines) catch _ { return none }
    return (:peer(count, step), top.size - (try lines.get(4)).size)
  }

  var at = top.size - (top.strip_prefix("\u{feff}") else top).size
  loop {
    line = top[at..at + (try top[at..].find('\n'))]
    if not line.cut('#').0.trim().is_empty() {
      row = try (columns.read_rows(line) catch _ { return none }).first()
      return (if row.second is none { :one_column } else { :two_columns }, at)
    }

    at += line.size + 1
  }
}

// Reads a PEER file's lines from `start`, and returns where it stopped. Unless they're the last, it
// may leave a few for the next call.
fn read_fields(
  text: [u8],
  start: Size,
  end: Size,
  is_last: Bool,
  edit layout: Layout,
  edit numbers: List<F64>,
) -> Size? {
  var at = start
  loop {
    lines = layout.lines_in(end - at)
    if lines == 0 { break }

    stop = at + lines * layout.line_size()
    if layout.read(text, at, lines, edit numbers) {
      at = stop
    } else {
      line_end = stop + (try text[stop - 1..end].find('\n'))
      if not words.read(text, at, line_end, :any_count, edit numbers) { return none }
      at = line_end
    }
  }

  if at > start and not is_last { return at }
  if words.read(text, at, end, :any_count, edit numbers) { end } else { none }
}

// Reads lines of columns. Blank ones are only allowed before and after the rest.
fn read_columns(text: [u8], start: Size, end: Size, shape: Shape, edit numbers: List<F64>) -> Bool {
  from = end - text[start..end].trim_start().size
  if from == end { return true }

  last = from + text[from..end].trim_end().size
  words.read(text, from, last + text[last..end].find_or_end('\n') + 1, shape, edit numbers)
}

spec fn has_even_times(numbers: [F64], step: Seconds) -> Bool {
  numbers.size <= 1 << 48 and every i in 1..numbers.size / 2 {
    formats.is_on_time(i, numbers[2 * i], numbers[2 * i - 2], numbers[0], step)
  }
}

// Returns the step between the times, which are every other number, unless they're uneven.
simd fn even_step(numbers: [F64]) -> Seconds? {
  require numbers.size >= 4
  claim if result is some(step) { has_even_times(numbers, step) }

  count = numbers.size / 2
  start = numbers[0]
  step = try Seconds.of((numbers[2 * count - 2] - start) / F64(count - 1))
  var uneven = 0
  for i in 1..count {
    invariant if uneven == 0 {
      every j in 1..i {
        formats.is_on_time(j, numbers[2 * j], numbers[2 * j - 2], start, step)
      }
    }

    time = numbers[2 * i]
    uneven += Int((time - numbers[2 * i - 2] - step).abs() > 0.3 * step)
    uneven += Int((time - start - F64(i) * step).abs() > 0.5 * step)
  }

  if uneven == 0 { step } else { none }
}

simd fn are_in_range(values: [F64]) -> Bool {
  claim result == are_accelerations(values)

  values.count(value => Acceleration.of(value) is none) == 0
}

fn finish(form: Form, take numbers: List<F64>, defaults: Defaults) -> Samples? {
  claim if result is some(found) {
    found.are_valid() and match form {
      :peer(count, step) => found.values.size == count and found.step == step
      :one_column => found.step == defaults.step
      :two_columns =>
        has_even_times(numbers, found.step) and identical(found.start, some(numbers[0]))
    }
  }

  var samples = numbers, start: F64? = none
  step = match form {
    :peer(count, step) => if samples.size == count { step } else { return none }
    :one_column => try defaults.step
    :two_columns => {
      if samples.size < 4 { return none }

      step = try even_step(samples)
      start = samples[0]
      for i in 0..samples.size / 2 { samples[i] = samples[2 * i + 1] }
      samples.truncate(samples.size / 2)
      step
    }
  }

  if form is not :peer(_, _) and defaults.units is not :g {
    per_g = defaults.units.per_g
    for edit sample in samples { sample /= per_g }
  }

  if samples.size < 2 or not are_in_range(samples) { return none }
  Samples { step, values: samples, start }
}

// Returns the samples that `formats.read_recording` finds in a file of `size` bytes, or else none.
// `read_at` fills a slice from an offset in it, and returns how many bytes it got. `buffer` is
// scratch space.
pub fn read<E>(
  size: Size,
  defaults: Defaults,
  edit buffer: List<u8>,
  read_at: fn(Size, edit [u8]) -> Int fails E,
  piece: Size = 65536,
) -> Samples? {
  claim if succeeds and result is some(found) { found.are_valid() }

  buffer.grow_to(lead + min(piece, size) + 1 + trail, 0)
  var numbers = List<F64>(), form: Form? = none, layout: Layout? = none, offset: Size = 0
  while offset < size {
    wanted = min(piece, size - offset)
    is_last = offset + wanted == size
    if read_at(offset, edit buffer[lead..lead + wanted]) != wanted { return none }

    // The last number may be cut short.
    if is_last and not buffer[lead + wanted - 1].is_space() { return none }

    buffer[lead + wanted] = '\n'
    var start: Size = lead
    end = lead
      + if is_last { wanted + 1 } else { (try buffer[lead..lead + wanted].find_last('\n')) + 1 }
    if form is none {
      top = buffer[lead..end]
      if not is_last and top.split_n('\n', 5).size < 5 { return none }

      (found, skipped) = try read_top(top)
      form = found
      start += skipped
      if found is :peer(count, _) {
        layout = Layout.of(buffer[start..end])
        numbers.reserve(count.clamp(0, size / 2) + vectors.width)
      } else {
        numbers.reserve(size / 8)
      }
    }

    var stop = end
    is_read = match try form {
      :one_column => read_columns(buffer, start, end, :one_column, edit numbers)
      :two_columns => read_columns(buffer, start, end, :two_columns, edit numbers)
      :peer(_, _) => if edit layout is some(fixed) {
        stop = try read_fields(buffer, start, end, is_last, edit fixed, edit numbers)
        true
      } else {
        words.read(buffer, start, end, :any_count, edit numbers)
      }
    }

    if not is_read { return none }
    offset += stop - lead
  }

  finish(try form, numbers, defaults)
}

// Only tests call this. It runs `read` on a file that's in memory, so that its claim can compare
// that with the plain version.
pub fn read_for_tests(text: [u8], defaults: Defaults, piece: Size) -> Recording? {
  require piece > 0
  tested claim if result is some(quick) { identical(quick, formats.read_recording(text, defaults)) }

  var buffer = List<u8>()
  samples = try read(text.size, defaults, edit buffer, (at, edit into) => {
    into.copy_from(text[at..at + into.size])
    into.size
  }, piece)

  Recording(samples.step, take samples.values, samples.start)
}
