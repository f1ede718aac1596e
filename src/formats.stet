// Reads a recording from the bytes of a file. This is the plain version, which says what a file
// means and what can be wrong with it. Most are read by intake.stet, which has to agree with it.
import ./columns { BadFile, Row }
import ./quantities { Acceleration, Seconds, Units }
import ./recording { Recording }

// What to assume where a file doesn't say.
pub data Defaults { step: Seconds? = none, units: Units = :g }

fn acceleration(value: F64, units: Units, line: Int) -> F64 {
  Acceleration.of(value / units.per_g) else fail BadFile { problem: :huge_acceleration, line }
}

// The time of sample `i` is within 0.3 of a step of where the one before puts it, and within half a
// step of where the even grid does.
pub spec fn is_on_time(i: Size, time: F64, before: F64, start: F64, step: Seconds) -> Bool {
  not ((time - before - step).abs() > 0.3 * step
    or (time - start - F64(i) * step).abs() > 0.5 * step)
}

spec fn has_even_times(rows: [Row], step: Seconds) -> Bool {
  rows.size <= 1 << 48 and every i in 1..rows.size {
    is_on_time(i, rows[i].first, rows[i - 1].first, rows[0].first, step)
  }
}

// Returns the step between the times in the first column. They're often printed with few digits, so
// each may be a little off, but not by the whole step that a lost line adds to a gap.
fn even_step(rows: [Row]) -> Seconds {
  require rows.size >= 2
  claim if succeeds { has_even_times(rows, result) }

  start = rows[0].first
  span = rows[rows.size - 1].first - start
  step = Seconds.of(span / F64(rows.size - 1)) else fail BadFile { problem: :bad_step }

  // A gap is found first, so that the message names its line and not one that it has shifted.
  for i in 1..rows.size {
    invariant every j in 1..i {
      not ((rows[j].first - rows[j - 1].first - step).abs() > 0.3 * step)
    }

    if (rows[i].first - rows[i - 1].first - step).abs() > 0.3 * step {
      fail BadFile { problem: :uneven_times, line: rows[i].line }
    }
  }

  // The grid goes through the first and last times, so their rounding adds to each other one's.
  for i, row in rows {
    if (row.first - start - F64(i) * step).abs() > 0.5 * step {
      fail BadFile { problem: :uneven_times, line: row.line }
    }
  }

  step
}

// Reads a column of accelerations, which may have a column of times before it.
fn read_columns(text: [u8], defaults: Defaults) -> Recording {
  // It has a sample for each row, and any times are evenly spaced. It starts at the first of them.
  claim if succeeds and columns.read_rows(text) returns found {
    result.ground.size == found.size >= 2
      and (found[0].second is none or has_even_times(found, result.step))
      and identical(result.start, found[0].second.map(_ => found[0].first))
  }

  rows = columns.read_rows(text)
  if rows.size < 2 { fail BadFile { problem: :too_few_samples } }

  step = if rows[0].second is none {
    defaults.step else fail BadFile { problem: :no_step }
  } else {
    even_step(rows)
  }

  Recording(
    step,
    rows.map(row => acceleration(row.second else row.first, defaults.units, row.line)),
    if rows[0].second is none { none } else { rows[0].first },
  )
}

const header_separators = ascii_set(" \t\r,=")
const brackets = ascii_set("()[]")

fn is_seconds(unit: Str) -> Bool {
  unit.upper_ascii().trim_chars(ascii_set("().")) is "S" | "SEC" | "SECS" | "SECOND" | "SECONDS"
}

// Reads a PEER file's fourth line, which is "NPTS= 5590, DT= .0050 SEC", or in older files
// "5590 0.0050 NPTS, DT".
fn read_count_and_step(line: [u8]) -> (Int, Seconds)? {
  words = (try line.utf8()).split_in(header_separators).filter(word => not word.is_empty())
  (count, step) = match words {
    ["NPTS", count, "DT", step, ..] | [count, step, "NPTS", "DT", ..] => (count, step)
    else => return none
  }

  if not step.ends_with("SEC") and words.get(4) is some(unit) and not is_seconds(unit) {
    return none
  }

  (try count.to_int(), try Seconds.of(try step.trim_suffix("SEC").to_float()))
}

// Reads a PEER file's third line, such as "ACCELERATION TIME SERIES IN UNITS OF G". Notes begin at
// its first comma, period or wide gap. Only the first unit that's named before them counts.
fn is_in_g(line: [u8]) -> Bool {
  upper = line.utf8_lossy().upper_ascii()
  words = upper.trim().cut(',').0.cut('.').0.cut_text("  ").0.words().list()
  for at, word in words {
    name = word.trim_chars(brackets)
    if name == "IN" or (name == "UNITS" and words.get(at + 1) == "OF") {
      return words[at..] is ["IN", "G"] | ["UNITS", "OF", "G"] | ["IN", "UNITS", "OF", "G"]
    }
  }

  false
}

// `lines` has at least the first four of a file, if it has that many.
pub fn is_peer(lines: [[u8]]) -> Bool {
  lines.get(3) is some(line) and line.cut('#').0.contains("NPTS")
}

// Returns the number of samples and the step that a PEER file declares.
pub fn read_peer_header(lines: [[u8]]) -> (Int, Seconds) {
  require lines.size >= 4

  // The database's velocity and displacement files look just the same, apart from this line.
  if not is_in_g(lines[2]) { fail BadFile { problem: :not_in_g, line: 3 } }

  read_count_and_step(lines[3]) else fail BadFile { problem: :bad_header, line: 4 }
}

// Reads the AT2 format of the PEER ground motion database: four lines of header, and then
// accelerations in g, several to a line.
fn read_peer(lines: [[u8]]) -> Recording {
  require lines.size >= 4

  // It has as many samples as it declares, and the step that it declares.
  claim if succeeds {
    identical(read_peer_header(lines), (result.ground.size, result.step))
  }

  (count, step) = read_peer_header(lines)
  var samples = List<F64>()
  for i in 4..lines.size {
    invariant quantities.are_accelerations(samples)

    for word in lines[i].words() {
      samples.push(acceleration(columns.number(word, i + 1), :g, i + 1))
    }
  }

  if samples.size != count { fail BadFile { problem: :wrong_count } }
  if count < 2 { fail BadFile { problem: :too_few_samples } }

  Recording(step, samples)
}

// Reads a file in either format.
pub fn read_recording(text: [u8], defaults: Defaults) -> Recording {
  lines = text.split('\n').list()
  found = if is_peer(lines) { read_peer(lines) } else { read_columns(text, defaults) }

  // Without its exponent, a last sample such as .1234E-04 would be a violent jolt.
  last_line = lines[lines.size - 1]
  if last_line.last() is some(end) and not end.is_space() and not last_line.has('#') {
    fail BadFile { problem: :cut_short, line: lines.size }
  }

  found
}
