import sim
import ./columns { Problem }
import ./intake

test "one column takes its step from the defaults" {
  expect read_recording("1\n2\n6\n", Defaults { step: 0.02 }) == Recording(0.02, [1.0, 2.0, 6.0])
}

test "a column of times gives the step and the start" {
  expect read_recording("5 1\n5.5 2\n6 6\n", Defaults { step: 0.02 })
    == Recording(0.5, [1.0, 2.0, 6.0], start: 5.0)
}

test "other units are converted to g" {
  (units, text) =
    each((Units.mps2, "0 9.80665\n1 -9.80665\n"), (Units.gal, "0 980.665\n1 -980.665\n"))
  expect read_recording(text, Defaults { units }).ground[0].is_near(1.0, 1e-15)
}

test "times that were rounded to milliseconds are still even" {
  text = List.filled_by(257, i => "{(F64(i) / 256.0).to_fixed(3)} 0\n").join("")
  expect read_recording(text, Defaults {}).step == 1.0 / 256.0
}

test "400 samples a second are even, though the last time was rounded up" {
  text = "0 0\n0.003 0\n0.005 0\n0.007 0\n0.010 0\n0.013 0\n"
  expect read_recording(text, Defaults {}).step.is_near(0.0026, 1e-15)
}

const usual_rates = [20, 50, 60, 80, 100, 120, 128, 150, 200, 250, 256, 300, 320, 360, 400]

// Returns the lines of a silent recording, with `places` digits after each time's point.
fn timed_lines(rate: Int, start: F64, count: Size, places: Int) -> List<Text> {
  List.filled_by(count, i => "{(start + F64(i) / F64(rate)).to_fixed(places)} 0\n")
}

test "even times in milliseconds are read, wherever they start and end" (micros: u16, more: u8) {
  (rate, count) = (each(usual_rates), 40 + Int(more))
  text = timed_lines(rate, F64(micros) * 1e-6, count, 3).join("")
  step = read_recording(text, Defaults {}).step
  expect (step - 1.0 / F64(rate)).abs() * F64(count - 1) < 0.00101
  expect intake.read_for_tests(text, Defaults {}, 65536)?.step == step
}

test "rounded times don't hide a lost or repeated line" (micros: u16, more: u8, position: u16) {
  var lines = timed_lines(each(usual_rates), F64(micros) * 1e-6, 40 + Int(more), 3)
  at = 1 + Int(position) % (lines.size - 2)
  if each(true, false) { _ = lines.remove(at) } else { lines.insert(at, lines[at]) }
  text = lines.join("")
  expect read_recording(text, Defaults {}) fails BadFile { problem: :uneven_times, .. }
  expect intake.read_for_tests(text, Defaults {}, 65536) is none
}

test "a lost or repeated line is noticed, wherever it is" {
  var lines = List.filled_by(20, i => "{F64(i) / 100.0} 0")
  at = each(1..19)
  if each(true, false) { _ = lines.remove(at) } else { lines.insert(at, "{F64(at - 1) / 100.0} 0") }
  expect read_recording(lines.join("\n"), Defaults {}) fails BadFile {
    problem: :uneven_times,
    line: at + 1,
  }
}

test "the flags go by the true rate, however the times were rounded" (micros: u16, more: u8) {
  (rate, places) = (sim.one_of(usual_rates), sim.one_of([3, 4, 6, 12]))
  start = sim.one_of([0.0, -30.0, 86400.0, 1.7e9]) + F64(micros) * 1e-6
  text = timed_lines(rate, start, 5000 + Int(more), places).join("")
  shaking = read_recording(text, Defaults {})
  expect not shaking.is_too_short(10.0 / F64(rate))
  expect shaking.is_too_short(9.998 / F64(rate))
}

test "ten samples a cycle aren't flagged when the times count from 1970" {
  text = timed_lines(200, 1700000000.123, 2000, 3).join("")
  expect not read_recording(text, Defaults {}).is_too_short(0.05)
}

test "a rate that changes a little partway is noticed" {
  text = List.filled_by(40, i => "{10 * i + max(i - 20, 0)} 0").join("\n")
  expect read_recording(text, Defaults {}) fails BadFile { problem: :uneven_times, .. }
}

test "columns that aren't a recording are refused" {
  (text, problem) = each(
    ("", Problem.too_few_samples),
    ("0 1", Problem.too_few_samples),
    ("1\n2", Problem.no_step),
    ("0 1\n0 2", Problem.bad_step),
    ("1 1\n0 2", Problem.bad_step),
    ("-1e308 1\n1e308 2", Problem.bad_step),
    ("0 1\n1 1e300", Problem.huge_acceleration),
  )

  expect read_recording(text, Defaults {}) fails BadFile { problem, .. }
}

const peer_top = "PEER NGA STRONG MOTION DATABASE RECORD\r\nNowhere, 1/1/2000, Array #9, 90\r\n"
const peer_units = "ACCELERATION TIME SERIES IN UNITS OF G\r\n"

const peer_file =
  "{peer_top}{peer_units}NPTS=  3, DT=   .0050 SEC\r\n  .1E+00  -.25E-01\r\n  .5E-02\n"

test "a PEER file has its own step and units, in either style of header" {
  header = each(
    "NPTS=  3, DT=   .0050 SEC",
    "NPTS=3,DT=.005SEC,",
    "NPTS=3,DT=.005SEC, 0 POLE",
    "   3    0.00500    NPTS, DT",
  )
  text = "{peer_top}{peer_units}{header}\r\n  .1E+00  -.25E-01\r\n  .5E-02   "
  expect read_recording(text, Defaults { step: 1.0, units: :gal })
    == Recording(0.005, [0.1, -0.025, 0.005])
}

test "a PEER header in a comment is only a comment" {
  expect read_recording("#\n#\n#\n# NPTS= 2, DT= 1\n0 1\n2 3\n", Defaults {}).step == 2.0
}

test "a damaged PEER file is refused" {
  (from, to, expected) = each(
    ("OF G", "OF CM/S", BadFile { problem: :not_in_g, line: 3 }),
    (".0050", "0", BadFile { problem: :bad_header, line: 4 }),
    ("DT=", "", BadFile { problem: :bad_header, line: 4 }),
    ("  3,", "2,", BadFile { problem: :wrong_count }),
    ("  3,", "9000000000000000000,", BadFile { problem: :wrong_count }),
    ("-.25E-01", "*****", BadFile { problem: :not_a_number, line: 5 }),
    (".5E-02", ".5E+20", BadFile { problem: :huge_acceleration, line: 6 }),
  )

  expect read_recording(peer_file.replace(from, to), Defaults {}) fails BadFile {
    problem: expected.problem,
    line: expected.line,
  }
}

// Returns the step of a PEER file with these third and fourth lines, or none if it's refused.
fn peer_step(units: Str, sizes: Str) -> F64? {
  F64(read_recording("{peer_top}{units}\r\n{sizes}\r\n1 2 3\r\n", Defaults {}).step) catch _ {
    none
  }
}

// Whether a PEER file with this third line is read. Both readers have to agree. The quick one gets
// it in one piece, since it leaves a header that's longer than that to the plain one.
fn is_read_with(units: Str) -> Bool {
  text = "{peer_top}{units}\r\nNPTS= 3, DT= 5 SEC\r\n1 2 3\r\n"
  is_read = peer_step(units, "NPTS= 3, DT= 5 SEC") is not none
  expect (intake.read_for_tests(text, Defaults {}, text.size) is not none) == is_read
  is_read
}

test "a PEER file is read just if its unit is g, whatever else the line says" {
  lead = each(
    "ACCELERATION TIME SERIES IN UNITS OF",
    "Acceleration in",
    "  BASIN ARRAY G UNITS OF",
    "ACCELERATION\tIN",
  )
  unit = each("G", "g", "GAL", "CM/SEC", "0.001 G", "G/10", "G / 10", "G SEC", "PERCENT OF G", "")
  notes =
    each("", ".", "   ", ". FILTER POINTS: HP=0.1 Hz", ",  PGA= .316 G, PGV= 39.6", "  PGA IN G")
  expect is_read_with("{lead} {unit}{notes}") == (unit is "G" | "g")
}

test "no note changes whether a PEER file is in g" (picks: List<u8>) {
  (own, is_g) = each(
    ("ACCELERATION IN G", true),
    ("ACCELERATION IN UNITS OF G", true),
    ("UNITS OF G", true),
    ("ACCELERATION IN M/S/S", false),
    ("ACCELERATION IN UNITS OF GAL", false),
    ("ACCELERATION (M/S2)", false),
    ("ACCELERATION IN", false),
    ("ACCELERATION IN UNITS OF", false),
    ("ARRAY G", false),
  )

  phrases = ["IN G", "IN UNITS OF G", "UNITS OF G", "G", "IN UNITS OF CM/S", "PGA", ",", ".", ""]
  notes = picks.map(pick => Text(phrases[pick % phrases.size])).join(" ")
  expect is_read_with("{own}{each(",", ", ", ".", ". ", "  ")}{notes}") == is_g
}

test "only the first unit on a PEER file's line counts" {
  first = each("IN M/S/S", "UNITS OF GAL", "IN UNITS OF GAL", "IN IN/S/S", "(IN M/S2)", "IN G")
  expect not is_read_with("ACCELERATION {first} PGA {each("IN", "UNITS OF", "IN UNITS OF")} G")
}

test "a PEER file is read just if its step is in seconds" {
  (unit, is_seconds) = each(
    ("", true),
    (" SEC", true),
    (" SEC, 0 POLE @ 0.0 HZ", true),
    (" s", true),
    (" (seconds)", true),
    (" MSEC", false),
    (" ms", false),
    (" (MILLISECONDS)", false),
    (" HZ", false),
    (" E-03 SEC", false),
  )

  sizes = each("NPTS= 3, DT= 5", "3 5 NPTS, DT")
  expect peer_step("IN UNITS OF G", "{sizes}{unit}") == if is_seconds { some(5.0) } else { none }
}

test "a PEER file of velocities is refused, though its header mentions g" {
  text = peer_file.replace(peer_units, "VELOCITY IN UNITS OF CM/SEC,  PGA= .316 G, PGV= 39.6\r\n")
  expect read_recording(text, Defaults {}) fails BadFile { problem: :not_in_g, line: 3 }
}

test "a PEER file's step in milliseconds isn't taken for seconds" {
  expect read_recording(peer_file.replace(".0050 SEC", "5 MSEC"), Defaults {}) fails BadFile {
    problem: :bad_header,
    line: 4,
  }
}

test "a PEER file that's cut off anywhere is refused" {
  size = each(0..peer_file.size)
  expect read_recording(peer_file.bytes[..size], Defaults { step: 0.01 }) fails BadFile { .. }
}

test "a changed byte gives a refusal or finite samples" (position: u16, byte: u8, is_peer: Bool) {
  var text = copy (if is_peer { peer_file[..] } else { "# t, a\n0, 1e1\n0.5, -2\n1, 3\n" }).bytes
  text[Int(position) % text.size] = byte
  read = read_recording(text, Defaults {}) catch _ { return }
  expect read.ground.size >= 2 and read.ground.all(a => a.is_finite())
}
