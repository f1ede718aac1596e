import ./columns { Problem }

test "one column takes its step from the defaults" {
  expect read_recording("1\n2\n6\n", Defaults { step: 0.02 }) == Recording(0.02, [1.0, 2.0, 6.0])
}

test "a column of times gives the step, wherever it starts" {
  expect read_recording("5 1\n5.5 2\n6 6", Defaults { step: 0.02 })
    == Recording(0.5, [1.0, 2.0, 6.0])
}

test "other units are converted to g" {
  (units, text) = each((Units.mps2, "0 9.80665\n1 -9.80665"), (Units.gal, "0 980.665\n1 -980.665"))
  expect read_recording(text, Defaults { units }).ground[0].is_near(1.0, 1e-15)
}

test "times that were rounded to milliseconds are still even" {
  text = List.filled_by(257, i => "{(F64(i) / 256.0).to_fixed(3)} 0").join("\n")
  expect read_recording(text, Defaults {}).step == 1.0 / 256.0
}

test "a lost or repeated line is noticed, wherever it is" {
  var lines = List.filled_by(20, i => "{F64(i) / 100.0} 0")
  at = each(1..19)
  if each(true, false) { _ = lines.remove(at) } else { lines.insert(at, "{F64(at - 1) / 100.0} 0") }
  expect read_recording(lines.join("\n"), Defaults {}) fails BadFile {
    problem: :uneven_times,
    line: at + 1,
  }
}

test "a rate that changes a little partway is noticed" {
  text = List.filled_by(40, i => "{10 * i + max(i - 20, 0)} 0").join("\n")
  expect read_recording(text, Defaults {}) fails BadFile { problem: :uneven_times, .. }
}

test "columns that aren't a recording are refused" {
  (text, problem) = each(
    ("", Problem.too_few_samples),
    ("0 1", Problem.too_few_samples),
    ("1\n2", Problem.no_step),
    ("0 1\n0 2", Problem.bad_step),
    ("1 1\n0 2", Problem.bad_step),
    ("-1e308 1\n1e308 2", Problem.bad_step),
    ("0 1\n1 1e300", Problem.huge_acceleration),
  )

  expect read_recording(text, Defaults {}) fails BadFile { problem, .. }
}
