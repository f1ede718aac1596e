import ./helpers { is_within }

const two_goals = read_target("# period, psa\n2, 0.25\n0.5, 1\n")

expect two_goals == [Goal { period: 2.0, level: 0.25 }, Goal { period: 0.5, level: 1.0 }]
expect read_target("# nothing") fails BadFile { problem: :empty_target, .. }

test "a line that isn't a period and a level is refused" {
  expect read_target(each("1", "0 1", "-1 1", "1 0", "1 -1", "1 1e10")) fails BadFile {
    problem: :bad_target,
    line: 1,
  }
}

test "a spectrum of the target's shape fits perfectly" {
  found = fit(two_goals, [0.1, 0.4]) else panic("no peak is zero")
  expect is_within(found.scale, 2.5, 1e-14) and found.misfit < 1e-14
}

test "the scale splits the difference between periods" {
  // They would need scales of 2 and 8, so 4 leaves each off by a factor of 2.
  found = fit(two_goals, [0.125, 0.125]) else panic("no peak is zero")
  expect is_within(found.scale, 4.0, 1e-14) and is_within(found.misfit, 2.0.ln(), 1e-14)
}

expect fit(two_goals, [0.0, 0.0]) is none
expect fit(two_goals, [1e-320, 1e-320])?.scale == F64.infinity()
