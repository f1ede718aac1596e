import ./quantities { Seconds }

fn recorded(step: F64) -> Recording { Recording(Seconds(step), [1.0, 2.0, 6.0]) }

test "each loses its own offset, and then the shorter goes on with still ground" {
  (short, long) = (Recording(0.01, [1.0, 3.0]), Recording(0.01, [1.0, 2.0, 6.0, 3.0]))
  pair = Pair.of(short, long)
  expect (pair.first.ground, pair.first.offset) == ([-1.0, 1.0, 0.0, 0.0], 2.0)
  expect pair.second == long and pair.own_sizes == (2, 4)
  expect Pair.of(long, short).second == pair.first
}

test "steps may be just 0.1% apart, and the longer serves both" {
  tenths_of_ms = each(1..200)
  (step, longer) = (F64(tenths_of_ms) / 1e4, F64(tenths_of_ms * 1001) / 1e7)
  (a, b) = each((step, longer), (longer, step))
  pair = Pair.of(recorded(a), recorded(b))
  expect pair.first.step == longer and pair.second.step == longer
}

test "steps that are any further apart are refused" {
  (a, b) = each((0.01, 0.01001001), (0.01001001, 0.01), (0.005, 0.01), (1e9, 1e-9))
  expect Pair.of(recorded(a), recorded(b)) fails :steps(_, _)
}

test "starts that are apart are named first, even if the steps are too" {
  (a, b) = (Recording(0.01, [1.0, 3.0], start: 1.0), Recording(0.02, [1.0, 3.0], start: 3.0))
  expect Pair.of(a, b) fails :starts(_)
}
