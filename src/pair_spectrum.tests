import ./helpers { paired, quake }
import ./plain_pair
import ./quantities { Acceleration }
import ./recording { Recording }

test "each period gets the plain version's peaks, in order, and its flag" {
  pair = paired(quake(3, 70), quake(4, 40))
  periods = List.filled_by(19, i => Seconds(0.02 * F64(1 + i * 7 % 19)))
  expect points(pair, periods, 0.02) == periods.map(period => {
    peaks = plain_pair.shake(pair, building.elastic(period, 0.02, 0.01))
    PairPoint { period, is_too_short: period < 0.1, peaks }
  })
}

test "two silent files give exactly zero" (
  levels: (Acceleration, Acceleration),
  sizes: (u8, u8),
  period: Seconds,
  damping: Damping,
) {
  pair = paired(List.filled(2 + sizes.0 % 40, levels.0), List.filled(2 + sizes.1 % 40, levels.1))
  expect points(pair, [period], damping)[0].peaks
    == Rotated { first: 0.0, second: 0.0, rotd50: 0.0, rotd100: 0.0, angle: 0, sample: 0 }
}

test "every input in range gives finite peaks" {
  (step, period) = (each(1e-9, 0.01, 1e9), each(1e-9, 0.02, 1e9))
  pair = Pair.of(Recording(step, [1e9, -1e9, 1e9, 0.0, -1e9]), Recording(step, [-1e9, 1e9]))
  peaks = points(pair, [period], each(0.0, 1.0 - F64.epsilon()))[0].peaks
  expect 0.0 < peaks.rotd50 <= peaks.rotd100 < 1e11
}
