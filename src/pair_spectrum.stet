// What a pair does to buildings of many periods.
import parallel
import ./angles { Rotated }
import ./building
import ./lemmas
import ./pair { Pair }
import ./pair_shaker
import ./plain_pair
import ./quantities { Damping, Seconds }
import ./vectors { width }

pub data PairPoint { period: Seconds, is_too_short: Bool, peaks: Rotated }

pub spec fn PairPoint.is_for(self, period: Seconds, pair: Pair, damping: Damping) -> Bool {
  opaque

  identical(@period, period)
    and @is_too_short == pair.first.is_too_short(period)
    and plain_pair.is_rotated(@peaks, pair, building.elastic(period, damping, pair.first.step))
    and not (@peaks.rotd100 < @peaks.rotd50)
    and @peaks.rotd100 >= @peaks.first
    and @peaks.rotd100 >= @peaks.second
    and (not (pair.first.is_silent() and pair.second.is_silent()) or @peaks.is_zero())
}

fn shake_batch(pair: Pair, periods: [Seconds], damping: Damping) -> List<PairPoint> {
  claim result.size == periods.size
  claim every i, period in periods { result[i].is_for(period, pair, damping) }

  buildings = periods.map(period => building.elastic(period, damping, pair.first.step))
  found = pair_shaker.shake(pair, buildings)
  List.filled_by(periods.size, i => {
    proof plain_pair.rotd100_is_greatest(found[i], pair, buildings[i])
    proof if pair.first.is_silent() and pair.second.is_silent() {
      plain_pair.silence_gives_zero(found[i], pair, buildings[i])
    }

    PairPoint {
      period: periods[i],
      is_too_short: pair.first.is_too_short(periods[i]),
      peaks: found[i],
    }
  })
}

pub fn points(pair: Pair, periods: [Seconds], damping: Damping) -> List<PairPoint> {
  // Each period has its own flag, and the plain version's peaks for its own building.
  claim result.size == periods.size
  claim every i, period in periods { result[i].is_for(period, pair, damping) }

  batches = periods.chunks(width).list()
  var points = List<PairPoint>()
  for done, found in parallel.map(batches, batch => shake_batch(pair, batch, damping)) {
    invariant points.size == min(done * width, periods.size)
    invariant every i, point in points { point.is_for(periods[i], pair, damping) }

    proof lemmas.chunk_size(periods, width, done)
    points.extend(found)
  }

  points
}
