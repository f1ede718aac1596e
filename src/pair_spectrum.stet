// What a pair does to buildings of many periods.
import parallel
import ./angles { Rotated }
import ./building
import ./pair { Pair }
import ./pair_shaker
import ./quantities { Damping, Seconds }
import ./rows { width }

pub data PairPoint { period: Seconds, is_too_short: Bool, peaks: Rotated }

fn shake_batch(pair: Pair, periods: [Seconds], damping: Damping) -> List<PairPoint> {
  buildings = periods.map(period => building.elastic(period, damping, pair.first.step))
  found = pair_shaker.shake(pair, buildings)
  List.filled_by(periods.size, i => {
    PairPoint {
      period: periods[i],
      is_too_short: pair.first.is_too_short(periods[i]),
      peaks: found[i],
    }
  })
}

pub fn points(pair: Pair, periods: [Seconds], damping: Damping) -> List<PairPoint> {
  batches = periods.chunks(width).list()
  var points = List<PairPoint>()
  for found in parallel.map(batches, batch => shake_batch(pair, batch, damping)) {
    points.extend(found)
  }

  points
}
