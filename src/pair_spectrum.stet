// What a pair does to buildings of many periods.
import parallel
import ./angles { Rotated }
import ./building
import ./pair { Pair }
import ./plain_pair
import ./quantities { Damping, Seconds }

pub data PairPoint { period: Seconds, is_too_short: Bool, peaks: Rotated }

pub fn points(pair: Pair, periods: [Seconds], damping: Damping) -> List<PairPoint> {
  parallel.map(periods, period => {
    peaks = plain_pair.shake(pair, building.elastic(period, damping, pair.first.step))
    PairPoint { period, is_too_short: pair.first.is_too_short(period), peaks }
  })
}
