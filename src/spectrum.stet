// A response spectrum: what one recording does to buildings of many periods.
import parallel
import ./building { Response }
import ./quantities { Damping, Seconds }
import ./recording { Recording }
import ./shaker

pub data Point { period: Seconds, is_too_short: Bool, elastic: Response }

// Returns periods from `from` to `to`, evenly spaced on a logarithmic scale.
pub fn periods_between(from: Seconds, to: Seconds, count: Int) -> List<Seconds> {
  require from <= to, count >= 2

  // The clamp only undoes rounding at the last period.
  List.filled_by(count, i => (from * (to / from).pow(F64(i) / F64(count - 1))).clamp(from, to))
}

pub fn elastic_points(recording: Recording, periods: [Seconds], damping: Damping) -> List<Point> {
  buildings = periods.map(period => building.elastic(period, damping, recording.step))
  batches = buildings.chunks(shaker.lanes).list()
  responses = parallel.map(batches, batch => shaker.shake(recording.ground, batch)).join([])
  List.filled_by(periods.size, i => {
    Point {
      period: periods[i],
      is_too_short: recording.is_too_short(periods[i]),
      elastic: responses[i],
    }
  })
}
