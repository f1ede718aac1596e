// A response spectrum: what one recording does to buildings of many periods.
import parallel
import ./building { Response }
import ./quantities { Damping, Ductility, Seconds }
import ./recording { Recording }
import ./shaker
import ./strength { Design }

pub data Point { period: Seconds, is_too_short: Bool, elastic: Response }

// Returns periods from `from` to `to`, evenly spaced on a logarithmic scale.
pub fn periods_between(from: Seconds, to: Seconds, count: Int) -> List<Seconds> {
  require from <= to, count >= 2

  // The clamp only undoes rounding at the last period.
  List.filled_by(count, i => (from * (to / from).pow(F64(i) / F64(count - 1))).clamp(from, to))
}

pub fn elastic_points(recording: Recording, periods: [Seconds], damping: Damping) -> List<Point> {
  claim result.size == periods.size
  claim every i, point in result {
    point.period == periods[i] and point.is_too_short == recording.is_too_short(periods[i])
  }

  buildings = periods.map(period => building.elastic(period, damping, recording.step))
  batches = buildings.chunks(shaker.lanes).list()
  responses =
    parallel.map(batches, batch => shaker.survey(recording.ground, batch).responses).join([])
  List.filled_by(periods.size, i => {
    Point {
      period: periods[i],
      is_too_short: recording.is_too_short(periods[i]),
      elastic: responses[i],
    }
  })
}

// Returns the design for each of the elastic points. One whose period is too short has none, since
// a spring's yielding can't be followed in so few steps.
pub fn designs(
  recording: Recording,
  points: [Point],
  damping: Damping,
  ductility: Ductility,
) -> List<Design?> {
  parallel.map(points, point => {
    if point.is_too_short { return none }
    strong = building.elastic(point.period, damping, recording.step)
    some(strength.search(recording.ground, strong, point.elastic, ductility))
  })
}
