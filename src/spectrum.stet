// A response spectrum: what one recording does to buildings of many periods.
import parallel
import ./building { Response }
import ./quantities { Damping, Ductility, Seconds }
import ./recording { Recording }
import ./shaker
import ./strength { Design }

pub data Point { period: Seconds, is_too_short: Bool, elastic: Response }

// Returns periods from `from` to `to`, evenly spaced on a logarithmic scale.
pub fn periods_between(from: Seconds, to: Seconds, count: Int) -> List<Seconds> {
  require from <= to, count >= 2

  // The clamp only undoes rounding at the last period.
  List.filled_by(count, i => (from * (to / from).pow(F64(i) / F64(count - 1))).clamp(from, to))
}

pub fn elastic_points(recording: Recording, periods: [Seconds], damping: Damping) -> List<Point> {
  claim result.size == periods.size
  claim every i, point in result {
    point.period == periods[i] and point.is_too_short == recording.is_too_short(periods[i])
  }

  buildings = periods.map(period => building.elastic(period, damping, recording.step))
  batches = buildings.chunks(shaker.lanes).list()
  responses =
    parallel.map(batches, batch => shaker.survey(recording.ground, batch).responses).join([])
  List.filled_by(periods.size, i => {
    Point {
      period: periods[i],
      is_too_short: recording.is_too_short(periods[i]),
      elastic: responses[i],
    }
  })
}

// `designs` has an item for each point, if a ductility was chosen.
pub data Spectrum { points: List<Point>, designs: List<Design?>? = none }

// Returns the elastic points and their designs. One whose period is too short has no design, since
// a spring's yielding can't be followed in so few steps.
pub fn with_designs(
  recording: Recording,
  periods: [Seconds],
  damping: Damping,
  ductility: Ductility,
) -> Spectrum {
  // The longest periods take the most time, and usually come last. So the cores start from there.
  batches = periods.filter(period => not recording.is_too_short(period)).reversed()
  found = parallel.map(batches.chunks(shaker.lanes).list(), batch => {
    buildings = batch.map(period => building.elastic(period, damping, recording.step))
    survey = shaker.survey(recording.ground, buildings)
    designs = strength.search_all(recording.ground, buildings, damping, survey, ductility)
    List.filled_by(batch.size, k => (survey.responses[k], designs[k]))
  })

  var long = found.join([])
  var short = elastic_points(
    recording,
    periods.filter(period => recording.is_too_short(period)),
    damping,
  ).reversed()
  var points = List<Point>(), designs = List<Design?>()
  for period in periods {
    if recording.is_too_short(period) {
      points.push(short.pop() else panic("each short period has a point"))
      designs.push(none)
    } else {
      (elastic, design) = long.pop() else panic("each other period has a design")
      points.push(Point { period, is_too_short: false, elastic })
      designs.push(design)
    }
  }

  Spectrum { points, designs }
}
