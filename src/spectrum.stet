// A response spectrum: what one recording does to buildings of many periods.
import parallel
import ./building { Response }
import ./quantities { Damping, Ductility, Seconds }
import ./recording { Recording }
import ./shaker
import ./strength { Design }

pub data Point { period: Seconds, is_too_short: Bool, elastic: Response }

// Returns periods from `from` to `to`, evenly spaced on a logarithmic scale.
pub fn periods_between(from: Seconds, to: Seconds, count: Int) -> List<Seconds> {
  require from <= to, count >= 2

  // The clamp only undoes rounding at the last period.
  List.filled_by(count, i => (from * (to / from).pow(F64(i) / F64(count - 1))).clamp(from, to))
}

fn points_of(recording: Recording, periods: [Seconds], responses: [Response]) -> List<Point> {
  claim result.size == periods.size
  claim every i, point in result {
    point.period == periods[i] and point.is_too_short == recording.is_too_short(periods[i])
  }

  List.filled_by(periods.size, i => {
    Point {
      period: periods[i],
      is_too_short: recording.is_too_short(periods[i]),
      elastic: responses[i],
    }
  })
}

fn elastic_responses(recording: Recording, periods: [Seconds], damping: Damping) -> List<Response> {
  buildings = periods.map(period => building.elastic(period, damping, recording.step))
  batches = buildings.chunks(shaker.lanes).list()
  parallel.map(batches, batch => shaker.survey(recording.ground, batch).responses).join([])
}

pub fn elastic_points(recording: Recording, periods: [Seconds], damping: Damping) -> List<Point> {
  claim result.size == periods.size
  claim every i, point in result {
    point.period == periods[i] and point.is_too_short == recording.is_too_short(periods[i])
  }

  points_of(recording, periods, elastic_responses(recording, periods, damping))
}

// A few periods are split into this many batches, though they'd fit in fewer, to share out the
// work.
const least_batches = 8

fn search_batch(
  recording: Recording,
  periods: [Seconds],
  damping: Damping,
  ductility: Ductility,
) -> List<(Response, Design)> {
  proved require every period in periods { not recording.is_too_short(period) }

  buildings = periods.map(period => building.elastic(period, damping, recording.step))
  prove every period in periods { period >= 7.0 * recording.step }
  survey = shaker.survey(recording.ground, buildings)
  designs = strength.search_all(recording.ground, buildings, damping, survey, ductility)
  List.filled_by(periods.size, k => (survey.responses[k], designs[k]))
}

// Returns each period's elastic response and its design.
fn search_periods(
  recording: Recording,
  periods: [Seconds],
  damping: Damping,
  ductility: Ductility,
) -> List<(Response, Design)> {
  proved require every period in periods { not recording.is_too_short(period) }

  size = periods.size.ceil_div(least_batches).clamp(1, shaker.lanes)
  batches = periods.chunks(size).list()
  parallel.map(batches, batch => search_batch(recording, batch, damping, ductility)).join([])
}

// `designs` has an item for each point, if a ductility was chosen.
pub data Spectrum { points: List<Point>, designs: List<Design?>? = none }

// Returns the elastic points and their designs. One whose period is too short has no design, since
// a spring's yielding can't be followed in so few steps.
pub fn with_designs(
  recording: Recording,
  periods: [Seconds],
  damping: Damping,
  ductility: Ductility,
) -> Spectrum {
  claim result.points.size == periods.size
  claim every i, point in result.points {
    point.period == periods[i] and point.is_too_short == recording.is_too_short(periods[i])
  }

  // The longest periods take the most time, and usually come last. So the cores start from there.
  backward = periods.reversed()
  short_periods = backward.filter(period => recording.is_too_short(period))
  long_periods = backward.filter(period => not recording.is_too_short(period))
  var short = elastic_responses(recording, short_periods, damping)
  var long = search_periods(recording, long_periods, damping, ductility)

  var responses = List<Response>(), designs = List<Design?>()
  for period in periods {
    if recording.is_too_short(period) {
      responses.push(short.pop() else panic("each short period has a response"))
      designs.push(none)
    } else {
      (response, design) = long.pop() else panic("each other period has a design")
      responses.push(response)
      designs.push(design)
    }
  }

  Spectrum { points: points_of(recording, periods, responses), designs }
}
