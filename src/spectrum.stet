// A response spectrum: what one recording does to buildings of many periods.
import parallel
import ./building { Response }
import ./lemmas { chunk_size }
import ./plain { motion_at }
import ./quantities { Damping, Ductility, Seconds }
import ./recording { Recording, nearest_sample }
import ./shaker
import ./strength { Design }

pub data Point { period: Seconds, is_too_short: Bool, elastic: Response }

// Returns periods from `from` to `to`, evenly spaced on a logarithmic scale.
pub fn periods_between(from: Seconds, to: Seconds, count: Int) -> List<Seconds> {
  require from <= to, count >= 2

  // The clamp only undoes rounding at the last period.
  List.filled_by(count, i => (from * (to / from).pow(F64(i) / F64(count - 1))).clamp(from, to))
}

pub spec fn Point.is_for(self, period: Seconds, recording: Recording, damping: Damping) -> Bool {
  opaque

  strong = building.elastic(period, damping, recording.step)
  identical(@period, period)
    and @is_too_short == recording.is_too_short(period)
    and identical(@elastic, motion_at(recording.ground, strong, recording.ground.size - 1).response)
    and (not recording.is_silent() or @elastic.is_zero())
}

fn Point.new(period: Seconds, recording: Recording, elastic: Response) -> Point {
  Point { period, is_too_short: recording.is_too_short(period), elastic }
}

fn survey_batch(recording: Recording, periods: [Seconds], damping: Damping) -> List<Point> {
  claim result.size == periods.size
  claim every i, period in periods { result[i].is_for(period, recording, damping) }

  buildings = periods.map(period => building.elastic(period, damping, recording.step))
  survey = shaker.survey(recording.ground, buildings)
  proof plain.all_stay_at_rest(recording.ground)
  List.filled_by(periods.size, i => Point(periods[i], recording, survey.responses[i]))
}

pub fn elastic_points(recording: Recording, periods: [Seconds], damping: Damping) -> List<Point> {
  // Each period has its own flag, and the plain version's response for its own building.
  claim result.size == periods.size
  claim every i, period in periods { result[i].is_for(period, recording, damping) }
  claim if recording.is_silent() {
    every point in result { point.elastic.is_zero() }
  }

  batches = periods.chunks(shaker.lanes).list()
  var points = List<Point>()
  for done, found in parallel.map(batches, batch => survey_batch(recording, batch, damping)) {
    invariant points.size == min(done * shaker.lanes, periods.size)
    invariant every i, point in points { point.is_for(periods[i], recording, damping) }

    proof chunk_size(periods, shaker.lanes, done)
    points.extend(found)
  }

  points
}

data Finding { point: Point, design: Design }

// The design is sound for a building that takes one step from each sample to the next.
spec fn is_sound_on(
  design: Design,
  period: Seconds,
  recording: Recording,
  damping: Damping,
  ductility: Ductility,
) -> Bool {
  opaque

  design.is_sound(recording.ground, building.elastic(period, damping, recording.step), ductility)
    and (not recording.is_silent() or design.response.is_zero())
}

// Turns a design on a subdivided recording into one on the recording itself.
fn at_nearest_sample(fine: Design) -> Design {
  Design {
    ..fine,
    response: Response { ..fine.response, sample: nearest_sample(fine.response.sample) },
  }
}

pub spec fn is_design_for(
  design: Design?,
  period: Seconds,
  recording: Recording,
  damping: Damping,
  ductility: Ductility,
) -> Bool {
  opaque

  found = design else return recording.is_too_short(period)
  not recording.is_too_short(period)
    and (not recording.is_silent() or found.response.is_zero())
    and if recording.needs_substeps(period) {
      any fine: Design {
        is_sound_on(fine, period, recording.subdivided(), damping, ductility)
          and identical(found, at_nearest_sample(fine))
      }
    } else {
      is_sound_on(found, period, recording, damping, ductility)
    }
}

spec fn Finding.is_for(
  self,
  period: Seconds,
  recording: Recording,
  damping: Damping,
  ductility: Ductility,
) -> Bool {
  @point.is_for(period, recording, damping)
    and is_sound_on(@design, period, recording, damping, ductility)
}

fn search_batch(
  recording: Recording,
  periods: [Seconds],
  damping: Damping,
  ductility: Ductility,
) -> List<Finding> {
  proved require every period in periods { not recording.is_too_short(period) }
  claim result.size == periods.size
  claim every i, period in periods { result[i].is_for(period, recording, damping, ductility) }

  buildings = periods.map(period => building.elastic(period, damping, recording.step))
  prove every period in periods { period >= 7.0 * recording.step }
  survey = shaker.survey(recording.ground, buildings)
  proof plain.all_stay_at_rest(recording.ground)
  designs = strength.search_all(recording.ground, buildings, damping, survey, ductility)
  List.filled_by(periods.size, i => {
    Finding { point: Point(periods[i], recording, survey.responses[i]), design: designs[i] }
  })
}

// A few periods are split into this many batches, though they'd fit in fewer, to share out the
// work.
const least_batches = 8

fn search_periods(
  recording: Recording,
  periods: [Seconds],
  damping: Damping,
  ductility: Ductility,
) -> List<Finding> {
  proved require every period in periods { not recording.is_too_short(period) }
  claim result.size == periods.size
  claim every i, period in periods { result[i].is_for(period, recording, damping, ductility) }

  size = periods.size.ceil_div(least_batches).clamp(1, shaker.lanes)
  batches = periods.chunks(size).list()
  var findings = List<Finding>()
  for done, found in parallel.map(
    batches,
    batch => search_batch(recording, batch, damping, ductility),
  ) {
    invariant findings.size == min(done * size, periods.size)
    invariant every i, finding in findings {
      finding.is_for(periods[i], recording, damping, ductility)
    }

    prove identical(found, search_batch(recording, batches[done], damping, ductility))
    prove found.size == batches[done].size
    proof chunk_size(periods, size, done)
    findings.extend(found)
  }

  findings
}

// A point, and the design for its building. A period that's too short has none, since so few
// samples a cycle don't say how the ground shook it.
pub data DesignPoint { point: Point, design: Design? }

pub spec fn DesignPoint.is_for(
  self,
  period: Seconds,
  recording: Recording,
  damping: Damping,
  ductility: Ductility,
) -> Bool {
  @point.is_for(period, recording, damping)
    and is_design_for(@design, period, recording, damping, ductility)
}

// How a period's strength is searched for, from the shortest periods to the longest.
type Search = skipped | in_substeps | in_whole_steps

fn search_for(period: Seconds, recording: Recording) -> Search {
  if recording.is_too_short(period) { return :skipped }
  if recording.needs_substeps(period) { :in_substeps } else { :in_whole_steps }
}

// Works out periods that all have this kind of search. Their elastic points always come from the
// recording's own samples.
fn Search.run(
  self,
  recording: Recording,
  periods: [Seconds],
  damping: Damping,
  ductility: Ductility,
) -> List<DesignPoint> {
  proved require every period in periods { search_for(period, recording) == self }
  claim result.size == periods.size
  claim every i, period in periods { result[i].is_for(period, recording, damping, ductility) }

  // Subdividing a long recording takes time and memory.
  if periods.is_empty() { return [] }

  match self {
    :skipped =>
      elastic_points(recording, periods, damping).map(point => DesignPoint { point, design: none })
    :in_substeps => {
      points = elastic_points(recording, periods, damping)
      fine = search_periods(recording.subdivided(), periods, damping, ductility)
      List.filled_by(periods.size, i => {
        DesignPoint { point: points[i], design: at_nearest_sample(fine[i].design) }
      })
    }
    :in_whole_steps => {
      // The longest periods take the most time, and usually come last. So the cores start there.
      found = search_periods(recording, periods.reversed(), damping, ductility).reversed()
      found.map(finding => DesignPoint { point: finding.point, design: finding.design })
    }
  }
}

pub fn with_designs(
  recording: Recording,
  periods: [Seconds],
  damping: Damping,
  ductility: Ductility,
) -> List<DesignPoint> {
  // Each period has its elastic point. Just the flagged ones have no design, and each other has a
  // sound one for its own building.
  claim result.size == periods.size
  claim every i, period in periods { result[i].is_for(period, recording, damping, ductility) }
  claim if recording.is_silent() {
    every found in result {
      found.point.elastic.is_zero() and (found.design?.response.is_zero() else true)
    }
  }

  // Periods with the same kind of search share batches, and each answer goes to its period's place.
  var slots = List<DesignPoint?>.filled(periods.size, none)
  for search in Search.all {
    invariant slots.size == periods.size and every i, slot in slots {
      if slot is some(found) { found.is_for(periods[i], recording, damping, ductility) }
    }

    places =
      List.filled_by(periods.size, i => i).filter(i => search_for(periods[i], recording) == search)
    answers = search.run(recording, places.map(i => periods[i]), damping, ductility)
    for k, place in places { slots[place] = answers[k] }
  }

  slots.map(slot => slot else panic("each period has a kind of search"))
}
