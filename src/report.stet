// The tables that the command prints. Each has a line of titles, and any notes begin with #.
import math { tau }
import parallel
import printf
import unicode
import ./lifting { Lift }
import ./names
import ./pair { Pair }
import ./pair_spectrum { PairPoint }
import ./quantities { Damping, Fraction, MaxScale, Seconds, Step, gravity }
import ./ranking { Ranking, Reason }
import ./recording { Recording }
import ./spectrum { DesignPoint, Point }
import ./strength { Design }
import ./vectors

pub fn number(x: F64) -> Text { printf.format_double(x, 'g', 5) }

// Turns a length as a Response gives it into meters.
fn meters(scaled: F64, period: Seconds) -> F64 { scaled * gravity * (period / tau).powi(2) }

// Lines up the columns to the right, apart from the last, which holds words.
fn aligned(rows: [List<Text>]) -> Text {
  unicode.format_table(rows, List.filled(rows[0].size - 1, unicode.Align.right))
}

fn flag(is_too_short: Bool) -> Text {
  if is_too_short { "short" } else { "ok" }
}

fn heading(recording: Recording, damping: Damping) -> Text {
  "# {recording.ground.size} samples, {number(recording.step)} s apart, damping {damping}\n"
}

fn levels(recording: Recording) -> Text {
  peak = vectors.peak(recording.ground)
  "offset removed {number(recording.offset)} g, peak ground acceleration {number(peak)} g"
}

fn time_at(sample: Int, step: Step) -> Text { printf.format_double(F64(sample) * step, 'g', 9) }

fn elastic_cells(point: Point, step: Step) -> List<Text> {
  sway = meters(point.elastic.peak, point.period)
  [
    number(point.period),
    number(point.elastic.peak),
    number(sway * tau / point.period),
    number(sway),
    "{point.elastic.sample}",
    time_at(point.elastic.sample, step),
  ]
}

const elastic_titles: List<Text> = ["period_s", "psa_g", "psv_m/s", "sway_m", "sample", "time_s"]

const design_titles: List<Text> = [
  "strength_g", "reduction", "yielded_sway_m", "yielded_sample", "drift_m",
]

fn design_cells(point: Point, found: Design?) -> List<Text> {
  design = found else return design_titles.map(_ => Text("-"))
  [
    number(design.strength),
    if design.strength > 0.0 { number(point.elastic.peak / design.strength) } else { "-" },
    number(meters(design.response.peak, point.period)),
    "{design.response.sample}",
    number(meters(design.response.drift, point.period)),
  ]
}

// `rows` has the cells of each period, of which the last is its flag.
fn curve_table(
  recording: Recording,
  damping: Damping,
  titles: List<Text>,
  take rows: List<List<Text>>,
) -> Text {
  rows.insert(0, titles + ["flag"])
  heading(recording, damping) + "# {levels(recording)}\n" + aligned(rows)
}

pub fn curves(recording: Recording, damping: Damping, points: [Point]) -> Text {
  rows = parallel.map(points, point => {
    elastic_cells(point, recording.step) + [flag(point.is_too_short)]
  })

  curve_table(recording, damping, elastic_titles, rows)
}

pub fn design_curves(recording: Recording, damping: Damping, points: [DesignPoint]) -> Text {
  rows = parallel.map(points, found => {
    DesignPoint { point, design } = found
    elastic_cells(point, recording.step) + design_cells(point, design) + [flag(point.is_too_short)]
  })

  curve_table(recording, damping, elastic_titles + design_titles, rows)
}

const pair_titles: List<Text> = [
  "period_s", "psa1_g", "psa2_g", "rotd50_g", "rotd100_g", "angle_deg", "sample", "time_s", "flag",
]

fn pair_cells(point: PairPoint, step: Step) -> List<Text> {
  [
    number(point.period),
    number(point.peaks.first),
    number(point.peaks.second),
    number(point.peaks.rotd50),
    number(point.peaks.rotd100),
    "{point.peaks.angle}",
    "{point.peaks.sample}",
    time_at(point.peaks.sample, step),
    flag(point.is_too_short),
  ]
}

pub fn pair_curves(pair: Pair, damping: Damping, points: [PairPoint]) -> Text {
  var rows = parallel.map(points, point => pair_cells(point, pair.first.step))
  rows.insert(0, pair_titles)
  heading(pair.first, damping)
    + "# first: {pair.own_sizes.0} samples, {levels(pair.first)}\n"
    + "# second: {pair.own_sizes.1} samples, {levels(pair.second)}\n"
    + aligned(rows)
}

// The fraction of the target that was asked for, and the lift that meets it, if there is one.
pub data Floor { fraction: Fraction, lift: Lift? }

fn floor_note(floor: Floor) -> Text {
  outcome = if floor.lift is some(lift) {
    "met, scales times {number(lift.factor)}, lowest at {number(lift.lowest_at)} s"
  } else {
    "not met"
  }

  "# at least {number(floor.fraction)} of the target: {outcome}\n"
}

fn reason_text(reason: Reason) -> Text {
  match reason {
    :silent => "is silent"
    :silent_component => "has a silent component"
    :nearly_silent_component => "has a nearly silent component"
    :scale(needed) => "needs a scale of {number(needed)}"
  }
}

pub fn ranked(ranking: Ranking, max_scale: MaxScale, floor: Floor? = none) -> Text {
  var rows: List<List<Text>> = [["rank", "scale", "misfit", "short_periods", "recording"]]
  for i, chosen in ranking.selected {
    rows.push([
      "{i + 1}",
      number(if floor?.lift is some(lift) { lift.scales[i] } else { chosen.fit.scale }),
      chosen.fit.misfit.to_fixed(4),
      "{chosen.short_periods}",
      names.spell(chosen.name),
    ])
  }

  var text = "# allowed scale {number(1.0 / max_scale)} to {number(max_scale)}\n"
  if floor is some(asked) { text.add(floor_note(asked)) }
  text.add(aligned(rows))
  for refused in ranking.refused {
    text.add("# refused: {names.spell(refused.name)} {reason_text(refused.reason)}\n")
  }

  text
}
