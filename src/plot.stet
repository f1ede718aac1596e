// Draws a spectrum in text, with the periods on a logarithmic scale.
import printf
import ./pair_spectrum { PairPoint }
import ./spectrum { DesignPoint, Point }

const width = 70
const height = 21
const label_width = 8

fn label(x: F64) -> Text { printf.format_double(x, 'g', 3) }

// Returns which of `cells` is nearest to `value`, where the first is at `low` and the last at
// `high`.
fn cell_of(value: F64, low: F64, high: F64, cells: Int) -> Int {
  if low == high { return 0 }
  ((value - low) / (high - low) * F64(cells - 1)).round().to_int(0, cells - 1)
    else panic("the axes cover every value")
}

// The periods at the left and right edges.
data Axis { shortest: F64, longest: F64 }

fn Axis.column(self, period: F64) -> Int {
  cell_of(period.ln(), @shortest.ln(), @longest.ln(), width)
}

// Labels both ends, and each power of ten that there's room for.
fn Axis.labels(self) -> Text {
  var line = label(@shortest)
  if @shortest == @longest { return line }

  end = label(@longest)
  for power in -9..=9 {
    period = 10.0.powi(power)
    if not (@shortest < period < @longest) { continue }

    at = @column(period)
    text = label(period)
    if line.size < at and at + text.size < width - end.size { line = line.pad_end(at) + text }
  }

  line.pad_end(width - end.size) + end
}

// One period's values on the main curve and on any other.
data Levels { period: F64, is_too_short: Bool, main: F64, other: F64? }

fn draw_levels(points: [Levels], legend: Str) -> Text {
  require points.size > 0

  periods = points.map(point => point.period)
  axis = Axis {
    shortest: periods.min() else panic("there are points"),
    longest: periods.max() else panic("there are points"),
  }

  // A strength that allows for sway between samples may be above its elastic peak.
  levels = points.map(point => point.main) + points.filter_map(point => point.other)
  top = levels.max() else panic("there are points")

  // Where marks fall together, a flag is never hidden.
  var canvas = [[u8(' '); width]; height]
  for point in points {
    column = axis.column(point.period)
    if point.other is some(other) {
      edit under = canvas[cell_of(other, 0.0, top, height)][column]
      if point.is_too_short { under = '?' } else if under == ' ' { under = 'o' }
    }

    edit cell = canvas[cell_of(point.main, 0.0, top, height)][column]
    if point.is_too_short { cell = '?' } else if cell != '?' { cell = '*' }
  }

  var text = Text(legend)
  if points.any(point => point.is_too_short) { text.add("   ? period too short") }
  text.add("\n")

  for row, marks in reverse canvas {
    level = if row % 5 == 0 { label(top * F64(row) / F64(height - 1)) } else { "" }
    text.add("{level.pad_start(label_width)} |{marks.utf8_lossy().trim_end()}\n")
  }

  margin = " ".repeat(label_width)
  text + "{margin} +{"-".repeat(width)}\n{margin}  {axis.labels()} s\n"
}

fn Levels.of(point: Point, other: F64? = none) -> Levels {
  Levels { period: point.period, is_too_short: point.is_too_short, main: point.elastic.peak, other }
}

pub fn draw(points: [Point]) -> Text {
  draw_levels(points.map(point => Levels.of(point)), "* pseudo-acceleration in g")
}

pub fn draw_designs(points: [DesignPoint]) -> Text {
  levels = points.map(found => Levels.of(found.point, found.design.map(d => F64(d.strength))))
  draw_levels(levels, "* pseudo-acceleration in g   o strength in g")
}

pub fn draw_pair(points: [PairPoint]) -> Text {
  levels = points.map(point => {
    PairPoint { period, is_too_short, peaks } = point
    Levels { period, is_too_short, main: peaks.rotd100, other: peaks.rotd50 }
  })

  draw_levels(levels, "* RotD100 in g   o RotD50 in g")
}
