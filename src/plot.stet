// Draws a spectrum in text, with the periods on a logarithmic scale.
import printf
import ./spectrum { Point }
import ./strength { Design }

const width = 70
const height = 21
const label_width = 8

fn label(x: F64) -> Text { printf.format_double(x, 'g', 3) }

// Returns which of `cells` is nearest to `value`, where the first is at `low` and the last at
// `high`.
fn cell_of(value: F64, low: F64, high: F64, cells: Int) -> Int {
  if low == high { return 0 }
  ((value - low) / (high - low) * F64(cells - 1)).round().to_int(0, cells - 1)
    else panic("the axes cover every value")
}

// The periods at the left and right edges.
data Axis { shortest: F64, longest: F64 }

fn Axis.column(self, period: F64) -> Int {
  cell_of(period.ln(), @shortest.ln(), @longest.ln(), width)
}

// Labels both ends, and each power of ten that there's room for.
fn Axis.labels(self) -> Text {
  var line = label(@shortest)
  if @shortest == @longest { return line }

  end = label(@longest)
  for power in -9..=9 {
    period = 10.0.powi(power)
    if not (@shortest < period < @longest) { continue }

    at = @column(period)
    text = label(period)
    if line.size < at and at + text.size < width - end.size { line = line.pad_end(at) + text }
  }

  line.pad_end(width - end.size) + end
}

// `designs` has an item for each point, if a ductility was chosen.
pub fn draw(points: [Point], designs: List<Design?>?) -> Text {
  require points.size > 0

  periods = points.map(point => F64(point.period))
  axis = Axis {
    shortest: periods.min() else panic("there are points"),
    longest: periods.max() else panic("there are points"),
  }

  // A strength that allows for sway between samples may be above its elastic peak.
  strengths = (designs else []).filter_map(design => design.map(found => F64(found.strength)))
  levels = points.map(point => point.elastic.peak) + strengths
  top = levels.max() else panic("there are points")

  var canvas = [[u8(' '); width]; height]
  for i, point in points {
    column = axis.column(point.period)
    if designs is some(found) and found[i] is some(design) {
      edit under = canvas[cell_of(design.strength, 0.0, top, height)][column]
      if under == ' ' { under = 'o' }
    }

    // Where marks fall together, a flag is never hidden.
    edit cell = canvas[cell_of(point.elastic.peak, 0.0, top, height)][column]
    if point.is_too_short { cell = '?' } else if cell != '?' { cell = '*' }
  }

  var text = "* pseudo-acceleration in g"
  if designs is not none { text.add("   o strength in g") }
  if points.any(point => point.is_too_short) { text.add("   ? period too short") }
  text.add("\n")

  for row, marks in reverse canvas {
    level = if row % 5 == 0 { label(top * F64(row) / F64(height - 1)) } else { "" }
    text.add("{level.pad_start(label_width)} |{marks.utf8_lossy().trim_end()}\n")
  }

  margin = " ".repeat(label_width)
  text + "{margin} +{"-".repeat(width)}\n{margin}  {axis.labels()} s\n"
}
