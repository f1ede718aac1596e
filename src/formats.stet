// Reads a recording from the bytes of a file.
import ./columns { BadFile, Row }
import ./quantities { Acceleration, Seconds, Units }
import ./recording { Recording }

// What to assume where a file doesn't say.
pub data Defaults { step: Seconds? = none, units: Units = :g }

fn acceleration(value: F64, units: Units, line: Int) -> Acceleration {
  Acceleration.of(value / units.per_g) else fail BadFile { problem: :huge_acceleration, line }
}

// Returns the step between the times in the first column. They're often printed with few digits, so
// each may be a little off, but not by the half a step or so that a lost line causes.
fn even_step(rows: [Row]) -> Seconds {
  require rows.size >= 2

  start = rows[0].first
  span = rows[rows.size - 1].first - start
  step = Seconds.of(span / F64(rows.size - 1)) else fail BadFile { problem: :bad_step }

  // A gap is found first, so that the message names its line and not one that it has shifted.
  for i in 1..rows.size {
    if (rows[i].first - rows[i - 1].first - step).abs() > 0.3 * step {
      fail BadFile { problem: :uneven_times, line: rows[i].line }
    }
  }

  for i, row in rows {
    if (row.first - start - F64(i) * step).abs() > 0.3 * step {
      fail BadFile { problem: :uneven_times, line: row.line }
    }
  }

  step
}

// Reads a column of accelerations, which may have a column of times before it.
pub fn read_recording(text: [u8], defaults: Defaults) -> Recording {
  rows = columns.read_rows(text)
  if rows.size < 2 { fail BadFile { problem: :too_few_samples } }

  step = if rows[0].second is none {
    defaults.step else fail BadFile { problem: :no_step }
  } else {
    even_step(rows)
  }

  Recording(
    step,
    rows.map(row => acceleration(row.second else row.first, defaults.units, row.line)),
  )
}
