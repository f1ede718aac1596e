import cli
import io
import system
import ./columns { BadFile }
import ./formats
import ./quantities { Damping, Ductility, Seconds, Units }
import ./recording { Recording }
import ./report
import ./spectrum

// Shakes idealized buildings with recorded earthquakes.
data Options {
  damping: Damping = 0.05,  // as a fraction of critical damping
  step: Seconds?,           // seconds between samples, for a file that has no times
  units: Units = :g,        // of acceleration, for a file that has no PEER header
  command: Command,
}

type Command =
  | curves(recording: cli.File, Curves)  // print the peak response at each period

type PeriodCount = Int where it >= 2, "has to be at least 2"

data Curves {
  from: Seconds = 0.05,  // the shortest period, in seconds
  to: Seconds = 10.0,  // the longest period, in seconds
  count: PeriodCount = 200,  // how many periods
  periods: List<Seconds>,  // use this period instead of the range (may be repeated)
  ductility: Ductility?,  // also find the strength that holds the sway to N times the yield point
} where from <= to, "--from is above --to"

Options is cli.Cli {
  step as "--step SECONDS", units as "--units", command as "COMMAND"
}

Curves is cli.Cli {
  periods as "-T --period SECONDS", ductility as "--ductility N"
}

// An input that can't be used, with the message for the user.
type BadInput { message: Text }

fn read_file<T: Owned>(file: cli.File, parse: fn([u8]) -> T fails BadFile) -> T {
  text = io.read(file.path()) catch e { fail BadInput { message: "{e.unquoted()}" } }
  parse(text) catch e { fail BadInput { message: "{file.text()}: {e}" } }
}

fn Options.read_recording(self, file: cli.File) -> Recording {
  read_file(file, text => formats.read_recording(text, formats.Defaults {
    step: @step,
    units: @units,
  }))
}

fn run_curves(options: Options, file: cli.File, curves: Curves) -> Text {
  shaking = options.read_recording(file)
  periods = if curves.periods.is_empty() {
    spectrum.periods_between(curves.from, curves.to, curves.count)
  } else {
    curves.periods
  }

  points = spectrum.elastic_points(shaking, periods, options.damping)
  designs =
    curves.ductility.map(ductility => spectrum.designs(shaking, points, options.damping, ductility))
  report.curves(shaking, options.damping, points, designs)
}

fn run(options: Options) -> Text {
  match options.command {
    :curves(file, curves) => run_curves(options, file, curves)
  }
}

fn main() -> u8 {
  options = cli.read<Options>("spectra") catch e { return cli.report(e) }
  output = run(options) catch e {
    return io.report(2, "spectra: {system.unquoted_line(e.message)}")
  }

  io.with_stdout(add => add(output)) catch e {
    return io.report(3, "spectra: the output is incomplete: {e}")
  }

  0
}
