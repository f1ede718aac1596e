import cli
import io
import system
import ./angles { Measure }
import ./assessing { Assessor }
import ./entries
import ./failures { BadInput }
import ./formats
import ./inputs { Reader }
import ./lifting
import ./pair_spectrum
import ./plot
import ./quantities { Damping, Ductility, Fraction, MaxScale, Seconds, Units }
import ./report
import ./rounds
import ./spectrum

// Shakes idealized buildings with recorded earthquakes.
data Options {
  damping: Damping = 0.05,  // as a fraction of critical damping
  step: Seconds?,           // seconds between samples, for a file that has no times
  units: Units = :g,        // of acceleration, for a file that has no PEER header
  command: Command,
}

type Command =
  | curves(recording: cli.File, Curves)  // print the peak response at each period
  | rank(recordings: Files, Rank)        // list the recordings that best match a target curve

type Files = List<cli.File> where it.size > 0
type Top = Int where it >= 1, "has to be at least 1"

const max_count = 100_000

type PeriodCount = Int where 2 <= it <= max_count

data Curves {
  from: Seconds = 0.05,  // the shortest period, in seconds
  to: Seconds = 10.0,  // the longest period, in seconds
  count: PeriodCount = 200,  // how many periods
  periods: List<Seconds>,  // use this period instead of the range
  ductility: Ductility?,  // also find the strength that holds the sway to N times the yield point
  second: cli.File?,  // the station's other horizontal component, for RotD50 and RotD100
  plot: Bool,  // draw the curves instead of printing a table
}
  where from <= to, "--from is above --to",
    ductility is none or second is none, "--ductility can't be used with --with"

data Rank {
  target: cli.File,           // lines of a period in seconds and a pseudo-acceleration in g
  max_scale: MaxScale = 4.0,  // refuse a recording that needs scaling up or down by more
  top: Top?,                  // select only this many
  pairs: Measure?,            // take the files two at a time, and match this curve of each pair
  at_least: Fraction?,        // lift the selection's mean to this fraction of the target
}

Options is cli.Cli {
  step as "--step SECONDS", units as "--units", command as "COMMAND"
}

Curves is cli.Cli {
  periods as "-T --period SECONDS", ductility as "--ductility N", second as "--with SECOND"
}

Rank is cli.Cli { pairs as "--pairs", at_least as "--at-least FRACTION" }

fn Options.defaults(self) -> formats.Defaults { formats.Defaults { step: @step, units: @units } }

fn run_curves(options: Options, file: cli.File, curves: Curves) -> Text {
  var reader = Reader(options.defaults())
  periods = if curves.periods.is_empty() {
    spectrum.periods_between(curves.from, curves.to, curves.count)
  } else {
    curves.periods
  }

  if curves.second is some(second) {
    both = reader.read_pair(file, second)
    points = pair_spectrum.points(both, periods, options.damping)
    if curves.plot { return plot.draw_pair(points) }
    return report.pair_curves(both, options.damping, points)
  }

  shaking = reader.read_recording(file)
  if curves.ductility is some(ductility) {
    points = spectrum.with_designs(shaking, periods, options.damping, ductility)
    if curves.plot { return plot.draw_designs(points) }
    return report.design_curves(shaking, options.damping, points)
  }

  points = spectrum.elastic_points(shaking, periods, options.damping)
  if curves.plot { return plot.draw(points) }
  report.curves(shaking, options.damping, points)
}

fn run_rank(options: Options, files: [cli.File], rank: Rank) -> Text {
  library = entries.of_files(files, rank.pairs) catch e { fail BadInput.bad_pairing(e) }
  goals = inputs.read_target(rank.target)
  assessor = Assessor { goals, damping: options.damping, keeps_peaks: rank.at_least is not none }
  count = if rank.top is some(top) { min(top, library.size) } else { library.size }
  ranked = rounds.tally_files(library, options.defaults(), assessor, rank.max_scale, count).rank()
  floor = rank.at_least.map(fraction => {
    report.Floor { fraction, lift: lifting.lift(ranked.selected, goals, fraction, rank.max_scale) }
  })

  report.ranked(ranked, rank.max_scale, floor)
}

fn run(options: Options) -> Text {
  match options.command {
    :curves(file, curves) => run_curves(options, file, curves)
    :rank(files, rank) => run_rank(options, files, rank)
  }
}

// For a count that isn't an Int at all, such as one of 20 digits, cli wouldn't give the limit.
fn report_bad_options(e: cli.Error) -> u8 {
  if "{e.name}" != "--count" or e.reason is not :invalid | :bad_number { return cli.report(e) }
  cli.report(cli.invalid("spectra", "--count has to be an integer from 2 to {max_count}"))
}

fn main() -> u8 {
  options = cli.read<Options>("spectra") catch e { return report_bad_options(e) }
  output = run(options) catch e {
    return io.report(2, "spectra: {system.unquoted_line(e.message())}")
  }

  io.with_stdout(add => add(output)) catch e {
    return io.report(3, "spectra: the output is incomplete: {e}")
  }

  0
}
