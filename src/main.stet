import cli
import cores
import io
import system
import ./columns { BadFile }
import ./formats
import ./intake
import ./plot
import ./quantities { Damping, Ductility, MaxScale, Seconds, Units }
import ./ranking
import ./recording { Recording }
import ./report
import ./screening
import ./spectrum
import ./target

// Shakes idealized buildings with recorded earthquakes.
data Options {
  damping: Damping = 0.05,  // as a fraction of critical damping
  step: Seconds?,           // seconds between samples, for a file that has no times
  units: Units = :g,        // of acceleration, for a file that has no PEER header
  command: Command,
}

type Command =
  | curves(recording: cli.File, Curves)  // print the peak response at each period
  | rank(recordings: Files, Rank)        // list the recordings that best match a target curve

type Files = List<cli.File> where it.size > 0
type Top = Int where it >= 1, "has to be at least 1"
type PeriodCount = Int where it >= 2, "has to be at least 2"

data Curves {
  from: Seconds = 0.05,  // the shortest period, in seconds
  to: Seconds = 10.0,  // the longest period, in seconds
  count: PeriodCount = 200,  // how many periods
  periods: List<Seconds>,  // use this period instead of the range
  ductility: Ductility?,  // also find the strength that holds the sway to N times the yield point
  plot: Bool,  // draw the curves instead of printing a table
} where from <= to, "--from is above --to"

data Rank {
  target: cli.File,           // lines of a period in seconds and a pseudo-acceleration in g
  max_scale: MaxScale = 4.0,  // refuse a recording that needs scaling up or down by more
  top: Top?,                  // select only this many
}

Options is cli.Cli {
  step as "--step SECONDS", units as "--units", command as "COMMAND"
}

Curves is cli.Cli {
  periods as "-T --period SECONDS", ductility as "--ductility N"
}

Rank is cli.Cli

// An input that can't be used, with the message for the user.
type BadInput { message: Text }

fn unreadable(error: io.Error) -> BadInput { BadInput { message: "{error.unquoted()}" } }

fn parse_file<T: Owned>(file: cli.File, text: [u8], parse: fn([u8]) -> T fails BadFile) -> T {
  parse(text) catch e { fail BadInput { message: "{file.text()}: {e}" } }
}

// Returns none if the file has to be read the plain way, as it does if it changes meanwhile.
fn read_quickly(opened: io.File, size: Size, defaults: formats.Defaults) -> Recording? {
  opened.fail_if_changed(() => {
    intake.read(size, defaults, (at, edit into) => opened.read_at(at, edit into))
  }) catch _ {
    none
  }
}

fn Options.read_recording(self, file: cli.File) -> Recording {
  defaults = formats.Defaults { step: @step, units: @units }
  text = {
    opened = io.open(file.path())
    stat = opened.stat()
    if stat.kind is not :file {
      // A pipe can only be opened once.
      opened.read_all()
    } else {
      if read_quickly(opened, stat.size, defaults) is some(recording) { return recording }
      io.read(file.path())
    }
  } catch e {
    fail unreadable(e)
  }

  parse_file(file, text, bytes => formats.read_recording(bytes, defaults))
}

fn run_curves(options: Options, file: cli.File, curves: Curves) -> Text {
  shaking = options.read_recording(file)
  periods = if curves.periods.is_empty() {
    spectrum.periods_between(curves.from, curves.to, curves.count)
  } else {
    curves.periods
  }

  spectrum.Spectrum { points, designs } = if curves.ductility is some(ductility) {
    spectrum.with_designs(shaking, periods, options.damping, ductility)
  } else {
    spectrum.Spectrum { points: spectrum.elastic_points(shaking, periods, options.damping) }
  }

  if curves.plot { return plot.draw(points, designs) }
  report.curves(shaking, options.damping, points, designs)
}

const first_round = 32

// A file that can't be used stops the run, since a ranking without it could pass over the best.
fn run_rank(options: Options, files: [cli.File], rank: Rank) -> Text {
  text = io.read(rank.target.path()) catch e { fail unreadable(e) }
  goals = parse_file(rank.target, text, bytes => target.read_target(bytes))
  count = if rank.top is some(top) { min(top, files.size) } else { files.size }

  // Each round doubles the files that are done, and its best set the bar for the next.
  var candidates = List<ranking.Candidate>(), done: Size = 0
  while done < files.size {
    round = files[done..].first_items(max(done, first_round))
    cutoff = screening.cutoff(candidates, rank.max_scale, count)
    found = cores.map(round.chunks(min(round.size.ceil_div(first_round), 32)).list(), batch => {
      var screen = screening.Screen(goals, options.damping, rank.max_scale)
      batch.filter_map(file => screen.assess(file.text(), options.read_recording(file), cutoff))
    })

    for batch in take found { candidates.append(batch) }
    done += round.size
  }

  report.ranked(ranking.rank(candidates, rank.max_scale, count), rank.max_scale)
}

fn run(options: Options) -> Text {
  match options.command {
    :curves(file, curves) => run_curves(options, file, curves)
    :rank(files, rank) => run_rank(options, files, rank)
  }
}

fn main() -> u8 {
  options = cli.read<Options>("spectra") catch e { return cli.report(e) }
  output = run(options) catch e {
    return io.report(2, "spectra: {system.unquoted_line(e.message)}")
  }

  io.with_stdout(add => add(output)) catch e {
    return io.report(3, "spectra: the output is incomplete: {e}")
  }

  0
}
