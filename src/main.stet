import cli
import cores
import io
import system
import ./angles { Measure }
import ./assessing
import ./failures { BadInput }
import ./formats
import ./inputs { Reader }
import ./lemmas
import ./lifting
import ./pair_spectrum
import ./pairing { Partners }
import ./plot
import ./quantities { Damping, Ductility, Fraction, MaxScale, Seconds, Units }
import ./report
import ./screening
import ./spectrum
import ./target
import ./verdicts { Tally, Verdict }

// Shakes idealized buildings with recorded earthquakes.
data Options {
  damping: Damping = 0.05,  // as a fraction of critical damping
  step: Seconds?,           // seconds between samples, for a file that has no times
  units: Units = :g,        // of acceleration, for a file that has no PEER header
  command: Command,
}

type Command =
  | curves(recording: cli.File, Curves)  // print the peak response at each period
  | rank(recordings: Files, Rank)        // list the recordings that best match a target curve

type Files = List<cli.File> where it.size > 0
type Top = Int where it >= 1, "has to be at least 1"

const max_count = 100_000

type PeriodCount = Int where 2 <= it <= max_count

data Curves {
  from: Seconds = 0.05,  // the shortest period, in seconds
  to: Seconds = 10.0,  // the longest period, in seconds
  count: PeriodCount = 200,  // how many periods
  periods: List<Seconds>,  // use this period instead of the range
  ductility: Ductility?,  // also find the strength that holds the sway to N times the yield point
  second: cli.File?,  // the station's other horizontal component, for RotD50 and RotD100
  plot: Bool,  // draw the curves instead of printing a table
}
  where from <= to, "--from is above --to",
    ductility is none or second is none, "--ductility can't be used with --with"

data Rank {
  target: cli.File,           // lines of a period in seconds and a pseudo-acceleration in g
  max_scale: MaxScale = 4.0,  // refuse a recording that needs scaling up or down by more
  top: Top?,                  // select only this many
  pairs: Measure?,            // take the files two at a time, and match this curve of each pair
  at_least: Fraction?,        // lift the selection's mean to this fraction of the target
}

Options is cli.Cli {
  step as "--step SECONDS", units as "--units", command as "COMMAND"
}

Curves is cli.Cli {
  periods as "-T --period SECONDS", ductility as "--ductility N", second as "--with SECOND"
}

Rank is cli.Cli { pairs as "--pairs", at_least as "--at-least FRACTION" }

fn Options.defaults(self) -> formats.Defaults { formats.Defaults { step: @step, units: @units } }

fn run_curves(options: Options, file: cli.File, curves: Curves) -> Text {
  var reader = Reader(options.defaults())
  periods = if curves.periods.is_empty() {
    spectrum.periods_between(curves.from, curves.to, curves.count)
  } else {
    curves.periods
  }

  if curves.second is some(second) {
    both = reader.read_pair(file, second)
    points = pair_spectrum.points(both, periods, options.damping)
    if curves.plot { return plot.draw_pair(points) }
    return report.pair_curves(both, options.damping, points)
  }

  shaking = reader.read_recording(file)
  spectrum.Spectrum { points, designs } = if curves.ductility is some(ductility) {
    spectrum.with_designs(shaking, periods, options.damping, ductility)
  } else {
    spectrum.Spectrum { points: spectrum.elastic_points(shaking, periods, options.damping) }
  }

  if curves.plot { return plot.draw(points, designs) }
  report.curves(shaking, options.damping, points, designs)
}

// What has one scale and one place in a ranking.
type Entry = single(cli.File) | pair(Partners, Measure)

// Returns a verdict on each entry. Keeping the peaks is optional, as a large library's take room.
fn judge_all(
  options: Options,
  entries: [Entry],
  goals: target.Target,
  max_scale: MaxScale,
  cutoff: F64,
  keeps_peaks: Bool,
) -> List<Verdict> {
  claim if succeeds {
    result.size == entries.size and every verdict in result { verdict.is_within(max_scale, cutoff) }
  }

  var screen = screening.Screen(goals, options.damping, max_scale)
  var reader = Reader(options.defaults())
  var found = List<Verdict>()
  for i, entry in entries {
    invariant found.size == i and identical(screen.max_scale, max_scale)

    var assessed = match entry {
      // With no cutoff, too few would be spared to pay for their estimates.
      :single(file) => if cutoff.is_finite()
          and take reader.read_quickly(file) is some(samples)
          and take screen.judge(file.text(), samples, cutoff) is some(verdict) {
        found.push(verdict)
        continue
      } else {
        shaking = reader.read_recording(file)
        assessing.assess(file.text(), shaking, goals, options.damping)
      }
      :pair(Partners { first, second }, measure) => {
        both = reader.read_pair(first, second)
        name = "{first.text()} + {second.text()}"
        assessing.assess_pair(name, both, measure, goals, options.damping)
      }
    }

    if not keeps_peaks and edit assessed is :exact(candidate) { candidate.peaks = [] }
    found.push(assessed)
  }

  found
}

// How many entries the first round has, and the most that a core takes at a time.
const first_round = 32
const largest_batch = 32

// A failure is kept as a value, so that it doesn't cancel a batch that may have an earlier one.
type Batch = judged(List<Verdict>) | stopped(BadInput)

// A file that can't be used stops the run, since a ranking without it could pass over the best.
fn tally_files(
  options: Options,
  entries: [Entry],
  goals: target.Target,
  max_scale: MaxScale,
  count: Size,
  keeps_peaks: Bool,
) -> Tally {
  claim if succeeds {
    result.verdicts.size == entries.size
      and identical(result.max_scale, max_scale)
      and result.count == count
  }

  // Each round doubles the entries that are done, and its best set the bar for the next.
  var tally = Tally(max_scale, count), done: Size = 0
  while done < entries.size {
    tally.lower_cutoff()
    cutoff = tally.cutoff
    round = entries[done..].first_items(max(done, first_round))
    size = min(round.size.ceil_div(first_round), largest_batch)
    batches = round.chunks(size).list()
    found = cores.map(batches, batch => {
      Batch.judged(judge_all(options, batch, goals, max_scale, cutoff, keeps_peaks)) catch e {
        Batch.stopped(e)
      }
    })

    for i, batch in take found {
      invariant tally.verdicts.size == done + min(i * size, round.size)

      proof lemmas.chunk_size(round, size, i)
      prove if batch is :judged(more) { more.size == batches[i].size }
      match take batch {
        :judged(more) => tally.add(more)
        :stopped(failure) => fail failure
      }
    }

    done += round.size
  }

  tally
}

// Keeps each name at its first place. Only names that are spelled alike are the same.
fn without_repeats(files: [cli.File]) -> List<cli.File> {
  claim every j, later in result {
    every earlier in result[..j] { earlier.text() != later.text() }
  }

  claim every file in files {
    any kept in result { kept.text() == file.text() }
  }

  var seen = Set<Text>(), firsts = List<cli.File>()
  for file in files {
    invariant every name: Text {
      seen.has(name) == any kept in firsts { kept.text() == name }
    }

    if seen.add(file.text()) { firsts.push(file) }
  }

  firsts
}

fn run_rank(options: Options, named: [cli.File], rank: Rank) -> Text {
  entries = if rank.pairs is some(measure) {
    pairs = pairing.pair_up(named) catch e { fail BadInput.bad_pairing(e) }
    pairs.map(partners => Entry.pair(partners, measure))
  } else {
    without_repeats(named).map(file => Entry.single(file))
  }

  goals = inputs.read_target(rank.target)
  count = if rank.top is some(top) { min(top, entries.size) } else { entries.size }
  keeps_peaks = rank.at_least is not none
  ranked = tally_files(options, entries, goals, rank.max_scale, count, keeps_peaks).rank()
  floor = rank.at_least.map(fraction => {
    report.Floor { fraction, lift: lifting.lift(ranked.selected, goals, fraction, rank.max_scale) }
  })

  report.ranked(ranked, rank.max_scale, floor)
}

fn run(options: Options) -> Text {
  match options.command {
    :curves(file, curves) => run_curves(options, file, curves)
    :rank(files, rank) => run_rank(options, files, rank)
  }
}

// For a count that isn't an Int at all, such as one of 20 digits, cli wouldn't give the limit.
fn report_bad_options(e: cli.Error) -> u8 {
  if "{e.name}" != "--count" or e.reason is not :invalid | :bad_number { return cli.report(e) }
  cli.report(cli.invalid("spectra", "--count has to be an integer from 2 to {max_count}"))
}

fn main() -> u8 {
  options = cli.read<Options>("spectra") catch e { return report_bad_options(e) }
  output = run(options) catch e {
    return io.report(2, "spectra: {system.unquoted_line(e.message())}")
  }

  io.with_stdout(add => add(output)) catch e {
    return io.report(3, "spectra: the output is incomplete: {e}")
  }

  0
}
