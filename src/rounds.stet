// Judges a library on all cores. It goes in rounds, so that the best of the earlier entries can
// spare later ones from being assessed exactly.
import cores
import ./assessing { Assessor }
import ./entries { Entry, Partners }
import ./failures { BadInput }
import ./formats { Defaults }
import ./inputs { Reader }
import ./lemmas
import ./quantities { MaxScale }
import ./screening { Screen }
import ./verdicts { Tally, Verdict }

// Returns a verdict if an estimate is enough for one. Only single recordings have estimates.
fn judge_roughly(entry: Entry, edit reader: Reader, edit screen: Screen, cutoff: F64) -> Verdict? {
  // With no cutoff, too few would be spared to pay for their estimates.
  if not cutoff.is_finite() { return none }

  :single(file) = entry else return none
  screen.judge(entry.name(), try reader.read_quickly(file), cutoff)
}

fn judge_exactly(entry: Entry, edit reader: Reader, assessor: Assessor) -> Verdict {
  match entry {
    :single(file) => assessor.assess(entry.name(), reader.read_recording(file))
    :pair(Partners { first, second }, measure) =>
      assessor.assess_pair(entry.name(), reader.read_pair(first, second), measure)
  }
}

// Returns a verdict on each entry.
fn judge_all(
  batch: [Entry],
  defaults: Defaults,
  assessor: Assessor,
  max_scale: MaxScale,
  cutoff: F64,
) -> List<Verdict> {
  claim if succeeds {
    result.size == batch.size and every verdict in result { verdict.is_within(max_scale, cutoff) }
  }

  var reader = Reader(defaults), screen = Screen(assessor.goals, assessor.damping, max_scale)
  var found = List<Verdict>()
  for entry in batch {
    verdict = judge_roughly(entry, edit reader, edit screen, cutoff)
      else judge_exactly(entry, edit reader, assessor)
    found.push(verdict)
  }

  found
}

// How many entries the first round has, and the most that a core takes at a time.
const first_round = 32
const largest_batch = 32

// A failure is kept as a value, so that it doesn't cancel a batch that may have an earlier one.
type Batch = judged(List<Verdict>) | stopped(BadInput)

// A file that can't be used stops the run, since a ranking without it could pass over the best.
pub fn tally_files(
  library: [Entry],
  defaults: Defaults,
  assessor: Assessor,
  max_scale: MaxScale,
  count: Size,
) -> Tally {
  claim if succeeds {
    result.verdicts.size == library.size
      and identical(result.max_scale, max_scale)
      and result.count == count
  }

  // Each round doubles the entries that are done, and its best set the bar for the next.
  var tally = Tally(max_scale, count), done: Size = 0
  while done < library.size {
    tally.lower_cutoff()
    cutoff = tally.cutoff
    round = library[done..].first_items(max(done, first_round))
    size = min(round.size.ceil_div(first_round), largest_batch)
    batches = round.chunks(size).list()
    found = cores.map(batches, batch => {
      Batch.judged(judge_all(batch, defaults, assessor, max_scale, cutoff)) catch e {
        Batch.stopped(e)
      }
    })

    for i, batch in take found {
      invariant tally.verdicts.size == done + min(i * size, round.size)

      proof lemmas.chunk_size(round, size, i)
      prove if batch is :judged(more) { more.size == batches[i].size }
      match take batch {
        :judged(more) => tally.add(more)
        :stopped(failure) => fail failure
      }
    }

    done += round.size
  }

  tally
}
