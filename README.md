# spectra
Shakes hundreds of idealized buildings with a recorded earthquake. It prints each one's peak sway and
the strength that it needs to limit yielding, and ranks recordings against a target curve. It can also
take a station's two horizontal components together.

    stet build -o tmp/spectra
    python3 demo/make_quakes.py tmp/quakes    # eight made-up recordings

    tmp/spectra curves tmp/quakes/quake1.AT2 --ductility 4 --plot
    tmp/spectra curves tmp/quakes/quake1.AT2 -T 0.2 -T 1 --damping 0.02
    tmp/spectra rank tmp/quakes/* --target demo/target.txt --max-scale 3 --top 3
    tmp/spectra rank tmp/quakes/* --target demo/target.txt --top 3 --at-least 0.9

    # Here two recordings stand in for a station's two components.
    tmp/spectra curves tmp/quakes/quake1.AT2 --with tmp/quakes/quake2.AT2 -T 0.2 -T 1
    tmp/spectra rank tmp/quakes/* --pairs rotd50 --target demo/target.txt --top 3

`--help` after a command lists its options. The exit code is 2 for a bad option or file, and 3 if
output was lost.

## Input
A recording is a PEER AT2 file, or text with a time and an acceleration on each line, or with just an
acceleration and `--step SECONDS`. Text is in g, unless you give `--units mps2` or `--units gal`
(cm/s²). A target has a period and a pseudo-acceleration in g on each line. Columns are separated by
spaces or a comma, and `#` begins a comment. The recording's mean is removed as its offset.

A PEER file has to be in g, and say so on line 3. Notes begin at that line's first comma, period, or two
spaces between words, and never count. Before them, the first `IN`, `UNITS OF` or `IN UNITS OF` must be
followed by just `G`. So `ACCELERATION IN G, PGV IN UNITS OF CM/S` is accepted, and
`ACCELERATION (M/S2), PGA IN G` and `ARRAY G, IN UNITS OF G` are refused. **A line that wrongly says g can't
be noticed.** Nor can a unit that's given some other way, if a note follows with no such break, as in
`ACCELERATION (M/S2) PGA IN G`.

A recording with nothing at all after its last number is refused, since that number may be cut short.
A line break or a space is enough, or in columns a comment. A target needs none. **Columns that are cut
at the end of a line can't be noticed,** and are read as a shorter recording. Any evenly spaced first column is taken
for times, so sample numbers give a step of 1 s, and a target can pass for a recording. A target that's cut
short is used as it is, and a period that it gives twice counts twice.

## Curves
Each building is a mass on a damper and a spring. By default there are 200, with periods from 0.05 to
10 s and 5% damping. `--count` may be from 2 to 100000.

| Column | Meaning |
|-|-|
| `sway_m` | The peak sway relative to the ground, if the spring never yields |
| `psa_g`, `psv_m/s` | Pseudo-acceleration and pseudo-velocity: that sway times ω² and ω |
| `sample`, `time_s` | When the peak first occurs, counting from 0 at the first sample |
| `flag` | `short` if the period has fewer than 10 samples a cycle, and otherwise `ok` |

With `--ductility N`, the spring is elastic and then perfectly plastic, and a search finds the strength
that holds its peak sway to N times the sway at which it yields. A flagged period has `-` here.

| Column | Meaning |
|-|-|
| `strength_g` | That strength, as a fraction of the building's weight |
| `reduction` | `psa_g` over `strength_g` |
| `yielded_sway_m`, `yielded_sample` | The peak sway with that strength, and when it first occurs |
| `drift_m` | The permanent sway that's left when the recording ends |

Under 100 samples a cycle, the search cuts each step into 11 substeps, with the ground's acceleration as
a straight line between samples. Sway between samples then counts toward the ductility and
`yielded_sway_m`, so `reduction` may be under 1. `yielded_sample` is the sample nearest to that peak.

**Strengths are approximate,** because a spring only slips once a step or substep. Given the printed
strength, a model with far finer steps had a ductility this far from the chosen one:

| Samples a cycle | Sway is taken | Typically | Lowest | Highest |
|-:|-|-:|-:|-:|
| 10 | between samples too | 0.02% | -0.20% | +0.19% |
| 20 | between samples too | 0.007% | -0.06% | +0.05% |
| 49 | between samples too | 0.002% | -0.03% | +0.03% |
| 50 | between samples too | 0.002% | -0.03% | +0.02% |
| 99 | between samples too | 0.002% | -0.03% | +0.03% |
| 100 | at samples | 0.03% | -0.9% | +0.8% |
| 200 | at samples | 0.01% | -0.2% | +0.3% |

That's on 400 made-up recordings, half of them white noise, with damping from 0 to 0.9 and ductilities
from 2 to 8 (test/yielding.py). **These aren't bounds.** A steady, high tone can be much further off at
any period, and so can a brief, jagged recording at 100 samples a cycle or more. There, even one of the
demo's earthquakes was 2.3% over, with no damping (NOTES.md has figures). If it matters, interpolate
the recording to a far finer step first, such as a hundredth of its own.

The elastic columns are exact at the samples, but **their peaks are only taken there.** At 10 samples a
cycle, one between two may be 5% higher. And a building may sway further after a recording that ends
while the ground is still shaking, which only the shorter file of a pair gets to show. Where two swings are
nearly as large, `yielded_sample` may be in the wrong one, and `drift_m` has been off by 1.6% of the peak sway.

## Ranking
Each recording is scaled by the factor that brings it closest to the target. `misfit` is then the root
mean square of ln(target / scaled spectrum) over the target's periods, and the lowest ranks first. One
whose factor is above `--max-scale`, or below its inverse, is listed as refused. `short_periods` counts
the target's periods that are too short for the recording.

A name that's given more than once counts once, at its first place. Only names that are spelled alike
are the same: a copy of `a.txt`, or `./a.txt`, is another recording. So one recording can fill two places, or
be paired with itself.

Names are printed as they were given, apart from what can't be shown. In a ranking and in a message about a
file, a byte that isn't UTF-8 is spelled as in `G\x{f6}l.AT2`, and a control character or a direction mark
as `\u{9}` is for a tab. A name's own backslash before `x{` or `u{` is `\u{5c}`.

### A floor for the mean
Each scale is fitted alone, so the selection's mean dips under the target. `--at-least FRACTION`, above 0
and at most 2, multiplies every selected scale by one factor. It's the least that leaves the arithmetic
mean of the scaled spectra nowhere under that fraction of the target, and is never under 1. Short periods
count, and pairs go by the curve that's matched. The example at the top prints:

    # allowed scale 0.25 to 4
    # at least 0.9 of the target: met, scales times 1.08, lowest at 0.8 s
    rank   scale  misfit  short_periods  recording
       1  2.7664  0.2432              0  tmp/quakes/quake6.AT2
    ...

The period is where the mean is the smallest fraction of the target, and the first in the target if
several tie. `scale` has the multiplied scales. The misfits, the order and the refused recordings' scales
are still those of each one's own best fit.

The line says `not met` if nothing is selected, or **if the factor would take a scale over
`--max-scale`.** The ranking is then printed with its own scales, and the exit code is still 0. Raising
`--max-scale` may meet the floor, but it may also select other recordings. `met` says nothing of the periods
between the target's, and may rest on periods that are too short.

## Pairs
`curves FIRST --with SECOND` gives curves that don't depend on how the sensor pointed. Each file loses
its own offset, and then the shorter goes on with still ground. Their steps may be up to 0.1% apart, and
the longer serves both.

If both files give times, and their first times are more than half of the longer step apart, both commands
stop with exit code 2, even if one file is silent. In any other pair, the first samples are taken as
simultaneous. **So a late start can't be noticed in a PEER file, in one with no times or a partner that has
none, or if each file's times count from its own first sample.**

The same elastic building sways by x under the first file and y under the second. Each whole angle from
0 to 179 degrees has a peak size of x·cos(angle) + y·sin(angle), as a pseudo-acceleration.

| Column | Meaning |
|-|-|
| `psa1_g`, `psa2_g` | The peaks at 0 and 90 degrees, which are the two components' |
| `rotd50_g` | The mean of the middle two of the 180 peaks |
| `rotd100_g` | The greatest of them |
| `angle_deg` | The lowest angle that has it |
| `sample`, `time_s` | When that angle first peaks |

`--plot` draws both RotD curves. A pair has no `--ductility`.

`rank --pairs rotd50` or `--pairs rotd100` takes the files two at a time, and matches that curve. A pair
has one scale and one place. If it's given again, in either order, it counts once. A missing file would
shift every later pair, so the run stops for an odd number of names, a name that's paired with itself, or
one that has two partners. Two missing files can't be noticed.

A pair with a dead channel is listed as refused, whatever scale it needs, though `curves` prints it. It
`has a silent component` if one file's samples are all equal. It `has a nearly silent component` if one
file's peak ground acceleration, without its offset, is under a hundredth of the other's. **A dead channel
can't be noticed if its noise, a drift or a single spike reaches that hundredth,** or if it died partway.
Two channels that flicker alike, or a file that's ranked alone, are only refused for the scale they need.

## Speed
Buildings run in SIMD lanes of 64-bit floats, on all cores. `demo/make_load.py` writes some heavy jobs,
and `demo/time_load.sh` times them. On four cores with AVX-512, with the files in the system's cache:

| Job | Time | Memory |
|-|-|-|
| 60 runs of `curves` with the search, at 500 periods, on 8,000 to 60,000 samples | 5.7 s | 38 MB |
| The same with `--from 0.5`, so that no period needs substeps | 1.6 s | 7 MB |
| `rank --top 11` of 10,000 recordings (1.9 GB) against 100 periods | 0.63 s | 20 MB |
| The same files as 5,000 pairs, with `--pairs rotd50` | 5.4 s | 24 MB |

Substeps are costly on a very long recording. With 2 million samples and the default periods, the search
takes 7 s and 660 MB, or with no damping 3 minutes and 1.6 GB.

Pairs take as long with `rotd100`, or without `--top`. They're slower if few sways can be left out: that
job takes 22 s with no damping, and 16 s if each pair's components are alike.

`--at-least` adds little time, but keeps the curves: 16 MB more for those 10,000 without `--top`.

Four shortcuts make that possible. Each leaves what it can't settle to exact code, so as to print
just what the plain versions would.
- **The search** (src/trials.stet) steps a trial only while a spring may be yielding, and jumps over
  the rest. A trial that rounding could decide is run exactly, and so is the one that's printed.
- **Ranking** (src/screening.stet) first estimates a spectrum, with a bound on its error. That's
  enough for a recording that's clearly outranked, or clearly refused. It needs `--top`, and without
  that the job takes 1.6 s.
- **Pairs** (src/pair_shaker.stet) only try the sways that are far enough from rest to raise a peak, and
  only at the angles where they could. Trying them all takes 30 times as long.
- **Reading** (src/intake.stet) converts eight numbers at once. A pipe, a damaged file, or columns
  with blank lines or comments below the top go to the slower, plain reader.

## What's proved
The proofs cover runs that finish, and end at the numbers that are handed over for printing. Converting
those to meters and seconds, and rounding them to five digits, is only tested. So is that src/main.stet
gives each part the right file and options, and passes on its answer.

"The plain version" shakes one building at a time (src/plain.stet), and for a pair tries every angle at
every sample (src/plain_pair.stet). **That it moves as a real spring and mass would is only tested.**
- **Peaks.** Each period gets the plain version's peak and sample for its own building, to the last bit.
- **Silence.** A recording is silent if its samples are all exactly equal. Every peak, sample and drift
  is then exactly zero, with or without yielding. Two silent files give zero as a pair, too.
- **Flags.** Every period of up to 9.999 time steps is flagged, and none of 10 or more. Just the
  flagged periods have no strength. `short_periods` counts them for each selected recording.
- **Strengths.** With the strength that's found, the plain version stays within the chosen ductility, and
  gives the reported sway, sample and drift. A real building may yield more (see Curves). The quick
  search's ductility is checked on every call, and a slower, proved search takes over if it's too high.
  That the quick search's strength is no higher than it needs to be is only tested. Nothing proves that
  every stronger spring stays within the ductility too.
- **Substeps.** The search uses them at every unflagged period of up to 99.99 time steps, and at none
  of 100 or more. They go through every sample, and `yielded_sample` is the one nearest to the peak. That
  they follow a straight line between samples is only tested.
- **Making a pair.** No pair has steps over 0.100001% apart, or first times that are over half of the longer
  step apart by more than rounding (a millionth of that step, or 1e-15 of the times). Recordings with steps
  up to 0.1% apart make a pair, if they start within that half step or one has no times. The longer step
  serves both and decides the flags, and the shorter file goes on with still ground. That the first times
  are rightly read from the files is only tested.
- **A pair's peaks.** Each period gets the plain version's peaks, angle and sample, to the last bit.
  RotD100 is never under RotD50, `psa1_g` or `psa2_g`. Unless a sway overflows, those two are each
  component's peak at the pair's step and length, which may differ from its `psa_g` alone. That no sway
  overflows, and that each angle has the right sine and cosine, is only tested.
- **Selection.** A recording or pair is only selected on its exact curve, and with a scale in the allowed
  range. An allowed one is only left out if `--top` is filled by others that match at least as well.
  Working out a scale and a misfit is only tested, and so is the error bound of an estimate that's used
  to outrank or refuse a recording.
- **Order.** The best come first, and each that's listed as refused has a scale outside the allowed
  range. That all of those are listed, and that ties keep the command line's order, is only tested.
- **Ranking pairs.** A pair never has an allowed scale if a component is silent, or if one's peak ground
  acceleration is over 100.000001 times the other's. It's only found to be nearly silent if neither is
  silent and one's is over 100 times the other's. That a good list of pairs is accepted, and that the chosen
  RotD curve is the one that's matched, is only tested.
- **Names.** The list to be ranked has every name that was given, and none twice. In pairs, each has the
  partner that it was given. As many are judged as that list has. That each keeps its first place and
  name, is printed no more than once, and is spelled like no other, is only tested.
- **The floor.** When it's `met`, the mean at the lifted scales is at least 0.999999 of the floor at each
  of the target's periods. That's proved for up to a million recordings, with peaks and target levels
  from 1e-12 to 1e9 g and a fraction of at least 1e-12. That the curves in the mean are the ones that
  were matched is only tested.
- **The floor's factor.** Every selected scale is multiplied by the same factor, and stays in the allowed
  range. The factor is just what's needed where the mean is the smallest fraction of the target, and never
  under 1. That period is the one that's named, or the first of any that tie before rounding. The floor is
  `not met` only if nothing is selected, or the factor would take a scale over the limit.
- **Reading.** No sample that's read is over 1e9 g in size, or NaN. The check of a PEER file's count passes
  only as many samples as were declared. The check of times passes only even ones, to within the rounding
  that NOTES.md allows. The rest is only tested: that every file gets its check, that the right numbers,
  step and units are found in the text, and that a good file is accepted and one that's cut inside a
  number is refused.

## What's checked as it runs
A building's coefficients have to be from -10 to 10, which the proof about silence relies on, and a
strength can't be negative or NaN. The program would stop if one weren't. Tests find no coefficient
much over 2.

## What's only tested
- The motion agrees with textbook answers, with a fine-step model of Newton's law, and with a separate
  solution in Python. Elastic sway is exact at the samples, apart from rounding. A yielding spring's is
  as close as the table above says. The recordings are all made up.
- A pair's peaks, angle and sample agree with a separate solution in Python. Turning the sensor by whole
  degrees changes neither RotD, apart from rounding.
- The quick search finds the plain search's strengths, to the last bit, and screening changes nothing
  that's printed. Both rely on error bounds that were worked out by hand. Those are tested on up to
  60,000 samples, or 660,000 substeps, with no damping and with the shaking that's hardest on rounding.
- The quick reader gives the plain reader's samples, to the last bit, and a bad number is refused.
- The removal of an offset from a recording that isn't silent, the handling of options, and all that's
  printed.
