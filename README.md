# spectra
`spectra` tells you how hard a recorded earthquake shakes buildings of different natural periods. It drives
hundreds of idealized buildings, each a mass on a spring and a damper, with the recording. It prints each
one's peak sway, and the strength that it needs to limit yielding. It can also rank recordings by how well
they match a target curve, and take a station's two horizontal components together.

## Try it
Build the program, make up eight recordings, and shake three buildings with the first:

    stet build -o tmp/spectra
    python3 demo/make_quakes.py tmp/quakes
    tmp/spectra curves tmp/quakes/quake1.AT2 -T 0.04 -T 0.2 -T 1 --ductility 4

The last command prints:

    # 8000 samples, 0.005 s apart, damping 0.05
    # offset removed -1.2423e-07 g, peak ground acceleration 0.31647 g
    period_s    psa_g   psv_m/s      sway_m  sample  time_s  strength_g  reduction  yielded_sway_m  yielded_sample    drift_m  flag
        0.04  0.43515  0.027167  0.00017295    1120     5.6           -          -               -               -          -  short
         0.2  0.74125   0.23138   0.0073652    1271   6.355     0.32524     2.2791        0.012926            1441  0.0077841  ok
           1  0.37636   0.58741    0.093489    1754    8.77     0.10609     3.5477         0.10541            2978  -0.076215  ok

So a building with a period of 1 s sways 9.3 cm if it never yields. With a strength of 10.6% of its weight,
it sways four times as far as the point where it starts to yield.

| Column | Meaning |
|-|-|
| `sway_m` | The peak sway relative to the ground, if the spring never yields |
| `psa_g`, `psv_m/s` | Pseudo-acceleration and pseudo-velocity, which are that sway times ω² and ω |
| `sample`, `time_s` | When that peak first occurs, counting from 0 at the first sample |
| `strength_g` | With `--ductility N`, the strength that holds the sway to N times the yield point, as a fraction of the weight |
| `reduction` | `psa_g` over `strength_g` |
| `yielded_sway_m`, `yielded_sample` | The peak sway with that strength, and when it first occurs |
| `drift_m` | The permanent sway that's left when the recording ends |
| `flag` | `short` if the period has fewer than 10 samples a cycle, and then it gets no strength |

Without `-T`, there are 200 periods from 0.05 to 10 s. `--plot` draws the curves, and `--help` after a
command lists its other options. The exit code is 2 for a bad option or file, and 3 if output was lost.

A recording is a PEER AT2 file in g, or text with a time and an acceleration on each line. Text with just
accelerations needs `--step SECONDS`. Text is in g unless you give `--units mps2` or `--units gal` (cm/s²).
Spaces or a comma separate columns, and `#` begins a comment. The recording's mean is removed as its offset.

## Ranking recordings
A target has a period and a pseudo-acceleration in g on each line. This command finds the best three matches:

    tmp/spectra rank tmp/quakes/* --target demo/target.txt --top 3

It prints:

    # allowed scale 0.25 to 4
    rank    scale  misfit  short_periods  recording
       1   2.5615  0.2432              0  tmp/quakes/quake6.AT2
       2   1.3576  0.2594              0  tmp/quakes/quake1.AT2
       3  0.94306  0.2919              0  tmp/quakes/quake5.AT2
    # refused: tmp/quakes/quake2.AT2 needs a scale of 7.1736
    # refused: tmp/quakes/quake3.AT2 needs a scale of 4.3811
    # refused: tmp/quakes/quake8.AT2 needs a scale of 10.204

Each recording gets the scale that brings it closest to the target, and is refused if that's above
`--max-scale` or below its inverse. `misfit` is the root mean square of ln(target / scaled spectrum), and
`short_periods` counts the target's periods that are too short for the recording.

The selection's mean may dip under the target. `--at-least 0.9` multiplies every selected scale by the least
factor that keeps the mean at or above 0.9 of the target, and says that this floor is `met`. If nothing is
selected, or a scale would go over `--max-scale`, it says `not met` and changes no scale.

## Pairs
`curves FIRST --with SECOND` takes a station's two components, and finds the peak along each whole angle
from 0 to 179 degrees. `rotd50_g` is the median of those peaks and `rotd100_g` is the greatest, so neither
depends on how the sensor pointed. `angle_deg`, `sample` and `time_s` say where and when the greatest occurs,
and `psa1_g` and `psa2_g` are the components' own peaks. A pair has no `--ductility`.

`rank --pairs rotd50` or `--pairs rotd100` takes the files two at a time, and matches that curve. It refuses
a pair with a dead channel: one that's silent, or shakes under a hundredth as hard as its partner. Both
commands stop if a pair's steps are over 0.1% apart, or its first times are over half a step apart.

## What it can't notice
- **Wrong units.** It believes a PEER file that wrongly says g. It also misses a unit that's given in another
  way just before a note, as in `ACCELERATION (M/S2) PGA IN G`.
- **Cut files.** Columns that are cut at the end of a line are read as a shorter recording, even beside a far
  longer partner. A target that's cut short anywhere is used as it is.
- **The wrong numbers.** Any evenly spaced first column is taken for times. So sample numbers give a step of
  1 s, even with `--step`, and a target can pass for a recording. A period that a target gives twice counts
  twice.
- **Peaks that the samples miss.** Elastic peaks are only taken at the samples, and at 10 a cycle one between
  them may be about 5% higher. A building may also sway further after the recording ends, which only the
  shorter file of a pair gets to show.
- **The same recording twice.** A copy, a link or `./a.txt` is another recording than `a.txt`. It can fill a
  second place in a ranking and its mean, or be paired with the first.
- **Two missing files.** They shift the pairs that come between them, and still leave an even number of names.
- **A late start.** A pair's files are taken to start together if either has no times, as a PEER file hasn't,
  or if each counts from its own first sample.
- **Some dead channels.** One passes if it died partway, or if its noise, a drift or a spike reaches a
  hundredth of its partner's peak. Two that flicker alike, or one that's ranked alone, are only refused for the
  scale that they need.
- **Gaps in the floor.** `met` says nothing of the periods between the target's, and may rest on short periods.

**Strengths are approximate,** because a spring only slips once a step. Under 100 samples a cycle, each step is
cut into 11 substeps. On 400 made-up recordings, with damping from 0 to 0.9 and ductilities from 2 to 8
(test/yielding.py), a building with the printed strength had a ductility this far from the chosen one:

| Samples a cycle | Sway is taken | Typically | Lowest | Highest |
|-:|-|-:|-:|-:|
| 10 | between samples too | 0.02% | -0.20% | +0.19% |
| 20 | between samples too | 0.007% | -0.06% | +0.05% |
| 49 | between samples too | 0.002% | -0.03% | +0.03% |
| 50 | between samples too | 0.002% | -0.03% | +0.02% |
| 99 | between samples too | 0.002% | -0.03% | +0.03% |
| 100 | at samples | 0.03% | -0.9% | +0.8% |
| 200 | at samples | 0.01% | -0.2% | +0.3% |

**These aren't bounds.** A steady, high tone or a brief, jagged recording can be much further off, and one of
the demo's earthquakes was 2.3% over (NOTES.md lists the known limits). `drift_m` has been off by 1.6% of the
peak sway, and `yielded_sample` is sometimes in the wrong swing. If it matters, interpolate the recording to a far
finer step first, such as a hundredth of its own.

## What's proved, and what's only tested
The proofs compare the fast code with a plain version that shakes one building at a time (src/plain.stet and
src/plain_pair.stet). They cover runs that finish, up to the numbers that are handed over for printing.

These are **proved:**
- Every elastic peak, its sample and a pair's angle are the plain version's, to the last bit. RotD100 is never
  under RotD50, `psa1_g` or `psa2_g`.
- A recording whose samples are all equal gives exactly zero, and so does a pair of those.
- Periods of up to 9.999 steps are flagged, and none of 10 or more. Just the flagged ones have no strength.
- With the strength that's found, the plain version stays within the ductility, and gives the reported sway and
  drift. The quick search's answer is checked on every call, and a proved search takes over if it fails.
- Two recordings make a pair just if their steps and starts agree, apart from rounding at the limits. A pair
  with a silent or nearly silent component is refused.
- The list to be ranked has every name once, with the partner that it was given.
- Whatever is selected has an allowed scale, and the best come first. One that was fitted exactly with an allowed
  scale is only left out if `--top` is filled by others that match at least as well.
- The floor's factor is just what the lowest period needs, or 1, and keeps every scale allowed. When it's `met`,
  the mean is at least 0.999999 of the floor, for up to a million recordings, peaks and levels from 1e-12 to
  1e9 g, and a fraction of at least 1e-12.
- No sample that's read is NaN or over 1e9 g, and the checks of a file's count and times pass no bad ones.

These are **only tested,** and all the recordings in the tests are made up:
- The plain version moves as a real spring and mass would. It's compared with textbook answers, a fine-step
  model of Newton's law and a separate solution in Python.
- A strength is no higher than it needs to be. Nothing proves that every stronger spring holds too.
- Offsets, substeps, the angles' sines and cosines, scales and misfits are worked out rightly, and nothing
  overflows.
- The estimates that outrank or refuse a recording under `--top` change nothing that's printed. They rely on
  error bounds that were worked out by hand, and are tested on up to 60,000 samples.
- Every file gets its checks, its numbers, step, start and units are read rightly, and a good file or list of
  pairs is accepted.
- Each part gets the right files, options and curves, and its answers are converted, rounded and printed
  rightly, with ties in order and no two names spelled alike.

A building's coefficients and strength are also checked to be in range as the program runs.

## Speed
Buildings run in SIMD lanes on all cores. `demo/make_load.py` writes some heavy jobs, and `demo/time_load.sh`
times them. These figures are for four cores with AVX-512:

| Job | Time | Memory |
|-|-|-|
| 60 runs of `curves --ductility`, at 500 periods, on 8,000 to 60,000 samples | 5.7 s | 38 MB |
| `rank --top 11` of 10,000 recordings (1.9 GB) against 100 periods | 0.63 s | 20 MB |
| The same files as 5,000 pairs | 5.4 s | 24 MB |

No damping makes pairs about four times as slow. Substeps are costly on a very long recording: 2 million
samples take 7 s and 660 MB, or with no damping 3 minutes and 1.6 GB.

## Working on it
NOTES.md has the rules that must always hold, and the finer ones that this page leaves out. src/main.stet has
the options, src/spectrum.stet works out the curves, and src/rounds.stet ranks a library. The speed comes from
shortcuts in src/trials.stet (the search), src/screening.stet (ranking), src/pair_shaker.stet (pairs) and
src/intake.stet (reading), each of which leaves what it can't settle to exact code.

A module's tests are beside it, and the commands' are in src/commands, by subject. `stet prove` and
`stet test --scripts` check everything.
