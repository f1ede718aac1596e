# spectra
Shakes hundreds of idealized buildings with a recorded earthquake. It prints each one's peak sway and
the strength that it needs to limit yielding, and ranks recordings against a target curve.

    stet build -o tmp/spectra
    python3 demo/make_quakes.py tmp/quakes    # eight made-up recordings

    tmp/spectra curves tmp/quakes/quake1.AT2 --ductility 4 --plot
    tmp/spectra curves tmp/quakes/quake1.AT2 -T 0.2 -T 1 --damping 0.02
    tmp/spectra rank tmp/quakes/* --target demo/target.txt --max-scale 3 --top 3

`--help` after a command lists its options. The exit code is 2 for a bad option or file, and 3 if
output was lost.

## Input
A recording is a PEER AT2 file, or text with a time and an acceleration on each line, or with just an
acceleration and `--step SECONDS`. Text is in g, unless you give `--units mps2` or `--units gal`
(cm/s²). A target has a period and a pseudo-acceleration in g on each line. Columns are separated by
spaces or a comma, and `#` begins a comment. The recording's mean is removed as its offset.

## Curves
Each building is a mass on a damper and a spring. By default there are 200, with periods from 0.05 to
10 s and 5% damping.

| Column | Meaning |
|-|-|
| `sway_m` | The peak sway relative to the ground, if the spring never yields |
| `psa_g`, `psv_m/s` | Pseudo-acceleration and pseudo-velocity: that sway times ω² and ω |
| `sample`, `time_s` | When the peak first occurs, counting from 0 at the first sample |
| `flag` | `short` if the period has fewer than 10 samples a cycle, and otherwise `ok` |

With `--ductility N`, the spring is elastic and then perfectly plastic, and a search finds the strength
that holds its peak sway to N times the sway at which it yields. A flagged period has `-` here.

| Column | Meaning |
|-|-|
| `strength_g` | That strength, as a fraction of the building's weight |
| `reduction` | `psa_g` over `strength_g` |
| `yielded_sway_m`, `yielded_sample` | The peak sway with that strength, and when it first occurs |
| `drift_m` | The permanent sway that's left when the recording ends |

## Ranking
Each recording is scaled by the factor that brings it closest to the target. `misfit` is then the root
mean square of ln(target / scaled spectrum) over the target's periods, and the lowest ranks first. One
whose factor is above `--max-scale`, or below its inverse, is listed as refused. `short_periods` counts
the target's periods that are too short for the recording.

## Speed
Buildings run in SIMD lanes of 64-bit floats, on all cores. `demo/make_load.py` writes two heavy jobs,
and `demo/time_load.sh` times them. On four cores with AVX-512, with the files in the system's cache:

| Job | Time | Memory |
|-|-|-|
| 60 runs of `curves` with the search, at 500 periods, on 8,000 to 60,000 samples | 1.2 s | 7 MB |
| `rank --top 11` of 10,000 recordings (1.9 GB) against 100 periods | 0.65 s | 19 MB |

Three shortcuts make that possible. Each leaves what it can't settle to exact code, so what's printed
is what the plain versions would print.
- **The search** (src/trials.stet) steps a trial only while a spring may be yielding, and jumps over
  the rest. A trial that rounding could decide is run exactly, and so is the one that's printed.
- **Ranking** (src/screening.stet) first estimates a spectrum, with a bound on its error. That's
  enough for a recording that's clearly outranked, or clearly refused. It needs `--top`, and without
  that the job takes 1.6 s.
- **Reading** (src/intake.stet) converts eight numbers at once. A pipe, a damaged file, or columns
  with blank lines or comments below the top go to the slower, plain reader.

## What's proved
- A recording whose fitted scale is outside the allowed range is never selected. Of the rest that
  screening passes on, as many as were asked for are selected, best first, and none that's left out
  has a lower misfit. That screening drops only outranked ones is only tested.
- Every period of up to 9.999 time steps is flagged, and none of 10 or more.
- A recording whose samples are all equal is exactly zero once its offset is removed.
- The search returns either the elastic strength, or one whose trial stayed within the ductility. It
  checks that on every call. The trial leaves out the parts of the recording before any spring yields
  and after the last does, and that this changes nothing is only tested.

## What's only tested
- The vector code gives the same peaks, samples and drifts as the plain version in src/plain.stet, to
  the last bit, and still ground gives exactly zero response.
- The quick search finds the plain search's strengths, and the quick reader the plain reader's
  samples, to the last bit. Screening changes nothing that's printed. The search and the screening
  rely on bounds on rounding that were worked out by hand.
- The motion agrees with textbook answers, with a fine-step model of Newton's law, and with a separate
  solution in Python. Elastic sway is exact at the samples, apart from rounding. A yielding spring's is
  within 6% of the model's at 10 samples a cycle, and 0.5% at 50. The recordings are all made up.
- A strength 0.002% below the one that's found yields too much.
- Reading files, working out a recording's scale and misfit, and all that's printed.
