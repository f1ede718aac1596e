# spectra
Shakes hundreds of idealized buildings with a recorded earthquake. It prints each one's peak sway and
the strength that it needs to limit yielding, and ranks recordings against a target curve.

    stet build -o tmp/spectra
    python3 demo/make_quakes.py tmp/quakes    # eight made-up recordings

    tmp/spectra curves tmp/quakes/quake1.AT2 --ductility 4 --plot
    tmp/spectra curves tmp/quakes/quake1.AT2 -T 0.2 -T 1 --damping 0.02
    tmp/spectra rank tmp/quakes/* --target demo/target.txt --max-scale 3 --top 3

`--help` after a command lists its options. The exit code is 2 for a bad option or file, and 3 if
output was lost.

## Input
A recording is a PEER AT2 file, or text with a time and an acceleration on each line, or with just an
acceleration and `--step SECONDS`. Text is in g, unless you give `--units mps2` or `--units gal`
(cm/s²). A target has a period and a pseudo-acceleration in g on each line. Columns are separated by
spaces or a comma, and `#` begins a comment. The recording's mean is removed as its offset.

## Curves
Each building is a mass on a damper and a spring. By default there are 200, with periods from 0.05 to
10 s and 5% damping.

| Column | Meaning |
|-|-|
| `sway_m` | The peak sway relative to the ground, if the spring never yields |
| `psa_g`, `psv_m/s` | Pseudo-acceleration and pseudo-velocity: that sway times ω² and ω |
| `sample`, `time_s` | When the peak first occurs, counting from 0 at the first sample |
| `flag` | `short` if the period has fewer than 10 samples a cycle, and otherwise `ok` |

With `--ductility N`, the spring is elastic and then perfectly plastic, and a search finds the strength
that holds its peak sway to N times the sway at which it yields. A flagged period has `-` here.

| Column | Meaning |
|-|-|
| `strength_g` | That strength, as a fraction of the building's weight |
| `reduction` | `psa_g` over `strength_g` |
| `yielded_sway_m`, `yielded_sample` | The peak sway with that strength, and when it first occurs |
| `drift_m` | The permanent sway that's left when the recording ends |

## Ranking
Each recording is scaled by the factor that brings it closest to the target. `misfit` is then the root
mean square of ln(target / scaled spectrum) over the target's periods, and the lowest ranks first. One
whose factor is above `--max-scale`, or below its inverse, is listed as refused. `short_periods` counts
the target's periods that are too short for the recording.

## Speed
Buildings run 24 at a time in SIMD lanes of 64-bit floats, on all cores. On four cores with AVX-512, a
recording of 60,000 samples takes 0.01 s at 500 periods, or 0.4 s with the strength search. Ranking
2,000 such files against 12 periods takes 1 s.

## What's proved
- A recording whose fitted scale is outside the allowed range is never selected. Of the rest, as many
  as were asked for are selected, best first, and none that's left out has a lower misfit.
- Every period of up to 9.999 time steps is flagged, and none of 10 or more.
- A recording whose samples are all equal is exactly zero once its offset is removed.
- The search returns either the elastic strength, or one whose trial stayed within the ductility. It
  checks that on every trial.

## What's only tested
- The vector code gives the same peaks, samples and drifts as the plain version in src/plain.stet, to
  the last bit, and still ground gives exactly zero response.
- The motion agrees with textbook answers, with a fine-step model of Newton's law, and with a separate
  solution in Python. Elastic sway is exact at the samples, apart from rounding. A yielding spring's is
  within 6% of the model's at 10 samples a cycle, and 0.5% at 50. The recordings are all made up.
- A strength 0.002% below the one that's found yields too much.
- Reading files, working out a recording's scale and misfit, and all that's printed.
