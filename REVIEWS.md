# Reviews

## 2027-01-07, at 7142046
One small bug, in strengths. None was found in `--at-least`, pairs, ranking or reading.

### Bug: a building can yield more than 2% too much on an earthquake-like recording
The input is one of the demo's earthquakes, 40 s long, at 50 samples a second:

    python3 -B -c "import demo.make_quakes as m; m.STEP = 0.02; m.write('tmp/q.AT2', m.quake(552, 2000))"
    tmp/main curves tmp/q.AT2 -T 1.3576 --ductility 8

- **The right answer** is a strength of about 0.005875, which gives a ductility of 8.00. Rule 4 in NOTES.md
  allows up to 8.16, and this is neither a steady tone nor a brief, jagged recording.
- **The program** prints 0.0058212, flagged `ok`. A building that strong reaches 8.17, which is 2.2% over.
  The model in test/yielding.py says so, and so does one with 100,000 steps a cycle, whether or not sway
  between samples counts.
- Seed 952, with `-T 1.0129 --ductility 4 --damping 0.02`, gives 0.0077643 rather than 0.007813, and
  reaches 4.089.

It's rare, and only just over. At a step of 0.02 s, 13 of 615,000 strengths were over 2%, all at 50 to 68
samples a cycle, and the worst was 2.3%. None of a million was at steps of 0.01 and 0.005 s.

### For the owner to decide
Each of these follows the written rules, but could hurt a user. The files are the demo's.
1. **A dead channel that flickers is selected.** Only a file whose samples are all equal is silent. With
   a partner that flips at random between 0 and 1e-6 g, quake6 is selected by `--pairs rotd50`, at a scale
   of 3.6224 and with no warning.
2. **`not met` doesn't say why** (the open question in NOTES.md). All eight with `--at-least 0.9` give
   `not met` and exit code 0, because the last one selected would need 4.1344. `--max-scale 4.38` meets it
   with the same five, but nothing that's printed says so.
3. **Columns that are cut at the end of a line give a curve.** The first 1,000 of quake1's 8,000 lines give
   0.112 g at 1 s, not 0.376. Its peak is at the last sample, so the building was still swinging, and the
   flag is `ok`. A pair takes that file too, though its partner is eight times as long.
4. **One recording can fill two places.** With a link to quake6, `--top 2 --at-least 0.9` selects both, and
   says `met` for a mean of one recording. `quake6.AT2 ./quake6.AT2` is also taken as a pair.
5. **Two missing files shift the pairs unnoticed.** Without quake2 and quake3, quake1 + quake4 ranks first.
6. **`met` can rest on periods that are too short.** Every 20th sample of quake1 meets the floor, with 8 of
   the target's 12 periods too short. Only `short_periods` shows it.
7. **Any evenly spaced first column is taken for times.** A target with periods 0.05 s apart is selected as
   a recording if it's among the names, as with `*.txt`. Sample numbers give a step of 1 s, even with
   `--step 0.005`.

### What was tried
All the recordings were made up, as there are no real ones here.
- 10,000 rankings with `--at-least`, against a separate solution for the selection, order, scales, misfits,
  refusals, factor and lowest period. They mixed single files and both kinds of pair, formats, units, steps,
  unsorted targets, ties, silent files, repeated names, `--top`, `--max-scale` and damping from 0 to 0.99.
- Two million strengths against a fine-step model, which found the bug. For 1,200 more, stronger springs
  were tried too, and none yielded more than 0.2% too much.
- Elastic peaks between samples, at 10 to 12 samples a cycle. They were up to 5.4% higher, about as
  README.md warns.
- 40,000 damaged or cut files, each read as a file and through a pipe. The two readers always agreed, and
  neither panicked.
- The edges of `--at-least`, odd file names, a folder, a file doubled, one replaced while in use, the
  program's own output as a recording and as a target, and a full disk.
- A pair of 2 million samples, 100,000 periods, periods of 1e-9 and 1e9 s, a ductility of 1e9 and damping
  just under 1. None took over 11 s.

## 2027-01-07, second review, at f6d7f49
Two small bugs, both on unusual input. The code hasn't changed, so the bug and gaps above are still open.
The commands use the demo's files, from `python3 -B demo/make_quakes.py tmp/q`.

### Bug: a PEER file that isn't in g is read as g, if a note after its unit says `UNITS OF G`

    sed '3s|.*|ACCELERATION IN M/S/S, PGA IN UNITS OF G|' tmp/q/quake1.AT2 > tmp/si.AT2
    tmp/main curves tmp/si.AT2 -T 1

- **The right answer** is to refuse line 3, with exit code 2, since the file says that its samples are in
  m/s². It's refused without the note, or with `IN UNITS OF M/S/S` before the note. In g, its peak is 0.038378.
- **The program** prints 0.37636 g, flagged `ok`, which is 9.8 times too high. `--units mps2` changes
  nothing. `rank` selects quake2 in m/s² with that line at a scale of 0.7315, though it really needs 7.1736
  and should be refused. A file of `VELOCITY IN CM/SEC, PGA IN UNITS OF G` gives a curve too.

I made those lines up, and don't know of a database that writes them.

### Bug: a ranking lists the same name twice, for files whose names aren't UTF-8
These are Göl and Gül in Latin-1, as an old archive may have them:

    mkdir tmp/n; cp tmp/q/quake1.AT2 tmp/n/$'G\xf6l.AT2'; cp tmp/q/quake6.AT2 tmp/n/$'G\xfcl.AT2'
    tmp/main rank tmp/n/* --target demo/target.txt

- **The right answer** has two names that can be told apart. Rule 8 in NOTES.md says that none is listed
  twice, and the user has to know which file takes which scale.
- **The program** ranks both rightly, but prints `tmp/n/G�l.AT2` for each, byte for byte, with scales of 2.5615
  and 1.3576. No file has that name. Chinese names in GBK come out unreadable too.

### For the owner to decide
8. **A pair's start times are ignored, even where both files give them.** Take quake1 and quake6 as columns
   of times and accelerations, and drop the second's first 2 s, keeping its times. It's then shaken 2 s early,
   and RotD50 at 0.1 s falls from 0.527 to 0.462 g, with no warning.
9. **A target that's cut short is used.** With `--top 3 --at-least 0.9`, the first 9 lines of demo/target.txt
   give `met`, though the mean is 0.86 of the whole target at 0.8 s. Without its last two bytes, 0.16 is read
   as 0.1, and quake4 is selected in place of quake5. The output doesn't say which periods were read.
10. **`met` says nothing of the periods between the target's.** In README.md's own example, the lifted mean
    is 0.84 of the design curve (0.48 g over the period) at 0.735 s. That's as the ticket asks, but it's the
    kind of dip that it set out to remove.
11. **A target may give a period twice, even with two levels.** Both count. Adding `1 0.24` to
    demo/target.txt, which has `1 0.48`, changes the best three, with no warning.
12. **Five digits can be too few for a strength, under a slow pulse.** This prints 0.11961, and a building
    that strong reaches 2.053, which is 2.7% over. 0.119613 would hold, and so would 0.11962.

        python3 -c "from math import *; [print(.12 * exp(-2 * (i / 5000 - 2)**2) * cos(tau * i / 5000)) for i in range(20000)]" > tmp/pulse
        tmp/main curves tmp/pulse --step 0.002 -T 0.02 --damping 0 --ductility 2

    It's a bug under rule 4 if such a pulse counts as earthquake-like, and otherwise a limit that the rule
    doesn't list. Of 90,000 strengths under pulses, 5 were over 2%, all with no damping. At 5% damping the
    worst was 1%.
13. **Sway after the recording ends is left out,** as README.md says, and isn't flagged. quake1's first
    1,700 samples give 0.0414 g at 3 s, and 0.0472 with still ground after them. So a pair's shorter file
    gets that sway, and its longer one doesn't.

### What was tried
All the recordings were made up. Besides the demo's kind, they had pulses, spikes, tones, sweeps, clipping,
coarse rounding, padding, a drifting or jumping offset, two events, or shaking only at the very end.
- 20,000 rankings of 400 such files, with and without `--top`, at periods from 0.001 to 2,000 s and damping
  from 0 to 0.999999. Screening never changed what was printed.
- 61,000 strengths against a fine-step model, with ductilities from 1 to 20. None yielded over 1% too much,
  and `drift_m` was within 1.6% of the peak sway. `yielded_sample` was in another swing for 34 of them.
- 7,000 files of up to 30,000 samples in many number formats and line endings, against Python's reading. Then
  42,000 that were damaged where the quick reader's 64 KB pieces meet, against the plain reader. No sample
  was seen to be misread.
- 3,000 plots. None panicked, and wherever the table's digits could place a mark or a `?`, it was there.
- Repeated and misplaced options, one core, 16 file descriptors, and a run without AVX-512 (under valgrind).
- An hour's recording that's nearly all quiet, a dead or far shorter partner, and README.md's advice to
  interpolate a hundredfold. The slowest took 10 s, or 30 s with no damping.
