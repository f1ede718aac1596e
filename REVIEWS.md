# Reviews

## 2027-01-07, at 7142046
One small bug, in strengths. None was found in `--at-least`, pairs, ranking or reading.

### Bug: a building can yield more than 2% too much on an earthquake-like recording
The input is one of the demo's earthquakes, 40 s long, at 50 samples a second:

    python3 -B -c "import demo.make_quakes as m; m.STEP = 0.02; m.write('tmp/q.AT2', m.quake(552, 2000))"
    tmp/main curves tmp/q.AT2 -T 1.3576 --ductility 8

- **The right answer** is a strength of about 0.005875, which gives a ductility of 8.00. Rule 4 in NOTES.md
  allows up to 8.16, and this is neither a steady tone nor a brief, jagged recording.
- **The program** prints 0.0058212, flagged `ok`. A building that strong reaches 8.17, which is 2.2% over.
  The model in test/yielding.py says so, and so does one with 100,000 steps a cycle, whether or not sway
  between samples counts.
- Seed 952, with `-T 1.0129 --ductility 4 --damping 0.02`, gives 0.0077643 rather than 0.007813, and
  reaches 4.089.

It's rare, and only just over. At a step of 0.02 s, 13 of 615,000 strengths were over 2%, all at 50 to 68
samples a cycle, and the worst was 2.3%. None of a million was at steps of 0.01 and 0.005 s.

### For the owner to decide
Each of these follows the written rules, but could hurt a user. The files are the demo's.
1. **A dead channel that flickers is selected.** Only a file whose samples are all equal is silent. With
   a partner that flips at random between 0 and 1e-6 g, quake6 is selected by `--pairs rotd50`, at a scale
   of 3.6224 and with no warning.
2. **`not met` doesn't say why** (the open question in NOTES.md). All eight with `--at-least 0.9` give
   `not met` and exit code 0, because the last one selected would need 4.1344. `--max-scale 4.38` meets it
   with the same five, but nothing that's printed says so.
3. **Columns that are cut at the end of a line give a curve.** The first 1,000 of quake1's 8,000 lines give
   0.112 g at 1 s, not 0.376. Its peak is at the last sample, so the building was still swinging, and the
   flag is `ok`. A pair takes that file too, though its partner is eight times as long.
4. **One recording can fill two places.** With a link to quake6, `--top 2 --at-least 0.9` selects both, and
   says `met` for a mean of one recording. `quake6.AT2 ./quake6.AT2` is also taken as a pair.
5. **Two missing files shift the pairs unnoticed.** Without quake2 and quake3, quake1 + quake4 ranks first.
6. **`met` can rest on periods that are too short.** Every 20th sample of quake1 meets the floor, with 8 of
   the target's 12 periods too short. Only `short_periods` shows it.
7. **Any evenly spaced first column is taken for times.** A target with periods 0.05 s apart is selected as
   a recording if it's among the names, as with `*.txt`. Sample numbers give a step of 1 s, even with
   `--step 0.005`.

### What was tried
All the recordings were made up, as there are no real ones here.
- 10,000 rankings with `--at-least`, against a separate solution for the selection, order, scales, misfits,
  refusals, factor and lowest period. They mixed single files and both kinds of pair, formats, units, steps,
  unsorted targets, ties, silent files, repeated names, `--top`, `--max-scale` and damping from 0 to 0.99.
- Two million strengths against a fine-step model, which found the bug. For 1,200 more, stronger springs
  were tried too, and none yielded more than 0.2% too much.
- Elastic peaks between samples, at 10 to 12 samples a cycle. They were up to 5.4% higher, about as
  README.md warns.
- 40,000 damaged or cut files, each read as a file and through a pipe. The two readers always agreed, and
  neither panicked.
- The edges of `--at-least`, odd file names, a folder, a file doubled, one replaced while in use, the
  program's own output as a recording and as a target, and a full disk.
- A pair of 2 million samples, 100,000 periods, periods of 1e-9 and 1e9 s, a ductility of 1e9 and damping
  just under 1. None took over 11 s.
