# Notes

## Rules that must always hold
1. The peak sway that I'm given is what a damped spring and mass would do on my recording.
2. Each peak, the sample at which it occurs, and a pair's angle match a plain version that shakes one
   building at a time, and for a pair tries every angle at every sample.
3. A silent recording, or a pair of them, gives exactly zero response, whatever the offsets and lengths.
4. On an earthquake-like recording, at every period that has a strength, a building that strong yields
   no more than I chose, to within 2%, and one that's a little weaker yields more. The known limits are:
   - **Steady, high tones,** in which each slip's small error adds up. With 3,000 tones of 2 to 6 samples a
     cycle and up to 400 samples, buildings under 50 samples a cycle yielded up to 58% more than was
     chosen, those from 50 to under 100 up to 9% more, and those of 100 to 200 up to 12 times as much.
     With a tone of 10, it was 2%, 0.6% and 9%.
   - **Brief, jagged recordings,** which sway a building further between samples. The worst of 1,500 was
     24% over at 100 samples a cycle or more, and 0.5% over under 100.
   - **A slow pulse with no damping,** where five digits are too few for a strength. The worst that's
     known is 2.7% over with the printed 0.11961, where 0.119613 would hold:

         python3 -c "from math import *; [print(.12 * exp(-2 * (i / 5000 - 2)**2) * cos(tau * i / 5000)) for i in range(20000)]" > tmp/pulse
         tmp/spectra curves tmp/pulse --step 0.002 -T 0.02 --damping 0 --ductility 2

   - **A rare miss from 100 samples a cycle up,** where there are no substeps. On 6,000 of the demo's
     earthquakes, 5 of 1.1 million strengths at 100 to 200 samples a cycle were over 2%, all on one
     recording with no damping. With damping, the worst was 1.9%. This prints 0.0028225, and a building
     that strong reaches 8.18, which is 2.3% over:

         python3 -B -c "import demo.make_quakes as m; m.STEP = 0.02; m.write('tmp/q.AT2', m.quake(4278, 2000))"
         tmp/spectra curves tmp/q.AT2 -T 2.2916 --damping 0 --ductility 8

5. Every period that's too short for the sampling rate is flagged, and no other.
6. A recording or a pair that needs more than the allowed scaling is never selected, and no better match
   is passed over for a worse one. Nor does `--at-least` lift a scale over that limit: it says `not met`.
7. A file never gives a curve if it has a bad number, uneven times, more or fewer samples than it declares,
   or nothing after its last number. Nor does a PEER file whose own unit isn't g, whatever its notes say.
8. No name is listed twice in a ranking, and different file names are never spelled alike.
9. RotD100 is never under RotD50, or under either component's peak.
10. A pair with a silent or nearly silent component is never selected.
11. A pair whose steps are more than 0.1% apart, or whose start times disagree, never gives a curve. Nor is
    there a ranking of pairs from an odd number of names, a name that's paired with itself, or one that has
    two partners.
12. When `--at-least` says `met`, the mean of the listed recordings, at the listed scales, is nowhere under
    that fraction of the target, apart from rounding.

## Other rules
### Files and options
- A file's own time step and units win over `--step` and `--units`. `-T` wins over the range, whose
  `--count` may be from 2 to 100000.
- A file's step is the mean gap between its times. To allow for rounding, a gap may be 0.3 of a step
  off, and a time half a step off the even grid from the first to the last. Rounding to a quarter of a
  step always passes. Milliseconds at 512 samples a second don't, as they look like lost lines.
- A PEER file's line 3 is read as whole words, in either case, with spaces or tabs between them. Notes begin
  at its first comma, period, or two spaces between words. Before them, the first `IN`, `UNITS OF` or
  `IN UNITS OF` must be followed by just `G`, and not be in brackets. So `ACCELERATION IN G, PGV IN UNITS OF
  CM/S` is accepted, and `ACCELERATION (M/S2), PGA IN G`, `ARRAY G, IN UNITS OF G` and `(IN G)` are refused.
- If a word follows the step on a PEER file's line 4, it has to mean seconds, as `SEC` does.
- A line break or a space is enough after a recording's last number, or in columns a comment. A target needs
  none. If a file that lacks one has another fault too, the message names that fault.
- To keep the arithmetic finite, periods and steps are from 1e-9 to 1e9 s, and accelerations,
  ductilities and `--max-scale` are at most 1e9. So a target can't have a period of 0.
- In a ranking or a message, a name's byte that isn't UTF-8 is spelled as in `G\x{f6}l.AT2`, and a control
  character or a direction mark as `\u{9}` is for a tab. A name's own backslash before `x{` or `u{` is
  `\u{5c}`. Spaces and `+` are ordinary, so a name that ends with a space may look like another, and the pairs
  of `a + b` with `c` and of `a` with `b + c` get the same label.

### Curves
- Buildings are at rest at the first sample, and stop at the last. Damping is 5% by default, and a spring that
  yields is elastic and then perfectly plastic.
- To allow for rounded times, a period is flagged at 9.999 steps or fewer, and has substeps at 99.99 or
  fewer. One of just 10 may still be flagged in a file of under 5,000 samples, if its times are rounded to
  a large part of a step.
- Substeps take the ground's acceleration as a straight line between samples. Sway between samples then counts
  toward the ductility and `yielded_sway_m`, so `reduction` may be under 1, and `yielded_sample` is the sample
  nearest to that peak.
- Where several strengths give the ductility, the search takes the greatest. It comes down from the
  elastic strength in steps of 1%, so it can miss a failing range that's narrower than that.
- A silent recording needs a strength of 0, and has no reduction.
- Results are printed to five digits, rounded to the nearest, and so are strengths. Decisions use the
  unrounded numbers. So periods that tie to five digits needn't tie as the floor's lowest, and a mean
  that's worked out from the printed scales may be 0.005% low.

### Ranking
- A silent recording, whose samples are all equal, is refused.
- A recording may be selected though it's too coarse for some of the target's periods. Those count
  toward its match.
- A name that's given more than once counts once, at its first place, and so does a pair in either order.
  Those that match equally well keep their order on the command line.
- `rank` prints nothing if any file can't be used. If it selects none, or the floor is `not met`, it still
  exits with 0, and the floor's line doesn't say why.
- `--at-least` takes a fraction above 0 and at most 2, and its factor is never under 1. The mean is arithmetic,
  and goes by the curve that's matched. The period that's named is where it's the smallest fraction of the
  target, and the first in the target if several tie.
- The selection, its order, the misfits and the refused scales go by each one's own best fit, even with a floor.

### Pairs
- Each file loses its own offset, and then the shorter goes on with still ground. The longer step serves both.
  So `psa1_g` and `psa2_g` may differ from `psa_g` for a file alone.
- If a building sways by x under the first file and y under the second, an angle's peak is the largest size of
  x·cos(angle) + y·sin(angle). RotD50 is the mean of the middle two, and `angle_deg` is the lowest that has
  RotD100.
- A pair's steps may be exactly 0.1% apart, as 0.01 and 0.01001 are. To allow for rounding, the limit on
  their ratio is 1.001000001.
- A pair's first times may be exactly half of the longer step apart. To allow for rounding, they may
  be further by 1e-9 of that step, or by 3.4e-16 of the larger time, which is 0.6 µs if it counts from 1970.
- Starts or steps that disagree stop the run even if one file is silent. If both do, the message is about the
  starts.
- A pair's peak ground accelerations, without their offsets, may be exactly 100 times apart. To allow for
  rounding, the limit on their ratio is 100.0000001. Beyond it, the pair `has a nearly silent component`. It
  `has a silent component` if a file is silent, or if it's so faint that a peak underflows to 0.
- `curves` prints a pair with a dead channel, or a file `--with` itself. Only `rank` refuses those, and it
  checks how the names are paired before it reads any file.
- A plot of a pair has both RotD curves, and both marks of a period that's too short are `?`.
