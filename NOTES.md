# Notes

## Open questions
- **Should substeps be used at 100 samples a cycle or more too?** Rule 4's 2% is still missed there, very
  rarely, but those results have to stay exactly as they are, so they do. This prints 0.0028225, and a
  building that strong reaches 8.18, which is 2.3% over:

      python3 -B -c "import demo.make_quakes as m; m.STEP = 0.02; m.write('tmp/q.AT2', m.quake(4278, 2000))"
      tmp/spectra curves tmp/q.AT2 -T 2.2916 --damping 0 --ductility 8

  On 6,000 such earthquakes, 5 of 1.1 million strengths at 100 to 200 samples a cycle were over 2%. All
  were on that one, near 114 samples, with no damping. With damping, the worst was 1.9%. None of 360,000
  that had substeps, at 50 to 100 samples, was over 0.8%. A higher limit would make misses rarer still,
  and the search slower.

## Rules that must always hold
1. The peak sway that I'm given is what a damped spring and mass would do on my recording.
2. Each peak, and the sample at which it occurs, matches a plain version that shakes one building at
   a time.
3. A silent recording gives exactly zero response, whatever its offset.
4. On an earthquake-like recording, at every period that has a strength, a building that strong yields
   no more than I chose, to within 2%, and one that's a little weaker yields more. The known limits are:
   - **Steady, high tones,** in which each slip's small error adds up. With 3,000 tones of 2 to 6 samples a
     cycle and up to 400 samples, buildings under 50 samples a cycle yielded up to 58% more than was
     chosen, those from 50 to under 100 up to 9% more, and those of 100 to 200 up to 12 times as much.
     With a tone of 10, it was 2%, 0.6% and 9%.
   - **Brief, jagged recordings,** which sway a building further between samples. The worst of 1,500 was
     24% over at 100 samples a cycle or more, and 0.5% over under 100.
   - **A slow pulse with no damping,** where five digits are too few for a strength. The worst that's
     known is 2.7% over with the printed 0.11961, where 0.119613 would hold.
5. Every period that's too short for the sampling rate is flagged, and no other.
6. A recording or a pair that needs more than the allowed scaling is never selected, and no better match
   is passed over for a worse one. `--at-least` never lifts a scale over that limit either.
7. A file with a bad number, uneven times, fewer samples than it declares or nothing after its last
   number never gives a curve.
8. No name is listed twice in a ranking, and different file names are never spelled alike.
9. RotD100 is never under RotD50, or under either component's peak.
10. A pair's peaks, angle and sample match a plain version that shakes one building at a time and tries
    every angle at every sample. Two silent files give exactly zero, whatever their offsets and lengths.
11. A pair with a silent or nearly silent component is never selected.
12. A pair whose steps are more than 0.1% apart, or whose start times disagree, never gives a curve. Nor is
    there a ranking of pairs from an odd number of names, a name that's paired with itself, or one that has
    two partners.
13. When `--at-least` says `met`, the mean of the listed recordings, at the listed scales, is nowhere under
    that fraction of the target, apart from rounding.
14. A PEER file whose own unit isn't g never gives a curve, whatever its notes say.

## Other rules
- Buildings are at rest at the first sample, and stop at the last.
- Sway between samples counts for a yielding building at 99.99 steps a cycle or fewer. That's 100, with
  the same allowance for rounded times as the flag has. Every other peak is taken only at samples.
- Where several strengths give the ductility, the search takes the greatest. It comes down from the
  elastic strength in steps of 1%, so it can miss a failing range that's narrower than that.
- Results are printed to five digits, rounded to the nearest, and so are strengths. Decisions use the
  unrounded numbers.
- The allowed scaling limits shrinking too: a limit of 4 allows factors from 1/4 to 4.
- A recording may be selected though it's too coarse for some of the target's periods. Those count
  toward its match, and are counted in `short_periods`.
- A silent recording needs a strength of 0, has no reduction, and is refused by `rank`.
- Recordings that match equally well keep their order on the command line.
- `rank` prints nothing if any file can't be used. If it selects none, it still exits with 0.
- A file's own time step and units win over `--step` and `--units`. `-T` wins over the range.
- A file's step is the mean gap between its times. To allow for rounding, a gap may be 0.3 of a step
  off, and a time half a step off the even grid from the first to the last. Rounding to a quarter of a
  step always passes. Milliseconds at 512 samples a second don't, as they look like lost lines.
- A period is too short under 10 samples a cycle. It's flagged at 9.999 steps or fewer, so that rounded
  times don't flag one of just 10. They still may in a file of under 5,000 samples, if they're rounded
  to a large part of a step.
- A PEER file's line 3 is read as whole words, in either case, with spaces or tabs between them. A first
  `IN` or `UNITS OF` in brackets is refused, even as `(IN G)`. If a word follows the step on line 4, it has
  to mean seconds, as `SEC` does.
- A PEER file has to hold as many samples as it declares.
- If a file with nothing after its last number has another fault too, the message names that one.
- To keep the arithmetic finite, periods and steps are from 1e-9 to 1e9 s, and accelerations,
  ductilities and `--max-scale` are at most 1e9. So a target can't have a period of 0.
- A pair's steps may be exactly 0.1% apart, as 0.01 and 0.01001 are. To allow for rounding, the limit on
  their ratio is 1.001000001. A pair that's over it stops `rank` even if one of its files is silent.
- A pair's first times may be exactly half of the longer step apart. To allow for rounding, they may
  be further by 1e-9 of that step, or by 3.4e-16 of the larger time, which is 0.6 µs if it counts from 1970.
  If both the starts and the steps disagree, the message is about the starts.
- `psa1_g` and `psa2_g` are for the files as the pair has them, with the longer step and any still ground
  that was added. So they may differ from `psa_g` for a file alone.
- `curves` takes a file `--with` itself. Only `rank` refuses that.
- `rank` checks how the names are paired before it reads any file.
- A pair's peak ground accelerations may be exactly 100 times apart. To allow for rounding, the limit on
  their ratio is 100.0000001.
- A pair that's within that limit is refused as having a silent component if it's so faint that a peak
  underflows to 0.
- Spaces and `+` in a name are ordinary. So a name that ends with a space may look like another, and the
  pairs of `a + b` with `c` and of `a` with `b + c` get the same label.
- In a plot of a pair, both marks of a period that's too short are `?`.
- `--at-least` changes only the selected scales, never which recordings are selected or their order.
- If its factor would take a scale over `--max-scale`, the floor is `not met`, and the line doesn't say why.
- Its lowest period, and whether a lifted scale is allowed, go by the unrounded numbers. So periods that
  tie to five digits needn't tie, and a mean worked out from the printed scales may be 0.005% low.
