# Notes

## Open questions
- **Does the allowed scaling limit shrinking too?** SPEC.md doesn't say. Here it does, since that
  never selects a recording that the other reading forbids: a limit of 4 allows factors from 1/4 to 4.
- **When is a period too short?** Here, when a cycle has fewer than 10 samples, as is usual in the
  field. Its elastic response is still given, with the flag. Its strength isn't, because trials
  against a finer time step put a yielding spring's sway up to 40% off at 4 samples a cycle.
- **May a recording be selected if it's too coarse for some of the target's periods?** Here it may,
  since targets often start at 0.01 s. Those periods count toward its match, and it's flagged.

## Rules that must always hold
1. The peak sway that I'm given is what a damped spring and mass would do on my recording.
2. Each peak, and the sample at which it occurs, matches a plain version that shakes one building at
   a time.
3. A silent recording gives exactly zero response, whatever its offset.
4. A building with the strength that I'm given yields no more than I chose, and one that's a little
   weaker yields more.
5. Every period that's too short for the sampling rate is flagged, and no other.
6. A recording that needs more than the allowed scaling is never selected, and no better match is
   passed over for a worse one.
7. A damaged file is refused, and never gives a curve.
