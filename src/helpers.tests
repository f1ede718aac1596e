import math { pi, tau }
import random
import sim
import ./building { Building }
import ./pair { Pair }
import ./quantities { MaxScale, Seconds }
import ./ranking { Candidate, Ranking }
import ./recording { Recording }
import ./target { Fit, Misfit }
import ./verdicts { Tally, Verdict }

// Returns a made-up earthquake in g: smoothed noise that swells and fades.
pub fn quake(seed: Int, samples: Size) -> List<F64> {
  var rng = random.new(seed), level = 0.0, ground = List<F64>()
  for i in 0..samples {
    level = 0.8 * level + 0.1 * rng.normal()
    ground.push(level * (pi * F64(i) / F64(samples)).sin())
  }

  ground
}

// Returns whether `actual` differs from `expected` by no more than that fraction of it.
pub fn is_within(actual: F64, expected: F64, fraction: F64) -> Bool {
  (actual - expected).abs() <= fraction * expected.abs()
}

// Returns shaking of any kind, from an earthquake to a single jolt, with 2 to `most` samples.
pub fn any_ground(seed: Int, most: Size) -> List<F64> {
  var rng = random.new(seed)
  size = 2 + Sim.below(most - 1)
  (jolt, pace) = (Sim.below(size), sim.one_of([0.01, 0.1, 0.6, pi]))
  ground = match Sim.below(7) {
    0 => List.filled_by(size, _ => rng.normal())
    1 => List.filled_by(size, i => (pace * F64(i)).cos())
    2 => List.filled_by(size, i => if i == jolt { 1.0 } else { 0.0 })
    3 => List.filled_by(size, i => if i >= jolt { 1.0 } else { -0.1 })
    4 => quake(seed, jolt) + List.filled(size - jolt, 0.0)
    5 => quake(seed, jolt) + quake(seed + 1, size - jolt)
    else => quake(seed, size)
  }

  scale = sim.one_of([1.0, 1.0, 1e-80, 1e6])
  ground.map(a => a * scale)
}

// Returns the pair of two components that have 0.01 s between samples.
pub fn paired(first: [F64], second: [F64]) -> Pair {
  Pair.of(Recording(0.01, first), Recording(0.01, second)) catch _ {
    panic("the steps are the same")
  }
}

// Returns a building whose stretch is exactly the load.
pub fn rigid() -> Building {
  Building {
    ..building.elastic(1.0, 0.0, 0.01),
    stretch_from_velocity: 0.0,
    stretch_from_net: 1.0,
    stretch_from_rise: 1.0,
  }
}

pub fn candidate(name: Str, scale: F64, misfit: Misfit) -> Candidate {
  Candidate { name, fit: Fit { scale, misfit }, short_periods: 0 }
}

// Returns the candidate of a verdict that has to have one.
pub fn fitted(verdict: Verdict) -> Candidate {
  :exact(found) = verdict else panic("it has a curve to match")
  found
}

// Ranks a library in one round, so with no cutoff.
pub fn rank_at_once(library: [Verdict], max_scale: MaxScale, count: Size) -> Ranking {
  var tally = Tally(max_scale, count)
  tally.add(library)
  tally.rank()
}

// Returns a period that isn't too short for a step of 0.01 s.
pub fn any_period() -> Seconds { Seconds(0.1 * 1.01.powi(Sim.below(sim.one_of([200, 600])))) }

// Kinds of shaking that are hard on rounding. A `jolt` leaves an undamped building swinging to the
// end, `resonance` keeps adding to its sway, `chatter` is strong but hardly moves it, and `tilt`
// holds it to one side.
pub type Shaking = earthquake | jolt | resonance | chatter | tilt

// Returns 60,000 samples, 0.01 s apart, for a building of `period`.
pub fn Shaking.long(self, period: F64) -> List<F64> {
  size = 60_000
  match self {
    :earthquake => quake(1, size)
    :jolt => List.filled_by(size, i => if i == 3 { 1.0 } else { 0.0 })
    :resonance => List.filled_by(size, i => (tau * 0.01 * F64(i) / period).cos_full_range())
    :chatter => List.filled_by(size, i => if i % 2 == 0 { 1.0 } else { -1.0 })
    :tilt => List.filled_by(size, i => F64(i) / F64(size))
  }
}
