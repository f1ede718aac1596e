// Tries one building with many strengths at once, one in each SIMD lane, to find how far it drifts.
//
// A spring yields during only a small part of a recording. The rest of the time, its stretch is
// that of a building that never yields, plus a free vibration that the last slip left behind. So
// the lanes only take steps while one of them may be yielding, and coast from there to the next
// sample at which one may, without working out those between.
import ./building { Building }
import ./history { History, Leg }
import ./quantities { Damping }
import ./recurrence { Recurrence }
import ./shaker { Survey, lanes, leg_size }
import ./vectors { larger }
import ./vibration { Vibration }
import ./yielding { Follower, Lanes, Slips, State }

// Strengths go from the greatest to the least.
const weakest = lanes - 1

// What the trials of one building share.
pub type Rig { history: History, vibration: Vibration, follower: Follower, drift_from_excess: F64 }

// `lane` is the building's place in `survey`, and `room` is memory for it to use.
pub fn Rig.new(
  strong: Building,
  damping: Damping,
  survey: Survey,
  lane: Size,
  take room: List<Leg> = [],
) -> Rig {
  weak = strong.with_strength(0.0)
  Rig {
    history: History(strong, survey.marks, lane, room),
    vibration: Vibration.of(Recurrence.of(weak), strong.phase_step, damping),
    follower: Follower(weak, survey.ground_peak),
    drift_from_excess: weak.drift_from_excess,
  }
}

pub fn Rig.into_room(take self) -> List<Leg> { (take @history).into_room() }

// For each lane, a line that's never below the square root, less the lane's extra strength. It
// touches where the root usually is, which is a little above that extra strength.
data Tangents { slope: Lanes, offset: Lanes }

inline fn Tangents.of(strengths: Lanes) -> Tangents {
  // The 0.1 and 0.002 are guesses at how far above, and only affect speed. Any `little` above 0
  // gives a line that's never below the root, and a looser one just ends a coast sooner. The 0.002
  // keeps the line from being steep when the strengths are nearly equal.
  little = larger(0.1 * (strengths[0] - strengths[weakest]), 0.002 * strengths[weakest])
  var slope = [0.0; lanes], offset = [0.0; lanes]
  for k in 0..lanes {
    extra = strengths[k] - strengths[weakest]
    slope[k] = 0.5 / (extra + little)
    offset[k] = 0.5 * (little - extra)
  }

  Tangents { slope, offset }
}

// Moves the lanes on to the first sample at which one may yield, and returns the limit that the
// weakest lane's stretch passed there. Returns none if no lane yields again.
//
// Only the weakest lane is watched. Each of the others stays as close to it as the amplitude of
// their difference, and has its extra strength to spare.
inline fn Rig.coast(
  edit self,
  ground: [F64],
  edit state: State,
  strengths: Lanes,
  tangents: Tangents,
  margin: F64,
) -> F64? {
  var leg = (state.sample - 1) / leg_size, at = state.sample - leg * leg_size
  var now = [0.0; lanes], before = [0.0; lanes], strays = [0.0; lanes]
  start = @history.find(ground, leg)
  (elastic_now, elastic_before) =
    (@history.at(start).stretches[at], @history.at(start).stretches[at - 1])
  for k in 0..lanes {
    now[k] = state.free[k] - elastic_now
    before[k] = state.before[k] - elastic_before
  }

  (weak_now, weak_before, weak_strength) = (now[weakest], before[weakest], strengths[weakest])
  for k in 0..lanes {
    apart = @vibration.squared_amplitude(now[k] - weak_now, before[k] - weak_before)
    strays[k] = tangents.slope[k].mul_add(apart, tangents.offset[k])
  }

  var stray = yielding.largest(strays)
  var amplitude = @vibration.squared_amplitude(weak_now, weak_before).sqrt()
  loop {
    limit = weak_strength - margin - stray
    if @history.peak_from(leg) + amplitude <= limit { return none }

    count = leg_size + 1 - at
    if @history.peak(leg) + amplitude > limit {
      place = @history.find(ground, leg)
      stretches = @history.at(place).stretches
      passed = @vibration.samples_within(
        @history.at(place),
        at,
        now[weakest],
        before[weakest],
        amplitude,
        limit,
      )
      if passed < count {
        for k in 0..lanes {
          state.free[k] = stretches[at + passed] + @vibration.after(passed, now[k], before[k])
          state.before[k] =
            stretches[at + passed - 1] + @vibration.after(passed - 1, now[k], before[k])
        }

        state.sample = leg * leg_size + at + passed
        return if state.sample < ground.size { limit } else { none }
      }
    }

    for k in 0..lanes {
      (now[k], before[k]) =
        (@vibration.after(count, now[k], before[k]), @vibration.after(count - 1, now[k], before[k]))
    }

    if count == leg_size {
      stray *= @vibration.decay_per_leg
      amplitude *= @vibration.decay_per_leg
    }

    (leg, at) = (leg + 1, 1)
    if leg * leg_size + 1 >= ground.size { return none }
  }
}

// `drifts` has each lane's largest drift in either direction. No lane yields from `end` on.
pub data Outcome { drifts: Lanes, end: Size }

// `strengths` go from the greatest to the least. A spring counts as being near enough to yield once
// it's within `margin` of its strength.
pub simd fn Rig.run(edit self, ground: [F64], strengths: Lanes, margin: F64) -> Outcome {
  require ground.size >= 2

  tangents = Tangents.of(strengths)
  var slips = Slips {}, end: Size = 0
  first = @history.find(ground, 0)
  var state = State {
    sample: 1,
    free: [@history.at(first).stretches[1]; lanes],
    before: [0.0; lanes],
  }

  while state.sample < ground.size {
    limit = @coast(ground, edit state, strengths, tangents, margin) else break

    // It isn't worth trying to coast again until the weakest lane is back within that limit. A very
    // low limit could take long to get within, so 0.8 of the strength will do. That's a guess, and
    // only affects speed, since `coast` checks for itself how far it can go.
    var alarms = [0.0; lanes]
    alarm = larger(limit, 0.8 * strengths[weakest])
    for k in 0..lanes {
      alarms[k] = if k == weakest { alarm } else { strengths[k] }
    }

    @follower.follow(ground, strengths, alarms, edit state, edit slips)
    end = state.sample
  }

  var drifts = [0.0; lanes]
  for k in 0..lanes { drifts[k] = @drift_from_excess * slips.most[k] }
  Outcome { drifts, end }
}
