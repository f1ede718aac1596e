// Tries one building with many strengths at once, one in each SIMD lane, to find how far it drifts.
//
// A spring yields during only a small part of a recording. The rest of the time, its stretch is
// that of a building that never yields, plus a free vibration that the last slip left behind. So
// the lanes only take steps while one of them may be yielding, and coast from there to the next
// sample at which one may, without working out those between.
import ./building { Building }
import ./history { History, width }
import ./quantities { Damping }
import ./recurrence { Recurrence }
import ./shaker { Mark, lanes, leg_size }

pub type Lanes = [F64; lanes]

// How many steps are taken between looks at whether the lanes can coast.
const burst = 4

// A free vibration `j` samples on is `from_now[j + 1]` of its stretch now, plus
// `from_before[j + 1]` of its stretch a sample ago. It never exceeds its amplitude, which only
// shrinks.
data Vibration {
  from_now: [F64; leg_size + 2 * width],
  from_before: [F64; leg_size + 2 * width],
  decay_per_leg: F64,
  cosine: F64,
  cosecant: F64,
}

fn Vibration.of(motion: Recurrence, phase_step: F64, damping: Damping) -> Vibration {
  var from_now = [0.0; leg_size + 2 * width], from_before = [0.0; leg_size + 2 * width]
  from_before[0] = 1.0
  var before = 0.0, now = 1.0
  for j in 1..from_now.size {
    from_now[j] = now
    from_before[j] = motion.from_before * before
    (before, now) = (now, motion.from_now().mul_add(now, from_before[j]))
  }

  Vibration {
    from_now,
    from_before,
    decay_per_leg: (-damping * phase_step * F64(leg_size)).exp(),
    cosine: 0.5 * motion.from_now(),
    cosecant: 1.0 / ((1.0 - damping * damping).sqrt() * phase_step).sin(),
  }
}

inline fn Vibration.amplitude(self, now: F64, before: F64) -> F64 {
  quadrature = (-@cosine).mul_add(before, now) * @cosecant
  quadrature.mul_add(quadrature, before * before).sqrt()
}

inline fn Vibration.after(self, samples: Int, now: F64, before: F64) -> F64 {
  @from_now[samples + 1].mul_add(now, @from_before[samples + 1] * before)
}

// What the trials of one building share.
pub type Rig { motion: Recurrence, drift_from_excess: F64, vibration: Vibration, history: History }

// `lane` is the building's place in the batch that `marks` are from.
pub fn Rig.new(strong: Building, damping: Damping, marks: [Mark], lane: Size) -> Rig {
  weak = strong.with_strength(0.0)
  motion = Recurrence.of(weak)
  Rig {
    motion,
    drift_from_excess: weak.drift_from_excess,
    vibration: Vibration.of(motion, strong.phase_step, damping),
    history: History(strong, marks, lane),
  }
}

// The lanes as they reach `sample`, before any of them has slipped there. It isn't worth trying to
// coast while the weakest is stretched beyond `alarm`.
data State { sample: Size, free: Lanes, before: Lanes, alarm: F64 = 0.0 }

inline fn larger(a: F64, b: F64) -> F64 {
  if a > b { a } else { b }
}

inline fn smaller(a: F64, b: F64) -> F64 {
  if a < b { a } else { b }
}

inline fn largest(values: Lanes) -> F64 {
  var eight = [0.0; 8], four = [0.0; 4], two = [0.0; 2]
  for k in 0..8 {
    eight[k] = larger(larger(values[k], values[k + 8]), values[k + 16])
  }

  for k in 0..4 { four[k] = larger(eight[k], eight[k + 4]) }
  for k in 0..2 { two[k] = larger(four[k], four[k + 2]) }
  larger(two[0], two[1])
}

// Returns how many of the first `count` samples from `at` pass before `stretches` plus a vibration
// exceed `limit`.
inline fn Vibration.samples_within(
  self,
  stretches: history.Leg,
  at: Size,
  now: F64,
  before: F64,
  limit: F64,
) -> Size {
  require at <= leg_size

  count = leg_size + 1 - at
  for j in 0..count by width {
    var over: u8 = 0
    for k in 0..width {
      part = @from_before[j + k + 1].mul_add(before, stretches[at + j + k])
      over |= if @from_now[j + k + 1].mul_add(now, part).abs() > limit { u8(1) << k } else { 0 }
    }

    if over != 0 { return min(j + over.trailing_zeros(), count) }
  }

  count
}

// Moves the lanes on to the first sample at which one may yield, or returns false if there's none.
// `now` and `before` are their free vibrations at `state.sample`.
//
// Only the weakest lane is watched. Each of the others stays as close to it as the amplitude of
// their difference, and has its extra strength to spare.
inline fn Rig.coast(
  edit self,
  ground: [F64],
  edit state: State,
  strengths: Lanes,
  margin: F64,
) -> Bool {
  var leg = (state.sample - 1) / leg_size, at = state.sample - leg * leg_size
  var now = [0.0; lanes], before = [0.0; lanes], strays = [0.0; lanes]
  start = @history.find(ground, leg)
  (elastic_now, elastic_before) = (@history.stretches(start)[at], @history.stretches(start)[at - 1])
  for k in 0..lanes {
    now[k] = state.free[k] - elastic_now
    before[k] = state.before[k] - elastic_before
  }

  weakest = lanes - 1
  (weak_now, weak_before, weak_strength) = (now[weakest], before[weakest], strengths[weakest])
  for k in 0..lanes {
    apart = @vibration.amplitude(now[k] - weak_now, before[k] - weak_before)
    strays[k] = apart - (strengths[k] - weak_strength)
  }

  var stray = largest(strays), amplitude = @vibration.amplitude(weak_now, weak_before)
  loop {
    limit = weak_strength - margin - stray
    if @history.peak_from(leg) + amplitude <= limit { return false }

    count = leg_size + 1 - at
    if @history.peak(leg) + amplitude > limit {
      place = @history.find(ground, leg)
      stretches = @history.stretches(place)
      passed = @vibration.samples_within(stretches, at, now[weakest], before[weakest], limit)
      if passed < count {
        for k in 0..lanes {
          state.free[k] = stretches[at + passed] + @vibration.after(passed, now[k], before[k])
          state.before[k] =
            stretches[at + passed - 1] + @vibration.after(passed - 1, now[k], before[k])
        }

        state.sample = leg * leg_size + at + passed
        state.alarm = larger(limit, 0.8 * weak_strength)
        return state.sample < ground.size
      }
    }

    for k in 0..lanes {
      (now[k], before[k]) =
        (@vibration.after(count, now[k], before[k]), @vibration.after(count - 1, now[k], before[k]))
    }

    if count == leg_size {
      stray *= @vibration.decay_per_leg
      amplitude *= @vibration.decay_per_leg
    }

    (leg, at) = (leg + 1, 1)
    if leg * leg_size + 1 >= ground.size { return false }
  }
}

// `excess` adds up how far each spring has been pulled past its strength, and `most` is the largest
// that that has been in either direction.
data Slips { excess: Lanes = [0.0; lanes], most: Lanes = [0.0; lanes] }

// `push` is the ground's part in the next stretch.
inline fn step(
  motion: Recurrence,
  push: F64,
  strengths: Lanes,
  edit state: State,
  edit slips: Slips,
) {
  for k in 0..lanes {
    free = state.free[k]
    stretch = larger(smaller(free, strengths[k]), -strengths[k])
    carried = motion.from_free.mul_add(free, motion.from_before.mul_add(state.before[k], push))
    state.free[k] = motion.from_stretch.mul_add(stretch, carried)
    state.before[k] = stretch
    slips.excess[k] += free - stretch
    slips.most[k] = larger(slips.most[k], slips.excess[k].abs())
  }

  state.sample += 1
}

// `drifts` has each lane's largest drift in either direction. No lane yields from `end` on.
pub data Outcome { drifts: Lanes, end: Size }

// `strengths` go from the greatest to the least. A spring counts as being near enough to yield once
// it's within `margin` of its strength.
pub simd fn Rig.run(edit self, ground: [F64], strengths: Lanes, margin: F64) -> Outcome {
  require ground.size >= 2

  motion = @motion
  var slips = Slips {}, end: Size = 0
  first = @history.find(ground, 0)
  var state = State { sample: 1, free: [@history.stretches(first)[1]; lanes], before: [0.0; lanes] }

  while state.sample < ground.size and @coast(ground, edit state, strengths, margin) {
    var alarms = [0.0; lanes]
    for k in 0..lanes {
      alarms[k] = if k == lanes - 1 { state.alarm } else { strengths[k] }
    }

    loop {
      if state.sample + burst >= ground.size {
        while state.sample < ground.size {
          push = if state.sample + 1 < ground.size {
            motion.push(ground, state.sample)
          } else {
            0.0
          }

          step(motion, push, strengths, edit state, edit slips)
        }

        break
      }

      var pushes = [0.0; burst]
      near = ground[state.sample - 1..state.sample + burst + 1]
      for j in 0..burst { pushes[j] = motion.push(near, j + 1) }
      for j in 0..burst { step(motion, pushes[j], strengths, edit state, edit slips) }

      var busy: u8 = 0
      for k in 0..8 {
        over = (state.free[k].abs() > alarms[k])
          | (state.free[k + 8].abs() > alarms[k + 8])
          | (state.free[k + 16].abs() > alarms[k + 16])
        busy |= if over { u8(1) << k } else { 0 }
      }

      if busy == 0 { break }
    }

    end = state.sample
  }

  var drifts = [0.0; lanes]
  for k in 0..lanes { drifts[k] = @drift_from_excess * slips.most[k] }
  Outcome { drifts, end }
}
