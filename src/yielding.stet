// Follows a building's trials through a spell in which their springs may be yielding.
import ./building { Building }
import ./recurrence { Recurrence, Stride }
import ./shaker { lanes }
import ./vectors { larger, smaller, width }

pub type Lanes = [F64; lanes]

// The lanes as they reach `sample`, before any of them has slipped there.
pub data State { sample: Size, free: Lanes, before: Lanes }

// `excess` adds up how far each spring has been pulled past its strength, and `most` is the largest
// that that has been in either direction.
pub data Slips { excess: Lanes = [0.0; lanes], most: Lanes = [0.0; lanes] }

// How many steps are taken between looks at where the lanes are.
const burst = 4

pub inline fn largest(values: Lanes) -> F64 {
  var vector = [0.0; width]
  for k in 0..width {
    vector[k] = larger(larger(values[k], values[k + width]), values[k + 2 * width])
  }

  vectors.largest(vector)
}

// Returns a mask that has a bit for each three lanes, which is set if any of them passes `test`.
inline fn any_lane(test: fn(Int) -> Bool) -> u8 {
  vectors.mask(k => test(k) | test(k + width) | test(k + 2 * width))
}

// Takes steps until no lane is stretched beyond its alarm, or the recording ends.
inline fn follow_both_ways(
  motion: Recurrence,
  ground: [F64],
  strengths: Lanes,
  alarms: Lanes,
  edit state: State,
  edit slips: Slips,
) {
  loop {
    for _ in 0..min(burst, ground.size - state.sample) {
      push = if state.sample + 1 < ground.size { motion.push(ground, state.sample) } else { 0.0 }
      for k in 0..lanes {
        free = state.free[k]
        stretch = larger(smaller(free, strengths[k]), -strengths[k])
        state.free[k] = motion.next(stretch, free, state.before[k], push)
        state.before[k] = stretch
        slips.excess[k] += free - stretch
        slips.most[k] = larger(slips.most[k], slips.excess[k].abs())
      }

      state.sample += 1
    }

    if state.sample >= ground.size or any_lane(k => state.free[k].abs() > alarms[k]) == 0 { return }
  }
}

// While a spring keeps yielding one way, its excess follows a recurrence of its own, which `stride`
// is for. Its strength pushes it back steadily, by `from_strength` a step. `steady[j]` is what `j`
// steps make of a steady push of 1, and `steady_sum[j]` adds up those before.
data Slide {
  stride: Stride,
  from_strength: F64,
  steady: [F64; width + 1] = [0.0; width + 1],
  steady_sum: [F64; width + 1] = [0.0; width + 1],
}

fn Slide.of(motion: Recurrence) -> Slide {
  var slide = Slide {
    stride: Stride.of(motion.from_free, 0.0, motion.from_ground),
    from_strength: motion.from_now() + motion.from_before - 1.0,
  }

  for j in 0..width {
    slide.steady[j + 1] = motion.from_free * slide.steady[j] + 1.0
    slide.steady_sum[j + 1] = slide.steady_sum[j] + slide.steady[j]
  }

  slide
}

// What the steps of a slide so far have made of an excess of 1, and of a steady push of 1.
data Progress { kept: F64 = 1.0, steady: F64 = 0.0, steady_sum: F64 = 0.0 }

inline fn Progress.add(edit self, slide: Slide, steps: Size) {
  @steady_sum = @kept.mul_add(slide.steady_sum[steps], F64(steps).mul_add(@steady, @steady_sum))
  @steady = @kept.mul_add(slide.steady[steps], @steady)
  @kept *= slide.stride.from_now[steps - 1]
}

// Moves lanes that are all yielding on to the first sample at which one may not be. `state` is
// mirrored, so that `side` is positive in it.
//
// It follows one made-up lane, which has the least excess and the greatest strength, and so stops
// first. The ground acts alike on all of them, so the others are found from it at the end.
inline fn Slide.follow(
  self,
  ground: [F64],
  side: F64,
  strengths: Lanes,
  edit state: State,
  edit excess: Lanes,
) {
  var shortfalls = [0.0; lanes]
  for k in 0..lanes { shortfalls[k] = strengths[k] - state.free[k] }
  least = -largest(shortfalls)
  pull = @from_strength * strengths[0]

  var last = [least; width], sums = [0.0; width], progress = Progress {}
  while state.sample + width + 1 < ground.size {
    var next = @stride.pushes(ground[state.sample - 1..state.sample + width + 1])
    for k in 0..width {
      next[k] = @stride.from_now[k].mul_add(last[k], side.mul_add(next[k], pull * @steady[k + 1]))
    }

    stopped = vectors.mask(k => next[k] <= 0.0)
    if stopped != 0 {
      steps = stopped.trailing_zeros() + 1
      for k in 0..width {
        sums[k] += if k < steps { next[k] } else { 0.0 }
      }

      last = vectors.spread(next, steps - 1)
      progress.add(self, steps)
      state.sample += steps
      break
    }

    for k in 0..width { sums[k] += next[k] }
    last = vectors.spread(next, width - 1)
    progress.add(self, width)
    state.sample += width
  }

  total = vectors.total(sums) + (least - last[0])
  for k in 0..lanes {
    lead = -shortfalls[k] - least
    ease = @from_strength * (strengths[k] - strengths[0])
    state.free[k] =
      strengths[k] + lead.mul_add(progress.kept, ease.mul_add(progress.steady, last[0]))
    excess[k] += lead.mul_add(progress.steady, ease.mul_add(progress.steady_sum, total))
  }
}

// At more radians a step than this, a spell is over too soon for a slide to pay.
const fastest_slide = 0.06

// From its lowest, a stretch can rise in one burst by at most `rise_from_stretch` of its size
// there, plus `rise_from_ground`.
pub type Follower {
  motion: Recurrence,
  slide: Slide,
  can_slide: Bool,
  rise_from_stretch: F64,
  rise_from_ground: F64,
}

// `weak` has any strength, and `ground_peak` is the ground's largest acceleration.
pub fn Follower.new(weak: Building, ground_peak: F64) -> Follower {
  motion = Recurrence.of(weak)
  steps = F64(burst * (burst + 1) / 2)
  Follower {
    motion,
    slide: Slide.of(motion),
    can_slide: weak.phase_step < fastest_slide,
    rise_from_stretch: steps * weak.phase_step * weak.phase_step,
    rise_from_ground: steps * motion.from_ground.sum(part => part.abs()) * ground_peak,
  }
}

// Does what `follow_both_ways` does in fewer operations, if the springs only yield toward the side
// that the weakest starts on. It mirrors the motion to make that side positive. Returns false, with
// nothing changed, if a lane may have reached the other side, or if the recording is about to end.
inline fn Follower.follow_one_way(
  self,
  ground: [F64],
  strengths: Lanes,
  alarms: Lanes,
  edit state: State,
  edit slips: Slips,
) -> Bool {
  // A lane that reached the other side during a burst would still be below this after it.
  floor = (@rise_from_stretch - 1.0).mul_add(strengths[lanes - 1], @rise_from_ground)
  if floor >= 0.0 or state.sample + width >= ground.size { return false }

  motion = @motion
  side = if state.free[lanes - 1] > 0.0 { 1.0 } else { -1.0 }
  var mirrored = copy state, excess = [0.0; lanes], lowest = [0.0; width]
  for k in 0..lanes {
    mirrored.free[k] = side * state.free[k]
    mirrored.before[k] = side * state.before[k]
  }

  while mirrored.sample + width < ground.size {
    near = ground[mirrored.sample - 1..mirrored.sample + width + 1]
    var pushes = [0.0; width]
    for j in 0..width { pushes[j] = side * motion.push(near, j + 1) }
    for j in 0..width {
      push = vectors.spread(pushes, j)
      for k in 0..lanes {
        free = mirrored.free[k]
        stretch = smaller(free, strengths[k])
        mirrored.free[k] = motion.next(stretch, free, mirrored.before[k], push[k % width])
        mirrored.before[k] = stretch
        excess[k] += free - stretch
      }

      if j % burst == burst - 1 {
        for k in 0..width {
          low = smaller(mirrored.free[k], mirrored.free[k + width])
          lowest[k] = smaller(low, smaller(lowest[k], mirrored.free[k + 2 * width]))
        }
      }
    }

    mirrored.sample += width
    if any_lane(k => mirrored.free[k] > alarms[k]) == 0 { break }

    if @can_slide
        and any_lane(k => (mirrored.before[k] < strengths[k]) | (mirrored.free[k] <= strengths[k]))
          == 0 {
      @slide.follow(ground, side, strengths, edit mirrored, edit excess)
    }
  }

  if vectors.mask(k => lowest[k] < floor) != 0 { return false }

  state.sample = mirrored.sample
  for k in 0..lanes {
    state.free[k] = side * mirrored.free[k]
    state.before[k] = side * mirrored.before[k]
    slips.excess[k] = side.mul_add(excess[k], slips.excess[k])
    slips.most[k] = larger(slips.most[k], slips.excess[k].abs())
  }

  true
}

// Moves the lanes on by at least one sample, and until none is stretched beyond its alarm.
pub inline fn Follower.follow(
  self,
  ground: [F64],
  strengths: Lanes,
  alarms: Lanes,
  edit state: State,
  edit slips: Slips,
) {
  if not @follow_one_way(ground, strengths, alarms, edit state, edit slips) {
    follow_both_ways(@motion, ground, strengths, alarms, edit state, edit slips)
  }
}
