// The stretch of a building that never yields, at every sample. Most of a recording is too weak to
// matter to a search, so each leg is only worked out when it's first asked for.
import hint
import ./building { Building }
import ./recurrence { Recurrence }
import ./shaker { Mark, leg_size }

// How many samples are worked on at once.
pub const width = 8

// The stretch at the sample that a leg starts from, and at those that its steps lead to. Whole rows
// can be read from any of those, as there's some padding after them.
pub type Leg = [F64; leg_size + width]

// A leg's starting state, its largest sway, and the largest from there to the end of the recording.
data Summary { stretch: F64, velocity: F64, peak: F64, later_peak: F64, place: Size? = none }

// How the next `width` stretches depend on the last two, and on the ground from the first of those.
data Stride {
  from_before: [F64; width] = [0.0; width],
  from_now: [F64; width] = [0.0; width],
  from_ground: [[F64; width]; width + 2] = [[0.0; width]; width + 2],
}

fn Stride.of(motion: Recurrence) -> Stride {
  var stride = Stride {}, before = 0.0, now = 1.0
  for k in 0..width {
    for step in 0..width - k {
      for tap in 0..3 {
        stride.from_ground[step + tap][step + k] += now * motion.from_ground[tap]
      }
    }

    (before, now) = (now, motion.from_now() * now + motion.from_before * before)
    stride.from_now[k] = now
    stride.from_before[k] = motion.from_before * before
  }

  stride
}

pub type History { building: Building, stride: Stride, summaries: List<Summary>, legs: List<Leg> }

// `lane` is the building's place in the batch that `marks` are from.
pub fn History.new(building: Building, marks: [Mark], lane: Size) -> History {
  var summaries = marks.map(mark => Summary {
    stretch: mark.stretch[lane],
    velocity: mark.velocity[lane],
    peak: mark.peak[lane],
    later_peak: 0.0,
  })

  var later_peak = 0.0
  for leg in reverse 0..summaries.size {
    if summaries[leg].peak > later_peak { later_peak = summaries[leg].peak }
    summaries[leg].later_peak = later_peak
  }

  var legs = List<Leg>()
  legs.reserve(marks.size)
  History { building, stride: Stride.of(Recurrence.of(building)), summaries, legs }
}

pub inline fn History.peak(self, leg: Size) -> F64 { @summaries[leg].peak }

pub inline fn History.peak_from(self, leg: Size) -> F64 { @summaries[leg].later_peak }

// Goes on from the first two stretches in `leg`.
simd fn fill(edit leg: Leg, ground: [F64], stride: Stride) {
  require ground.size >= leg_size + 2

  from_ground = stride.from_ground
  var before = leg[0], now = leg[1]
  for at in 0..leg_size by width {
    var next = [0.0; width]
    for tap in 0..width + 2 {
      for k in 0..width {
        next[k] = from_ground[tap][k].mul_add(ground[at + tap], next[k])
      }
    }

    for k in 0..width {
      next[k] = stride.from_now[k].mul_add(now, stride.from_before[k].mul_add(before, next[k]))
    }

    for k in 0..width { leg[at + 2 + k] = next[k] }
    (before, now) = (next[width - 2], next[width - 1])
  }
}

fn History.work_out(edit self, ground: [F64], leg: Size) -> Size {
  hint.no_inline()
  rest = ground[leg * leg_size..]
  place = @legs.size
  @legs.push([0.0; leg_size + width])
  @summaries[leg].place = place

  start = @summaries[leg]
  edit stretches = @legs[place]
  stretches[0] = start.stretch
  stretches[1] = @building.step(start.stretch, start.velocity, rest[0], rest[1]).0
  if rest.size >= leg_size + 2 {
    fill(edit stretches, rest, @stride)
  } else {
    var padded = [0.0; leg_size + 2]
    padded[..rest.size].copy_from(rest)
    fill(edit stretches, padded, @stride)
  }

  place
}

// Returns where a leg is kept, for `stretches`.
pub inline fn History.find(edit self, ground: [F64], leg: Size) -> Size {
  @summaries[leg].place else @work_out(ground, leg)
}

pub inline fn History.stretches(self, place: Size) -> read Leg { @legs[place] }
