// The stretch of a building that never yields, at every sample. Most of a recording is too weak to
// matter to a search, so each leg is only worked out when it's first asked for.
import ./building { Building }
import ./recurrence { Recurrence, Stride }
import ./shaker { Mark, leg_size }
import ./vectors { larger, width }

pub const posts = leg_size / width + 1

// `stretches` starts at the sample that a leg starts from, and goes on to those that its steps lead
// to. `posts` has the first of those and each that's a whole number of vectors on, and the ones
// between are within `sag` of a straight line. Both have padding, so that whole vectors can be
// read.
pub data Leg {
  stretches: [F64; leg_size + width] = [0.0; leg_size + width],
  posts: [F64; 2 * posts] = [0.0; 2 * posts],
  sag: F64 = 0.0,
}

// A leg's starting state, its largest sway, and the largest from there to the end of the recording.
data Summary { stretch: F64, velocity: F64, peak: F64, later_peak: F64, place: Size? = none }

// The first `used` of `legs` have been worked out, and the rest are spare room.
pub type History {
  building: Building,
  stride: Stride,
  summaries: List<Summary>,
  legs: List<Leg>,
  used: Size = 0,
}

// `lane` is the building's place in the batch that `marks` are from.
pub fn History.new(building: Building, marks: [Mark], lane: Size, take room: List<Leg>) -> History {
  var summaries = marks.map(mark => Summary {
    stretch: mark.stretch[lane],
    velocity: mark.velocity[lane],
    peak: mark.peak[lane],
    later_peak: 0.0,
  })

  var later_peak = 0.0
  for leg in reverse 0..summaries.size {
    later_peak = larger(later_peak, summaries[leg].peak)
    summaries[leg].later_peak = later_peak
  }

  motion = Recurrence.of(building)
  stride = Stride.of(motion.from_now(), motion.from_before, motion.from_ground)
  History { building, stride, summaries, legs: room }
}

// Returns the memory that the legs took, for the next building to use.
pub fn History.into_room(take self) -> List<Leg> { take @legs }

pub inline fn History.peak(self, leg: Size) -> F64 { @summaries[leg].peak }

pub inline fn History.peak_from(self, leg: Size) -> F64 { @summaries[leg].later_peak }

// How far each sample of a vector is from the post that ends it.
const way_back = [0.875, 0.75, 0.625, 0.5, 0.375, 0.25, 0.125, 0.0]

// Goes on from the first two stretches in `leg`.
simd fn fill(edit leg: Leg, ground: [F64], stride: Stride) {
  require ground.size >= leg_size + 2

  var before = [leg.stretches[0]; width], now = [leg.stretches[1]; width], sags = [0.0; width]
  leg.posts[0] = now[0]
  for at in 0..leg_size by width {
    var next = stride.pushes(ground[at..at + width + 2])
    for k in 0..width {
      next[k] =
        stride.from_now[k].mul_add(now[k], stride.from_before[k].mul_add(before[k], next[k]))
    }

    post = vectors.spread(next, width - 1)
    for k in 0..width {
      leg.stretches[at + 2 + k] = next[k]
      sags[k] = larger(sags[k], way_back[k].mul_add(post[k] - now[k], next[k] - post[k]).abs())
    }

    leg.posts[at / width + 1] = post[0]
    (before, now) = (vectors.spread(next, width - 2), post)
  }

  leg.sag = vectors.largest(sags)
}

fn History.work_out(edit self, ground: [F64], leg: Size) -> Size {
  place = @used
  @used += 1
  if place == @legs.size { @legs.push(Leg {}) }
  @summaries[leg].place = place

  rest = ground[leg * leg_size..]
  start = @summaries[leg]
  edit found = @legs[place]
  found.stretches[0] = start.stretch
  found.stretches[1] = @building.step(start.stretch, start.velocity, rest[0], rest[1]).0
  if rest.size >= leg_size + 2 {
    fill(edit found, rest, @stride)
  } else {
    var padded = [0.0; leg_size + 2]
    padded[..rest.size].copy_from(rest)
    fill(edit found, padded, @stride)
  }

  place
}

// Returns the place where a leg is kept, for `at`.
pub inline fn History.find(edit self, ground: [F64], leg: Size) -> Size {
  @summaries[leg].place else @work_out(ground, leg)
}

pub inline fn History.at(self, place: Size) -> read Leg { @legs[place] }
