// Shakes many buildings at once, one in each SIMD lane.
import ./building { Building, Response, Strength }
import ./plain { Motion, motion_at }
import ./vectors

// Each step waits for the one before, so three vectors of eight are needed to keep AVX-512 busy.
// With more, the coefficients no longer fit in its registers.
pub const lanes = 24

// The buildings' coefficients, with a building in each lane.
data Coefficients {
  strength: [F64; lanes] = [0.0; lanes],
  stretch_from_velocity: [F64; lanes] = [0.0; lanes],
  stretch_from_net: [F64; lanes] = [0.0; lanes],
  stretch_from_rise: [F64; lanes] = [0.0; lanes],
  velocity_from_velocity: [F64; lanes] = [0.0; lanes],
  velocity_from_net: [F64; lanes] = [0.0; lanes],
  velocity_from_rise: [F64; lanes] = [0.0; lanes],
  velocity_from_excess: [F64; lanes] = [0.0; lanes],
  drift_from_excess: [F64; lanes] = [0.0; lanes],
}

spec fn Coefficients.has(self, k: Int, building: Building) -> Bool {
  0 <= k < lanes
    and identical(@strength[k], F64(building.strength))
    and identical(@stretch_from_velocity[k], building.stretch_from_velocity)
    and identical(@stretch_from_net[k], building.stretch_from_net)
    and identical(@stretch_from_rise[k], building.stretch_from_rise)
    and identical(@velocity_from_velocity[k], building.velocity_from_velocity)
    and identical(@velocity_from_net[k], building.velocity_from_net)
    and identical(@velocity_from_rise[k], building.velocity_from_rise)
    and identical(@velocity_from_excess[k], building.velocity_from_excess)
    and identical(@drift_from_excess[k], building.drift_from_excess)
}

// Spare lanes are left as zeros, which never move.
inline fn Coefficients.of(batch: [Building]) -> Coefficients {
  require batch.size <= lanes
  claim every k, building in batch { result.has(k, building) }

  var coefficients = Coefficients {}
  for k, building in batch {
    coefficients.strength[k] = building.strength
    coefficients.stretch_from_velocity[k] = building.stretch_from_velocity
    coefficients.stretch_from_net[k] = building.stretch_from_net
    coefficients.stretch_from_rise[k] = building.stretch_from_rise
    coefficients.velocity_from_velocity[k] = building.velocity_from_velocity
    coefficients.velocity_from_net[k] = building.velocity_from_net
    coefficients.velocity_from_rise[k] = building.velocity_from_rise
    coefficients.velocity_from_excess[k] = building.velocity_from_excess
    coefficients.drift_from_excess[k] = building.drift_from_excess
  }

  coefficients
}

// How many steps there are from one Mark to the next.
pub const leg_size = 120

// The state of buildings that never yield as a leg of the recording starts, and their largest sway
// at the samples that its steps lead to.
pub data Mark {
  stretch: [F64; lanes] = [0.0; lanes],
  velocity: [F64; lanes] = [0.0; lanes],
  peak: [F64; lanes] = [0.0; lanes],
}

// The load as each of a leg's steps starts, and its rise during the step. It's quicker to work them
// out in vectors and load each into every lane than to work them out one by one.
data Loads { load: [F64; leg_size] = [0.0; leg_size], rise: [F64; leg_size] = [0.0; leg_size] }

// Returns how many steps the leg from `start` has.
inline fn Loads.set(edit self, ground: [F64], start: Size) -> Size {
  proved require start < ground.size
  claim result == min(leg_size, ground.size - 1 - start)
  claim every j in 0..result {
    identical(@load[j], -ground[start + j])
      and identical(@rise[j], ground[start + j] - ground[start + j + 1])
  }

  near = ground[start..].first_items(leg_size + 1)
  for j in 0..near.size - 1 { (@load[j], @rise[j]) = (-near[j], near[j] - near[j + 1]) }
  near.size - 1
}

fn last_sample(ground: [F64]) -> Size { max(ground.size - 1, 0) }

// A Motion in each lane.
data Motions {
  stretch: [F64; lanes] = [0.0; lanes],
  velocity: [F64; lanes] = [0.0; lanes],
  drift: [F64; lanes] = [0.0; lanes],
  peak: [F64; lanes] = [0.0; lanes],
  sample: [Int; lanes] = [0; lanes],
}

inline fn Motions.response(self, k: Size) -> Response {
  require k < lanes

  Response { peak: @peak[k], sample: @sample[k], drift: @drift[k] }
}

spec fn Motions.has(self, k: Int, motion: Motion) -> Bool {
  0 <= k < lanes
    and identical(@stretch[k], motion.stretch)
    and identical(@velocity[k], motion.velocity)
    and identical(@response(k), motion.response)
}

// Each building's lane is where the plain version is at sample `i`.
spec fn Motions.are_at(self, ground: [F64], batch: [Building], i: Int) -> Bool {
  every k, building in batch { @has(k, motion_at(ground, building, i)) }
}

// Takes `start` on from sample `first` to `last`. Each lane does the plain version's operations in
// its order, so that they agree to the last bit.
simd fn shake_lanes(
  ground: [F64],
  batch: [Building],
  first: Size,
  last: Size,
  start: Motions,
) -> Motions {
  require batch.size <= lanes
  proved require first <= last <= last_sample(ground) and start.are_at(ground, batch, first)
  claim result.are_at(ground, batch, last)

  coefficients = Coefficients.of(batch)
  var lane = copy start, loads = Loads {}, at = first
  while at < last {
    invariant at <= last and lane.are_at(ground, batch, at)

    count = loads.set(ground[..last + 1], at)
    for j in 0..count {
      invariant lane.are_at(ground, batch, at + j)

      (load, rise, i) = (loads.load[j], loads.rise[j], at + j + 1)
      for k in 0..lanes {
        invariant every m, building in batch {
          lane.has(m, motion_at(ground, building, if m < k { i } else { i - 1 }))
        }

        net = load - lane.stretch[k]

        var free_stretch = coefficients.stretch_from_rise[k].mul_add(rise, lane.stretch[k])
        free_stretch = coefficients.stretch_from_net[k].mul_add(net, free_stretch)
        free_stretch = coefficients.stretch_from_velocity[k].mul_add(lane.velocity[k], free_stretch)

        var free_velocity = coefficients.velocity_from_rise[k] * rise
        free_velocity = coefficients.velocity_from_net[k].mul_add(net, free_velocity)
        free_velocity =
          coefficients.velocity_from_velocity[k].mul_add(lane.velocity[k], free_velocity)

        // These comparisons are one instruction each, while `clamp` has to take care over NaN.
        strength = coefficients.strength[k]
        capped = if free_stretch > strength { strength } else { free_stretch }
        stretch = if capped < -strength { -strength } else { capped }
        excess = free_stretch - stretch
        slipped_velocity = coefficients.velocity_from_excess[k].mul_add(excess, free_velocity)
        slipped_drift = coefficients.drift_from_excess[k].mul_add(excess, lane.drift[k])

        slips = free_stretch.abs() > strength
        lane.stretch[k] = stretch
        lane.velocity[k] = if slips { slipped_velocity } else { free_velocity }
        lane.drift[k] = if slips { slipped_drift } else { lane.drift[k] }

        sway = (stretch + lane.drift[k]).abs()
        lane.sample[k] = if sway > lane.peak[k] { i } else { lane.sample[k] }
        lane.peak[k] = if sway > lane.peak[k] { sway } else { lane.peak[k] }
      }
    }

    at += count
  }

  lane
}

// Returns each building's response to the ground's acceleration, which is in g.
pub fn shake(ground: [F64], buildings: [Building]) -> List<Response> {
  claim result.size == buildings.size
  claim every k, building in buildings { identical(result[k], plain.shake(ground, building)) }

  var responses = List<Response>()
  while responses.size < buildings.size {
    batch = buildings[responses.size..].first_items(lanes)
    motions = shake_lanes(ground, batch, 0, last_sample(ground), Motions {})
    responses.append(List.filled_by(batch.size, k => motions.response(k)))
  }

  responses
}

// A lane has swung freely from sample `first` to `i`, and `peak` is its largest stretch on the way.
// If that's within its strength, the plain version has done the same.
spec fn has_swung(
  ground: [F64],
  building: Building,
  first: Int,
  i: Int,
  stretch: F64,
  velocity: F64,
  peak: F64,
) -> Bool {
  if not (peak >= 0.0) { return false }
  if peak > building.strength { return true }

  (before, now) = (motion_at(ground, building, first).response, motion_at(ground, building, i))
  identical(stretch, now.stretch)
    and identical(velocity, now.velocity)
    and identical(now.response.drift, before.drift)
    and (not cannot_beat(peak, before) or identical(now.response, before))
    and (not building.is_elastic() or now.response.peak == vectors.larger(peak, before.peak))
}

// A spring that has this drift, and isn't stretched beyond `reach`, can't raise the response's
// peak.
fn cannot_beat(reach: F64, response: Response) -> Bool {
  (reach + response.drift).abs() <= response.peak
    and (-reach + response.drift).abs() <= response.peak
}

proof fn less_cannot_beat(stretch: F64, reach: F64, response: Response) {
  require cannot_beat(reach, response), not (stretch.abs() > reach)
  claim not ((stretch + response.drift).abs() > response.peak)
  claim if not stretch.is_nan() { cannot_beat(stretch, response) }
}

proof fn swings_on(
  ground: [F64],
  building: Building,
  first: Int,
  i: Int,
  stretch: F64,
  velocity: F64,
  peak: F64,
) {
  require 0 <= i < ground.size - 1, ground.size <= Int.max_value()
  require has_swung(ground, building, first, i, stretch, velocity, peak)

  spec next = building.step(stretch, velocity, ground[i], ground[i + 1])
  spec next_peak = vectors.larger(next.0.abs(), peak)
  claim has_swung(ground, building, first, i + 1, next.0, next.1, next_peak)

  spec before = motion_at(ground, building, first).response
  if cannot_beat(next_peak, before) {
    less_cannot_beat(next.0, next_peak, before)
    less_cannot_beat(peak, next_peak, before)
  }
}

// Each building's lane has the plain version's stretch and velocity at sample `i`.
spec fn Mark.is_at(self, ground: [F64], batch: [Building], i: Int) -> Bool {
  batch.size <= lanes and every k, building in batch {
    identical(@stretch[k], motion_at(ground, building, i).stretch)
      and identical(@velocity[k], motion_at(ground, building, i).velocity)
  }
}

// Takes `start` on from sample `first` to `last`, and returns the state there with the largest
// stretches on the way. These are the plain version's operations again, without those for a slip.
inline fn swing(
  ground: [F64],
  batch: [Building],
  coefficients: Coefficients,
  first: Size,
  last: Size,
  start: Mark,
  edit loads: Loads,
) -> Mark {
  proved require first <= last < ground.size
  proved require every k, building in batch { coefficients.has(k, building) }
  claim if start.is_at(ground, batch, first) {
    every k, building in batch {
      has_swung(
        ground,
        building,
        first,
        last,
        result.stretch[k],
        result.velocity[k],
        result.peak[k],
      )
    }
  }

  spec is_true = start.is_at(ground, batch, first)
  var stretch = copy start.stretch, velocity = copy start.velocity, peak = [0.0; lanes], at = first
  while at < last {
    count = loads.set(ground[..last + 1], at)
    for j in 0..count {
      invariant if is_true {
        every m, building in batch {
          has_swung(ground, building, first, at + j, stretch[m], velocity[m], peak[m])
        }
      }

      (load, rise) = (loads.load[j], loads.rise[j])
      for k in 0..lanes {
        invariant if is_true {
          every m, building in batch {
            has_swung(
              ground,
              building,
              first,
              at + j + Int(m < k),
              stretch[m],
              velocity[m],
              peak[m],
            )
          }
        }

        proof if is_true and k < batch.size {
          swings_on(ground, batch[k], first, at + j, stretch[k], velocity[k], peak[k])
        }

        net = load - stretch[k]

        var next_stretch = coefficients.stretch_from_rise[k].mul_add(rise, stretch[k])
        next_stretch = coefficients.stretch_from_net[k].mul_add(net, next_stretch)
        stretch[k] = coefficients.stretch_from_velocity[k].mul_add(velocity[k], next_stretch)

        var next_velocity = coefficients.velocity_from_rise[k] * rise
        next_velocity = coefficients.velocity_from_net[k].mul_add(net, next_velocity)
        velocity[k] = coefficients.velocity_from_velocity[k].mul_add(velocity[k], next_velocity)

        peak[k] = vectors.larger(stretch[k].abs(), peak[k])
      }
    }

    at += count
  }

  Mark { stretch, velocity, peak }
}

// The sample that a leg starts from, or the last one if the recording has ended by then.
spec fn leg_start(ground: [F64], leg: Int) -> Int { min(leg * leg_size, max(ground.size - 1, 0)) }

// `marks` are those of the recording's first legs, for a building in lane `k`.
spec fn are_marks(marks: [Mark], k: Int, ground: [F64], building: Building) -> Bool {
  0 <= k < lanes and every leg, mark in marks { is_mark(mark, k, ground, building, leg) }
}

spec fn is_mark(mark: Mark, k: Int, ground: [F64], building: Building, leg: Int) -> Bool {
  start = motion_at(ground, building, leg * leg_size)
  end = motion_at(ground, building, leg_start(ground, leg + 1))
  0 <= k < lanes
    and leg * leg_size < ground.size - 1
    and identical(mark.stretch[k], start.stretch)
    and identical(mark.velocity[k], start.velocity)
    and end.response.peak == vectors.larger(mark.peak[k], start.response.peak)
}

simd fn mark_legs(ground: [F64], batch: [Building]) -> List<Mark> {
  require batch.size <= lanes
  proved require every building in batch { building.is_elastic() }
  claim result.size * leg_size >= ground.size - 1
  claim every k, building in batch { are_marks(result, k, ground, building) }

  coefficients = Coefficients.of(batch)
  var marks = List<Mark>(), now = Mark {}, loads = Loads {}
  marks.reserve(ground.size.ceil_div(leg_size))
  while marks.size * leg_size + 1 < ground.size {
    invariant now.is_at(ground, batch, leg_start(ground, marks.size))

    first = marks.size * leg_size
    next = swing(
      ground,
      batch,
      coefficients,
      first,
      min(first + leg_size, ground.size - 1),
      now,
      edit loads,
    )
    marks.push(Mark { ..now, peak: next.peak })
    now = next
  }

  marks
}

// Returns the response as the last of `marks` ends. This finds the first leg that has the
// building's peak, and goes over it again for the sample.
fn response_in_lane(ground: [F64], building: Building, marks: [Mark], lane: Size) -> Response {
  proved require building.is_elastic() and are_marks(marks, lane, ground, building)
  claim identical(result, motion_at(ground, building, leg_start(ground, marks.size)).response)

  var peak = 0.0, leg = 0
  for i, mark in marks {
    invariant peak == motion_at(ground, building, leg_start(ground, i)).response.peak
    invariant if peak > 0.0 {
      0 <= leg < i and motion_at(ground, building, leg * leg_size).response.peak < peak
    }

    if mark.peak[lane] > peak { (peak, leg) = (mark.peak[lane], i) }
  }

  if peak == 0.0 { return Response { peak: 0.0, sample: 0, drift: 0.0 } }

  spec end = leg_start(ground, marks.size)
  var stretch = marks[leg].stretch[lane], velocity = marks[leg].velocity[lane]
  var sample = leg * leg_size
  loop {
    invariant 0 <= sample < end and motion_at(ground, building, sample).response.peak < peak
    invariant identical(stretch, motion_at(ground, building, sample).stretch)
    invariant identical(velocity, motion_at(ground, building, sample).velocity)

    (stretch, velocity) = building.step(stretch, velocity, ground[sample], ground[sample + 1])
    sample += 1
    proof plain.peak_only_rises(ground, building, sample, end)
    proof plain.peak_is_first_largest_stretch(ground, building, sample)
    if stretch.abs() == peak { return Response { peak, sample, drift: 0.0 } }
  }
}

// What a recording does to a batch of buildings that never yield.
pub data Survey { responses: List<Response>, marks: List<Mark>, ground_peak: F64 }

pub spec fn Survey.is_of(self, ground: [F64], batch: [Building]) -> Bool {
  @responses.size == batch.size
    and @marks.size * leg_size >= ground.size - 1
    and every k, building in batch {
      building.is_elastic()
        and are_marks(@marks, k, ground, building)
        and identical(@responses[k], motion_at(ground, building, ground.size - 1).response)
    }
}

// Shakes buildings that never yield.
pub fn survey(ground: [F64], batch: [Building]) -> Survey {
  require batch.size <= lanes
  proved require every building in batch { building.is_elastic() }
  claim result.responses.size == batch.size
  claim every k, building in batch {
    identical(result.responses[k], plain.shake(ground, building))
  }

  marks = mark_legs(ground, batch)
  responses = List.filled_by(batch.size, k => response_in_lane(ground, batch[k], marks, k))
  Survey { responses, marks, ground_peak: vectors.peak(ground) }
}

// Returns the first sample of the first leg in which a spring of `weak` yields, and the lanes
// there.
fn Survey.first_yield(
  self,
  ground: [F64],
  strong: [Building],
  weak: [Building],
) -> (Size, Motions) {
  proved require @is_of(ground, strong) and are_weakened(weak, strong) and weak.size <= lanes
  claim result.0 <= last_sample(ground) and result.1.are_at(ground, weak, result.0)

  // If none does, this takes the last leg.
  var leg: Size = 0
  while leg + 1 < @marks.size {
    invariant every k, building in strong {
      motion_at(ground, building, leg * leg_size).response.peak <= weak[k].strength
    }

    if not every k in 0..weak.size { @marks[leg].peak[k] <= weak[k].strength } { break }
    leg += 1
  }

  if leg == 0 or weak.is_empty() { return (0, Motions {}) }

  first = leg * leg_size
  var start = Motions { stretch: @marks[leg].stretch, velocity: @marks[leg].velocity }
  for k, building in strong {
    invariant every m in 0..k { start.has(m, motion_at(ground, weak[m], first)) }

    response = response_in_lane(ground, building, @marks[..leg], k)
    (start.peak[k], start.sample[k], start.drift[k]) =
      (response.peak, response.sample, response.drift)
    proof plain.strong_enough(ground, building, weak[k].strength, first)
  }

  (first, start)
}

spec fn are_weakened(weak: [Building], strong: [Building]) -> Bool {
  weak.size == strong.size and every k, building in strong {
    building.can_yield() and identical(weak[k], building.with_strength(weak[k].strength))
  }
}

// Returns whether the responses of `lane`, which is at sample `first`, are sure to be final.
simd fn are_final(ground: [F64], batch: [Building], first: Size, lane: Motions) -> Bool {
  require batch.size <= lanes
  proved require first < ground.size and lane.are_at(ground, batch, first)
  claim if result {
    every k, building in batch {
      identical(lane.response(k), motion_at(ground, building, ground.size - 1).response)
    }
  }

  var loads = Loads {}
  start = Mark { stretch: lane.stretch, velocity: lane.velocity }
  rest = swing(ground, batch, Coefficients.of(batch), first, ground.size - 1, start, edit loads)
  for k, building in batch {
    if rest.peak[k] > building.strength or not cannot_beat(rest.peak[k], lane.response(k)) {
      return false
    }
  }

  true
}

// Shakes the surveyed buildings again, now with `strengths`. The slower steps that allow for a slip
// start with the first leg that has one. They stop at `calm_from`, which is a guess at a sample
// from which no spring yields. A wrong guess only takes longer.
pub fn Survey.shake_again(
  self,
  ground: [F64],
  batch: [Building],
  strengths: [Strength],
  calm_from: Size,
) -> List<Response> {
  require batch.size <= lanes, strengths.size == batch.size
  proved require @is_of(ground, batch) and every building in batch { building.can_yield() }
  claim result.size == batch.size
  claim every k, building in batch {
    identical(result[k], plain.shake(ground, building.with_strength(strengths[k])))
  }

  weak = List.filled_by(batch.size, k => batch[k].with_strength(strengths[k]))
  (first, start) = @first_yield(ground, batch, weak)
  (calm, last) = (calm_from.clamp(first, last_sample(ground)), last_sample(ground))
  var motions = shake_lanes(ground, weak, first, calm, start)
  if calm < last and not are_final(ground, weak, calm, motions) {
    motions = shake_lanes(ground, weak, calm, last, motions)
  }

  List.filled_by(batch.size, k => motions.response(k))
}
