import ./quantities { Acceleration, Seconds, Step, are_accelerations }

// The ground's acceleration in g, with `step` between samples and with its offset removed.
pub type Recording {
  pub readonly step: Step,
  pub readonly ground: List<F64>,
  pub readonly offset: F64,
  pub readonly start: F64?,  // The time of the first sample, if the file gives times.
}

pub spec fn Recording.is_silent(self) -> Bool {
  every a in @ground { a == 0.0 }
}

// One of its samples is over `times` as large as any of the other's.
pub spec fn Recording.dwarfs(self, other: Recording, times: F64) -> Bool {
  any a in @ground {
    a.abs() > 0.0 and every b in other.ground { not (times * b.abs() >= a.abs()) }
  }
}

// The offset is the mean of the samples.
pub fn Recording.new(step: Seconds, take samples: List<F64>, start: F64? = none) -> Recording {
  require samples.size > 0
  proved require are_accelerations(samples)
  claim identical(result.step, step) and result.ground.size == samples.size
  claim identical(result.start, start)

  // A silent recording becomes exactly zero, whatever its offset.
  claim if samples.all(sample => sample == samples[0]) { result.is_silent() }

  // The rounded mean of equal numbers may differ from them, which would make a silent recording
  // shake. So this averages their distances from the first, which are then exactly zero.
  first = samples[0]
  var total = 0.0
  for sample in samples {
    invariant if samples.all(other => other == first) { total == 0.0 }

    total += sample - first
  }

  mean = total / F64(samples.size)
  var ground = samples
  for i in 0..ground.size { ground[i] = ground[i] - first - mean }

  Recording { step, ground, offset: first + mean, start }
}

pub spec fn Recording.continues(self, own: Recording, size: Int) -> Bool {
  @ground.size == size >= own.ground.size
    and identical(@offset, own.offset)
    and identical(@start, own.start)
    and every i, a in @ground {
      identical(a, if i < own.ground.size { own.ground[i] } else { 0.0 })
    }
}

// Returns the same samples with `step` between them, and then still ground until there are `size`.
pub fn Recording.continued(take self, step: Step, size: Size) -> Recording {
  require size >= @ground.size
  claim identical(result.step, step) and result.continues(old self, size)

  var longer = self
  longer.step = step
  longer.ground.grow_to(size, 0.0)
  longer
}

// A cycle needs 10 samples. This is a little under, because a step that comes from rounded times
// may be a little long.
const too_few_samples_per_cycle = 9.999

// Returns whether a cycle has too few samples to trust: a peak may fall well between two of them.
pub fn Recording.is_too_short(self, period: Seconds) -> Bool {
  claim if period <= 9.999 * @step { result }
  claim if period >= 10.0 * @step { not result }

  period <= too_few_samples_per_cycle * @step
}

// Returns whether a cycle has under 100 samples, with the same allowance for rounded times. A
// spring only slips once a step, so its yielding then has to be followed in shorter steps.
pub fn Recording.needs_substeps(self, period: Seconds) -> Bool {
  claim if period <= 99.99 * @step { result }
  claim if period >= 100.0 * @step { not result }

  period <= 99.99 * @step
}

// How many substeps a step is cut into. It's odd, so that none ends halfway between two samples,
// where it would hide which of them a peak is nearer to.
pub const substeps = 11

// Returns the same shaking with a sample at each substep, on straight lines between its own.
pub fn Recording.subdivided(self) -> Recording {
  claim result.step == @step / F64(substeps)
  claim result.ground.size == (@ground.size - 1) * substeps + 1
  claim every i, sample in @ground { identical(result.ground[i * substeps], sample) }
  claim if @is_silent() { result.is_silent() }

  ground = List.filled_by((@ground.size - 1) * substeps + 1, i => {
    (sample, part) = (i / substeps, i % substeps)
    before = @ground[sample]
    if part == 0 { return before }
    before + (@ground[sample + 1] - before) * F64(part) / F64(substeps)
  })

  Recording { step: @step / F64(substeps), ground, offset: @offset, start: @start }
}

// Returns the recording's sample that's nearest to one of the subdivided recording's.
pub fn nearest_sample(substep: Int) -> Int {
  claim if substep >= 0 { 2 * (result * substeps - substep).abs() < substeps }

  (substep + substeps / 2) / substeps
}

expect Recording(0.01, [1.0, 2.0, 6.0]).ground == [-2.0, -1.0, 3.0]
expect Recording(0.01, [1.0, 2.0, 6.0]).offset == 3.0

test "a constant recording becomes exactly zero" (level: Acceleration, size: u8) {
  expect Recording(0.01, List.filled(Int(size) + 1, level)).ground.all(a => a == 0.0)
}

test "ten samples a cycle are enough, and fewer aren't" {
  ms = each(1..100)
  recording = Recording(F64(ms) / 1000.0, [0.0])
  expect not recording.is_too_short(F64(ms) / 100.0)
  expect recording.is_too_short(F64(ms) / 100.0 * 0.99989)
}

test "a hundred samples a cycle need no substeps, and fewer do" {
  ms = each(1..100)
  recording = Recording(F64(ms) / 1000.0, [0.0])
  expect not recording.needs_substeps(F64(ms) / 10.0)
  expect recording.needs_substeps(F64(ms) / 10.0 * 0.99989)
}

test "substeps are on straight lines between the samples" {
  expect Recording(0.01, [0.0, 11.0, -11.0]).subdivided().ground
    == List.filled_by(23, i => F64(min(i, 33 - 2 * i)))
}
