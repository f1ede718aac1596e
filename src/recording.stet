import ./quantities { Acceleration, Seconds, are_accelerations }

// The ground's acceleration in g, with `step` between samples and with its offset removed.
pub type Recording {
  pub readonly step: Seconds,
  pub readonly ground: List<F64>,
  pub readonly offset: F64,
}

pub spec fn Recording.is_silent(self) -> Bool {
  every a in @ground { a == 0.0 }
}

// The offset is the mean of the samples.
pub fn Recording.new(step: Seconds, take samples: List<F64>) -> Recording {
  require samples.size > 0
  proved require are_accelerations(samples)
  claim identical(result.step, step) and result.ground.size == samples.size

  // A silent recording becomes exactly zero, whatever its offset.
  claim if samples.all(sample => sample == samples[0]) { result.is_silent() }

  // The rounded mean of equal numbers may differ from them, which would make a silent recording
  // shake. So this averages their distances from the first, which are then exactly zero.
  first = samples[0]
  var total = 0.0
  for sample in samples {
    invariant if samples.all(other => other == first) { total == 0.0 }

    total += sample - first
  }

  mean = total / F64(samples.size)
  var ground = samples
  for i in 0..ground.size { ground[i] = ground[i] - first - mean }

  Recording { step, ground, offset: first + mean }
}

// A cycle needs 10 samples. This is a little under, because a step that comes from rounded times
// may be a little long.
const too_few_samples_per_cycle = 9.999

// Returns whether a cycle has too few samples to trust: a peak may fall well between two of them.
pub fn Recording.is_too_short(self, period: Seconds) -> Bool {
  claim if period <= 9.999 * @step { result }
  claim if period >= 10.0 * @step { not result }

  period <= too_few_samples_per_cycle * @step
}

expect Recording(0.01, [1.0, 2.0, 6.0]).ground == [-2.0, -1.0, 3.0]
expect Recording(0.01, [1.0, 2.0, 6.0]).offset == 3.0

test "a constant recording becomes exactly zero" (level: Acceleration, size: u8) {
  expect Recording(0.01, List.filled(Int(size) + 1, level)).ground.all(a => a == 0.0)
}

test "ten samples a cycle are enough, and fewer aren't" {
  ms = each(1..100)
  recording = Recording(F64(ms) / 1000.0, [0.0])
  expect not recording.is_too_short(F64(ms) / 100.0)
  expect recording.is_too_short(F64(ms) / 100.0 * 0.99989)
}
