// The free vibration of a building whose spring isn't slipping. One is given by its stretch `now`,
// and its stretch a sample `before`.
import masks
import ./history { Leg, posts }
import ./quantities { Damping }
import ./recurrence { Recurrence }
import ./shaker { leg_size }
import ./vectors { width }

const horizon = leg_size + 2 * width

// `j` samples on, the stretch is `from_now[j + 1]` of `now` plus `from_before[j + 1]` of `before`.
// The `posts` tables are the same for whole vectors of samples. Between two of those, the stretch
// is within `sag` times the amplitude of a straight line.
pub type Vibration {
  from_now: [F64; horizon],
  from_before: [F64; horizon],
  posts_from_now: [F64; posts],
  posts_from_before: [F64; posts],
  sag: F64,
  cosine: F64,
  cosecant: F64,
  pub readonly decay_per_leg: F64,
}

pub fn Vibration.of(motion: Recurrence, phase_step: F64, damping: Damping) -> Vibration {
  var from_now = [0.0; horizon], from_before = [0.0; horizon], before = 0.0, now = 1.0
  from_before[0] = 1.0
  for j in 1..horizon {
    from_now[j] = now
    from_before[j] = motion.from_before * before
    (before, now) = (now, motion.from_now().mul_add(now, from_before[j]))
  }

  var posts_from_now = [0.0; posts], posts_from_before = [0.0; posts]
  for k in 0..posts {
    posts_from_now[k] = from_now[1 + width * k]
    posts_from_before[k] = from_before[1 + width * k]
  }

  Vibration {
    from_now,
    from_before,
    posts_from_now,
    posts_from_before,
    sag: (F64(width) * phase_step).powi(2) / 8.0,
    cosine: 0.5 * motion.from_now(),
    cosecant: 1.0 / ((1.0 - damping * damping).sqrt() * phase_step).sin(),
    decay_per_leg: (-damping * phase_step * F64(leg_size)).exp(),
  }
}

// The stretch never exceeds the amplitude, which only shrinks.
pub inline fn Vibration.squared_amplitude(self, now: F64, before: F64) -> F64 {
  quadrature = (-@cosine).mul_add(before, now) * @cosecant
  quadrature.mul_add(quadrature, before * before)
}

// Returns the stretch some `samples` on, which may be -1.
pub inline fn Vibration.after(self, samples: Int, now: F64, before: F64) -> F64 {
  @from_now[samples + 1].mul_add(now, @from_before[samples + 1] * before)
}

// Returns how many samples from `at` pass before a leg's stretch plus a vibration exceeds `limit`,
// or else at least as many as the leg has left. It looks at the posts first, and then only at the
// vectors of samples beside those that are near the limit.
pub inline fn Vibration.samples_within(
  self,
  leg: Leg,
  at: Size,
  now: F64,
  before: F64,
  amplitude: F64,
  limit: F64,
) -> Size {
  require 1 <= at <= leg_size

  post = (at + width - 2) / width
  gap = 1 + width * post - at
  (post_now, post_before) = (@after(gap, now, before), @after(gap - 1, now, before))
  near = limit - leg.sag - @sag * amplitude

  var close: u16 = 0
  for k in 0..posts {
    part = @posts_from_before[k].mul_add(post_before, leg.posts[post + k])
    close |= if @posts_from_now[k].mul_add(post_now, part).abs() > near { u16(1) << k } else { 0 }
  }

  // Bit 0 is for the samples before the first post, and each other for the vector from a post.
  var left = (u64(close) | (u64(close) << 1) | u64(gap > 0)) & ((1 << (posts - post)) - 1)
  while left != 0 {
    j = max(gap + width * (masks.first_set_bit(left) - 1), 0)
    over = vectors.mask(k => {
      part = @from_before[j + k + 1].mul_add(before, leg.stretches[at + j + k])
      @from_now[j + k + 1].mul_add(now, part).abs() > limit
    })

    if over != 0 { return j + over.trailing_zeros() }
    left = masks.clear_first_set_bit(left)
  }

  leg_size
}
