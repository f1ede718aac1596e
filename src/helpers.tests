import math { pi }
import random

// Returns a made-up earthquake in g: smoothed noise that swells and fades.
pub fn quake(seed: Int, samples: Size) -> List<F64> {
  var rng = random.new(seed), level = 0.0, ground = List<F64>()
  for i in 0..samples {
    level = 0.8 * level + 0.1 * rng.normal()
    ground.push(level * (pi * F64(i) / F64(samples)).sin())
  }

  ground
}

// Returns whether `actual` differs from `expected` by no more than that fraction of it.
pub fn is_within(actual: F64, expected: F64, fraction: F64) -> Bool {
  (actual - expected).abs() <= fraction * expected.abs()
}
