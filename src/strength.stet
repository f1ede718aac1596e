// Searches for the strength that holds a building's yielding to a chosen ductility.
//
// A weaker spring doesn't always yield more, so several strengths can give the same ductility, and
// bisection could land on any of them. The safe one is the greatest. So this starts at the strength
// that never yields, and steps down until it meets one that fails, with a trial in each lane.
import ./building { Building, Response }
import ./quantities { Ductility }
import ./shaker { lanes }

// A strength as a fraction of the building's weight, and the response with it.
pub data Design { strength: F64, response: Response }

// The first descent goes by 1%. Each later one divides the step that failed among the lanes.
const ratios = [0.99, 0.99.pow(1.0 / F64(lanes)), 0.99.pow(1.0 / F64(lanes * lanes))]

// A strength is also the scaled sway at which the spring starts to yield.
fn Design.holds(self, ductility: Ductility) -> Bool { @response.peak <= ductility * @strength }

// Weakens `start` by `ratio` again and again, and returns the last design before one that fails.
fn descend(
  ground: [F64],
  strong: Building,
  ductility: Ductility,
  start: Design,
  ratio: F64,
) -> Design {
  claim identical(result, start) or result.holds(ductility)

  var held = start
  loop {
    var trials = List<Building>(), strength = held.strength
    for _ in 0..lanes {
      strength *= ratio
      trials.push(strong.with_strength(strength))
    }

    for i, response in shaker.shake(ground, trials) {
      trial = Design { strength: trials[i].strength, response }

      // A strength of zero, as silence needs, or one of the very least floats, can't get weaker.
      if not (trial.strength < held.strength and trial.holds(ductility)) { return held }
      held = trial
    }
  }
}

// `strong` is a building that never yields, and `elastic` is its response.
pub fn search(ground: [F64], strong: Building, elastic: Response, ductility: Ductility) -> Design {
  // The building either doesn't yield at all, or yields no more than was chosen.
  claim identical(result, Design { strength: elastic.peak, response: elastic })
    or result.response.peak <= ductility * result.strength

  var design = Design { strength: elastic.peak, response: elastic }
  for ratio in ratios { design = descend(ground, strong, ductility, design, ratio) }
  design
}
