// Searches for the strength that holds a building's yielding to a chosen ductility.
//
// A weaker spring doesn't always yield more, so several strengths can give the same ductility, and
// bisection could land on any of them. The safe one is the greatest. So this starts at the strength
// that never yields, and steps down until it meets one that fails, with a trial in each lane.
import ./building { Building, Response }
import ./history { Leg }
import ./quantities { Damping, Ductility }
import ./recurrence
import ./shaker { Survey, lanes }
import ./trials { Rig }
import ./yielding { Lanes }

// A strength as a fraction of the building's weight, and the response with it.
pub data Design { strength: F64, response: Response }

// The first descent goes by 1%. Each later one divides the step that failed among the lanes.
const ratios = [0.99, 0.99.pow(1.0 / F64(lanes)), 0.99.pow(1.0 / F64(lanes * lanes))]

// A strength is also the scaled sway at which the spring starts to yield.
fn Design.holds(self, ductility: Ductility) -> Bool { @response.peak <= ductility * @strength }

// Weakens `start` by `ratio` again and again, and returns the last design before one that fails.
fn descend(
  ground: [F64],
  strong: Building,
  ductility: Ductility,
  start: Design,
  ratio: F64,
) -> Design {
  claim identical(result, start) or result.holds(ductility)

  var held = start
  loop {
    var trials = List<Building>(), strength = held.strength
    for _ in 0..lanes {
      strength *= ratio
      trials.push(strong.with_strength(strength))
    }

    for i, response in shaker.shake(ground, trials) {
      trial = Design { strength: trials[i].strength, response }

      // A strength of zero, as silence needs, or one of the very least floats, can't get weaker.
      if not (trial.strength < held.strength and trial.holds(ductility)) { return held }
      held = trial
    }
  }
}

// The plain version, which says what `search_all` has to give. `strong` is a building that never
// yields, and `elastic` is its response.
pub fn search(ground: [F64], strong: Building, elastic: Response, ductility: Ductility) -> Design {
  // The building either doesn't yield at all, or yields no more than was chosen.
  claim identical(result, Design { strength: elastic.peak, response: elastic })
    or result.response.peak <= ductility * result.strength

  var design = Design { strength: elastic.peak, response: elastic }
  for ratio in ratios { design = descend(ground, strong, ductility, design, ratio) }
  design
}

// A strength that a quick search found. Its spring doesn't yield from sample `end` on.
data Proposal { strength: F64, end: Size }

// Returns how many lanes hold before the first that fails, or none if rounding could change that.
// A building's peak sway is its strength plus its largest drift.
fn count_holding(drifts: Lanes, strengths: Lanes, ductility: Ductility, margin: F64) -> Size? {
  for k in 0..lanes {
    spare = (ductility - 1.0) * strengths[k] - drifts[k]
    if spare < -margin { return k }
    if not (spare > margin) { return none }
  }

  lanes
}

fn count_holding_exactly(
  ground: [F64],
  strong: Building,
  strengths: Lanes,
  ductility: Ductility,
) -> Size {
  for k, response in shaker.shake(ground, strengths.map(s => strong.with_strength(s))) {
    trial = Design { strength: strengths[k], response }
    if not trial.holds(ductility) { return k }
  }

  lanes
}

// Below this peak, the squares in a quick trial could underflow.
const faintest_peak = 1e-100

// Takes the same steps as `search`, by quick trials. Returns none if the shaking is too faint.
fn propose(
  ground: [F64],
  strong: Building,
  damping: Damping,
  survey: Survey,
  lane: Size,
  ductility: Ductility,
  edit room: List<Leg>,
) -> Proposal? {
  peak = survey.responses[lane].peak
  if peak == 0.0 { return Proposal { strength: peak, end: 0 } }
  if peak < faintest_peak { return none }

  rounding = recurrence.rounding(ground.size, strong.phase_step, damping)
  var rig = Rig(strong, damping, survey, lane, replace(edit room, []))
  var held = Proposal { strength: peak, end: 0 }
  for ratio in ratios {
    var holding: Size = lanes
    while holding == lanes {
      var strengths = [0.0; lanes], strength = held.strength
      for k in 0..lanes {
        strength *= ratio
        strengths[k] = strength
      }

      margin = rounding * (peak + ductility * held.strength)
      outcome = rig.run(ground, strengths, margin)
      var end = outcome.end
      holding = count_holding(outcome.drifts, strengths, ductility, margin) else {
        end = ground.size
        count_holding_exactly(ground, strong, strengths, ductility)
      }

      if holding > 0 { held = Proposal { strength: strengths[holding - 1], end } }
    }
  }

  room = rig.into_room()
  held
}

// Returns the proposed design if its real trial holds, and otherwise makes the plain search.
fn confirm(
  ground: [F64],
  strong: Building,
  elastic: Response,
  ductility: Ductility,
  proposed: Design?,
) -> Design {
  claim identical(result, Design { strength: elastic.peak, response: elastic })
    or result.response.peak <= ductility * result.strength

  if proposed is some(design) {
    if design.strength == elastic.peak {
      return Design { strength: elastic.peak, response: elastic }
    }

    if design.holds(ductility) { return design }
  }

  search(ground, strong, elastic, ductility)
}

// Returns what `search` does for each building in `batch`, which `survey` is of. Quick trials
// choose the strengths, and then one real trial of each gives its response.
pub fn search_all(
  ground: [F64],
  batch: [Building],
  damping: Damping,
  survey: Survey,
  ductility: Ductility,
) -> List<Design> {
  // Each building either doesn't yield at all, or yields no more than was chosen.
  claim result.size == batch.size
  claim every k, design in result {
    identical(design, Design { strength: survey.responses[k].peak, response: survey.responses[k] })
      or design.response.peak <= ductility * design.strength
  }

  var room = List<Leg>(), proposals = List<Proposal?>()
  room.reserve(survey.marks.size)
  for k, strong in batch {
    proposals.push(propose(ground, strong, damping, survey, k, ductility, edit room))
  }

  // Once a spring has yielded for the last time, its response can't change.
  end = proposals.map(proposal => proposal?.end else 0).max() else 0
  responses = survey.shake_again(ground[..end], List.filled_by(batch.size, k => {
    if proposals[k] is some(proposal) {
      batch[k].with_strength(proposal.strength)
    } else {
      batch[k]
    }
  }))

  List.filled_by(batch.size, k => {
    proposed =
      proposals[k].map(found => Design { strength: found.strength, response: responses[k] })
    confirm(ground, batch[k], survey.responses[k], ductility, proposed)
  })
}
