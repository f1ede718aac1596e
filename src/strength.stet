// Searches for the strength that holds a building's yielding to a chosen ductility.
//
// A weaker spring doesn't always yield more, so several strengths can give the same ductility, and
// bisection could land on any of them. The safe one is the greatest. So this starts at the strength
// that never yields, and steps down until it meets one that fails, with a trial in each lane.
import ./building { Building, Response, Strength }
import ./history { Leg }
import ./plain { motion_at }
import ./quantities { Damping, Ductility }
import ./recurrence
import ./shaker { Survey, lanes }
import ./trials { Rig }
import ./yielding { Lanes }

// A strength as a fraction of the building's weight, and the response with it.
pub data Design { strength: Strength, response: Response }

// The first descent goes by 1%. Each later one divides the step that failed among the lanes.
const ratios = [0.99, 0.99.pow(1.0 / F64(lanes)), 0.99.pow(1.0 / F64(lanes * lanes))]

// A strength is also the scaled sway at which the spring starts to yield.
fn Design.holds(self, ductility: Ductility) -> Bool { @response.peak <= ductility * @strength }

// The peak sway of the building with this strength, over the whole recording, is at most
// `ductility` times the sway at which it yields.
spec fn is_enough(
  strength: Strength,
  ground: [F64],
  strong: Building,
  ductility: Ductility,
) -> Bool {
  require strong.can_yield()

  motion_at(ground, strong.with_strength(strength), ground.size - 1).response.peak
    <= ductility * strength
}

// The response is that of the building with this strength, over the whole recording.
spec fn Design.is_trial(self, ground: [F64], strong: Building) -> Bool {
  strong.can_yield()
    and identical(
      @response,
      motion_at(ground, strong.with_strength(@strength), ground.size - 1).response,
    )
}

pub spec fn Design.is_sound(self, ground: [F64], strong: Building, ductility: Ductility) -> Bool {
  @is_trial(ground, strong) and @response.peak <= ductility * @strength
}

// Weakens `start` by `ratio` again and again, and returns the last design before one that fails.
fn descend(
  ground: [F64],
  strong: Building,
  ductility: Ductility,
  start: Design,
  ratio: F64,
) -> Design {
  proved require start.is_sound(ground, strong, ductility)
  claim result.is_sound(ground, strong, ductility)
  claim if 0.0 <= result.strength * ratio < result.strength {
    not is_enough(result.strength * ratio, ground, strong, ductility)
  }

  var held = start
  loop {
    var trials = List<Building>(), strength = held.strength
    for _ in 0..lanes {
      invariant identical(strength, trials.last()?.strength else held.strength)
      invariant every i, trial in trials {
        identical(trial, strong.with_strength(trial.strength))
          and identical(
            F64(trial.strength),
            ratio * if i == 0 { held.strength } else { trials[i - 1].strength },
          )
      }

      strength *= ratio
      trials.push(strong.with_strength(strength))
    }

    spec first = held.strength
    for i, response in shaker.shake(ground, trials) {
      invariant identical(held.strength, if i == 0 { first } else { trials[i - 1].strength })

      trial = Design { strength: trials[i].strength, response }

      // A strength of zero, as silence needs, or one of the very least floats, can't get weaker.
      if not (trial.strength < held.strength and trial.holds(ductility)) { return held }
      held = trial
    }
  }
}

// The plain version, which says what `search_all` has to give. `strong` is a building that never
// yields, and `elastic` is its response.
pub fn search(ground: [F64], strong: Building, elastic: Response, ductility: Ductility) -> Design {
  proved require strong.is_elastic() and strong.can_yield()
  proved require identical(elastic, motion_at(ground, strong, ground.size - 1).response)
  claim result.is_sound(ground, strong, ductility)

  // A spring that's weaker by the last ratio, which is under 0.002%, yields too much.
  spec weaker = result.strength * ratios[2]
  claim if 0.0 <= weaker < result.strength { not is_enough(weaker, ground, strong, ductility) }

  proof plain.strong_enough(ground, strong, elastic.peak, ground.size - 1)
  var design = Design { strength: elastic.peak, response: elastic }
  for i, ratio in ratios {
    invariant design.is_sound(ground, strong, ductility)
    invariant if i > 0 and 0.0 <= design.strength * ratios[i - 1] < design.strength {
      not is_enough(design.strength * ratios[i - 1], ground, strong, ductility)
    }

    design = descend(ground, strong, ductility, design, ratio)
  }

  design
}

// A strength that a quick search found. Its spring doesn't yield from sample `end` on.
data Proposal { strength: Strength, end: Size }

// Returns how many lanes hold before the first that fails, or none if rounding could change that.
// A building's peak sway is its strength plus its largest drift.
fn count_holding(drifts: Lanes, strengths: Lanes, ductility: Ductility, margin: F64) -> Size? {
  for k in 0..lanes {
    spare = (ductility - 1.0) * strengths[k] - drifts[k]
    if spare < -margin { return k }
    if not (spare > margin) { return none }
  }

  lanes
}

fn count_holding_exactly(
  ground: [F64],
  strong: Building,
  strengths: Lanes,
  ductility: Ductility,
) -> Size {
  for k, response in shaker.shake(ground, strengths.map(s => strong.with_strength(s))) {
    trial = Design { strength: strengths[k], response }
    if not trial.holds(ductility) { return k }
  }

  lanes
}

// Below this peak, the squares in a quick trial could underflow.
const faintest_peak = 1e-100

// Takes the same steps as `search`, by quick trials. Returns none if the shaking is too faint.
fn propose(
  ground: [F64],
  strong: Building,
  damping: Damping,
  survey: Survey,
  lane: Size,
  ductility: Ductility,
  edit room: List<Leg>,
) -> Proposal? {
  peak = survey.responses[lane].peak
  if peak == 0.0 { return Proposal { strength: peak, end: 0 } }
  if peak < faintest_peak { return none }

  rounding = recurrence.rounding(ground.size, strong.phase_step, damping)
  var rig = Rig(strong, damping, survey, lane, replace(edit room, []))
  var held = Proposal { strength: peak, end: 0 }
  for ratio in ratios {
    var holding: Size = lanes
    while holding == lanes {
      var strengths = [0.0; lanes], strength = held.strength
      for k in 0..lanes {
        strength *= ratio
        strengths[k] = strength
      }

      margin = rounding * (peak + ductility * held.strength)
      outcome = rig.run(ground, strengths, margin)
      var end = outcome.end
      holding = count_holding(outcome.drifts, strengths, ductility, margin) else {
        end = ground.size
        count_holding_exactly(ground, strong, strengths, ductility)
      }

      if holding > 0 { held = Proposal { strength: strengths[holding - 1], end } }
    }
  }

  room = rig.into_room()
  held
}

// Returns the proposed design if its real trial holds, and otherwise makes the plain search.
fn confirm(
  ground: [F64],
  strong: Building,
  elastic: Response,
  ductility: Ductility,
  proposed: Design?,
) -> Design {
  proved require strong.is_elastic() and strong.can_yield()
  proved require identical(elastic, motion_at(ground, strong, ground.size - 1).response)
  proved require if proposed is some(design) { design.is_trial(ground, strong) }
  claim result.is_sound(ground, strong, ductility)

  if proposed is some(design) and design.holds(ductility) { return design }
  search(ground, strong, elastic, ductility)
}

// Returns what `search` does for each building in `batch`, which `survey` is of. Quick trials
// choose the strengths, and then one real trial of each gives its response.
pub fn search_all(
  ground: [F64],
  batch: [Building],
  damping: Damping,
  survey: Survey,
  ductility: Ductility,
) -> List<Design> {
  proved require survey.is_of(ground, batch) and every strong in batch { strong.can_yield() }

  // This holds whatever the quick trials propose.
  claim result.size == batch.size
  claim every k, strong in batch { result[k].is_sound(ground, strong, ductility) }

  var room = List<Leg>(), proposals = List<Proposal?>()
  room.reserve(survey.marks.size)
  for k, strong in batch {
    proposals.push(propose(ground, strong, damping, survey, k, ductility, edit room))
  }

  strengths = proposals.map(proposal => Strength(proposal?.strength else F64.infinity()))
  end = proposals.map(proposal => proposal?.end else 0).max() else 0
  responses = survey.shake_again(ground, batch, strengths, end)
  List.filled_by(batch.size, k => {
    proposed = proposals[k].map(_ => Design { strength: strengths[k], response: responses[k] })
    confirm(ground, batch[k], survey.responses[k], ductility, proposed)
  })
}
