import sim
import ./helpers { Shaking, any_ground, any_period, is_within, quake }
import ./plain
import ./quantities { Seconds }
import ./recording { Recording }

// Makes both searches, which have to agree.
fn design_for(ground: [F64], strong: Building, damping: Damping, ductility: Ductility) -> Design {
  design = search(ground, strong, plain.shake(ground, strong), ductility)
  expect search_all(ground, [strong], damping, shaker.survey(ground, [strong]), ductility)
    == [design]
  design
}

fn demand(ground: [F64], strong: Building, strength: F64) -> F64 {
  plain.shake(ground, strong.with_strength(strength)).peak / strength
}

test "the strength holds, a slightly weaker one doesn't, and stronger ones do" {
  ground = quake(each(1, 2), 150)
  strong = building.elastic(each(0.1, 0.4, 3.0), 0.05, 0.01)
  ductility = Ductility(each(1.5, 6.0))
  design = design_for(ground, strong, 0.05, ductility)

  expect plain.shake(ground, strong.with_strength(design.strength)) == design.response
  expect ductility * 0.999 < design.response.peak / design.strength <= ductility
  expect demand(ground, strong, design.strength * (1.0 - 2e-5)) > ductility

  var stronger = plain.shake(ground, strong).peak
  while stronger > design.strength {
    expect demand(ground, strong, stronger) <= ductility
    stronger *= 0.99
  }
}

test "a sudden load needs the strength that its energy says" {
  ductility = Ductility(each(1.0, 2.0, 5.0))
  design = design_for(List.filled(800, 1.0), building.elastic(1.0, 0.0, 0.005), 0.0, ductility)
  expect is_within(design.strength, 2.0 * ductility / (2.0 * ductility - 1.0), 1e-3)
}

test "where several strengths give the ductility, the greatest is found" {
  // Find a dip: a ductility that's exceeded at one strength, and met again at a weaker one.
  ground = quake(5, 400)
  var dips = 0
  for tenths in 1..10 {
    strong = building.elastic(F64(tenths) / 10.0, 0.02, 0.01)
    top = plain.shake(ground, strong).peak
    demands = List.filled_by(20, i => demand(ground, strong, top * 0.99.powi(10 * i)))
    for i in 1..demands.size - 1 {
      if demands[i + 1] >= demands[i] { continue }

      dips += 1
      design = design_for(ground, strong, 0.02, (demands[i] + demands[i + 1]) / 2.0)
      expect design.strength > top * 0.99.powi(10 * i)
    }
  }

  expect dips > 0
}

test "a ductility of one needs the elastic strength" {
  ground = quake(3, 150)
  strong = building.elastic(0.5, 0.05, 0.01)
  elastic = plain.shake(ground, strong)
  expect design_for(ground, strong, 0.05, 1.0)
    == Design { strength: elastic.peak, response: elastic }
}

test "silence needs no strength" {
  expect design_for([0.0, 0.0, 0.0], building.elastic(0.5, 0.05, 0.01), 0.05, 4.0)
    == Design { strength: 0.0, response: Response { peak: 0.0, sample: 0, drift: 0.0 } }
}

test "the search ends on the faintest and the fiercest shaking" {
  size = each(1e-320, 1e9)
  ductility = Ductility(each(4.0, 1e9))
  design = design_for([size, -size, size], building.elastic(0.1, 0.05, 0.01), 0.05, ductility)
  expect design.strength > 0.0 and design.response.peak <= ductility * design.strength
}

test "the quick search gives the plain one's designs" (seed: u8) {
  ground = any_ground(seed, 400)
  damping = Damping(sim.one_of([0.0, 0.02, 0.05, 0.5, 0.999]))
  ductility = Ductility(sim.one_of([1.0, 1.001, 2.0, 4.0]))
  batch = List.filled_by(2, _ => building.elastic(any_period(), damping, 0.01))
  survey = shaker.survey(ground, batch)
  for k, design in search_all(ground, batch, damping, survey, ductility) {
    expect design == search(ground, batch[k], plain.shake(ground, batch[k]), ductility)
  }
}

test "a trial that only rounding decides is left to the exact code" {
  // The ductility is that of the tenth strength, or the next float on either side.
  ground = quake(each(1, 2), 150)
  strong = building.elastic(0.4, 0.05, 0.01)
  var strength = plain.shake(ground, strong).peak
  for _ in 0..10 { strength *= 0.99 }
  edge = demand(ground, strong, strength)
  _ = design_for(ground, strong, 0.05, Ductility(edge.nextafter(each(0.0, edge, 9.0))))
}

test "a proposal that doesn't hold is never returned" {
  ground = quake(1, 100)
  strong = building.elastic(0.4, 0.05, 0.01)
  elastic = plain.shake(ground, strong)
  strength = elastic.peak / 50.0
  weak = Design { strength, response: plain.shake(ground, strong.with_strength(strength)) }
  expect confirm(ground, strong, elastic, 2.0, weak) == search(ground, strong, elastic, 2.0)
}

test "the quick search gives the plain one's design on a long recording with no damping" {
  set_time_limit(120s)
  period = Seconds(each(0.1, 5.0))
  _ = design_for(each(Shaking.all).long(period), building.elastic(period, 0.0, 0.01), 0.0, 1.2)
}

test "the quick search gives the plain one's design on a long recording in substeps" {
  set_time_limit(120s)
  period = Seconds(each(0.2, 0.99))
  fine = Recording(0.01, each(Shaking.all).long(period)).subdivided()
  _ = design_for(fine.ground, building.elastic(period, 0.02, fine.step), 0.02, 1.2)
}
