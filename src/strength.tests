import ./helpers { is_within, quake }
import ./plain

fn design_for(ground: [F64], strong: Building, ductility: Ductility) -> Design {
  search(ground, strong, plain.shake(ground, strong), ductility)
}

fn demand(ground: [F64], strong: Building, strength: F64) -> F64 {
  plain.shake(ground, strong.with_strength(strength)).peak / strength
}

test "the strength holds, a slightly weaker one doesn't, and stronger ones do" {
  ground = quake(each(1, 2), 150)
  strong = building.elastic(each(0.1, 0.4, 3.0), 0.05, 0.01)
  ductility = Ductility(each(1.5, 6.0))
  design = design_for(ground, strong, ductility)

  expect plain.shake(ground, strong.with_strength(design.strength)) == design.response
  expect ductility * 0.999 < design.response.peak / design.strength <= ductility
  expect demand(ground, strong, design.strength * (1.0 - 2e-5)) > ductility

  var stronger = plain.shake(ground, strong).peak
  while stronger > design.strength {
    expect demand(ground, strong, stronger) <= ductility
    stronger *= 0.99
  }
}

test "a sudden load needs the strength that its energy says" {
  ductility = Ductility(each(1.0, 2.0, 5.0))
  design = design_for(List.filled(800, 1.0), building.elastic(1.0, 0.0, 0.005), ductility)
  expect is_within(design.strength, 2.0 * ductility / (2.0 * ductility - 1.0), 1e-3)
}

test "where several strengths give the ductility, the greatest is found" {
  // Find a dip: a ductility that's exceeded at one strength, and met again at a weaker one.
  ground = quake(5, 400)
  var dips = 0
  for tenths in 1..10 {
    strong = building.elastic(F64(tenths) / 10.0, 0.02, 0.01)
    top = plain.shake(ground, strong).peak
    demands = List.filled_by(20, i => demand(ground, strong, top * 0.99.powi(10 * i)))
    for i in 1..demands.size - 1 {
      if demands[i + 1] >= demands[i] { continue }

      dips += 1
      design = design_for(ground, strong, (demands[i] + demands[i + 1]) / 2.0)
      expect design.strength > top * 0.99.powi(10 * i)
    }
  }

  expect dips > 0
}

test "a ductility of one needs the elastic strength" {
  ground = quake(3, 150)
  strong = building.elastic(0.5, 0.05, 0.01)
  elastic = plain.shake(ground, strong)
  expect design_for(ground, strong, 1.0) == Design { strength: elastic.peak, response: elastic }
}

test "silence needs no strength" {
  expect design_for([0.0, 0.0, 0.0], building.elastic(0.5, 0.05, 0.01), 4.0)
    == Design { strength: 0.0, response: Response { peak: 0.0, sample: 0, drift: 0.0 } }
}

test "the search ends on the faintest and the fiercest shaking" {
  size = each(1e-320, 1e9)
  ductility = Ductility(each(4.0, 1e9))
  design = design_for([size, -size, size], building.elastic(0.1, 0.05, 0.01), ductility)
  expect design.strength > 0.0 and design.response.peak <= ductility * design.strength
}
