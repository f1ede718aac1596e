import ./angles { Rotated }
import ./building { Response, Strength }
import ./quantities { Seconds }
import ./strength { Design }

fn response(peak: F64) -> Response { Response { peak, sample: 0, drift: 0.0 } }

fn point(period: Seconds, peak: F64, is_too_short: Bool = false) -> Point {
  Point { period, is_too_short, elastic: response(peak) }
}

fn designed(elastic: Point, strength: Strength? = none) -> DesignPoint {
  DesignPoint {
    point: elastic,
    design: strength.map(s => Design { strength: s, response: response(2.0 * s) }),
  }
}

test "marks and labels are where their values say, whatever the periods' order" {
  points = [
    designed(point(10.0, 0.0)),
    designed(point(0.01, 2.0, true)),
    designed(point(1.0, 1.0), 0.5),
  ]
  lines = draw_designs(points).lines().map(line => Text(line))

  expect lines[1] == "       2 |?"
  expect lines[11] == "       1 |{" ".repeat(46)}*"
  expect lines[16] == "     0.5 |{" ".repeat(46)}o"
  expect lines[21] == "       0 |{" ".repeat(69)}*"
  expect lines[23] == "          {"0.01".pad_end(23)}{"0.1".pad_end(23)}{"1".pad_end(22)}10 s"
}

test "a flag isn't hidden by a mark in the same place" {
  points = [
    designed(point(0.1, 1.0, true)),
    designed(point(0.1001, 1.0), 1.0),
    designed(point(10.0, 0.0)),
  ]
  expect draw_designs(points).lines()[1] == "       1 |?"
}

test "the axis reaches a strength that's above every peak" {
  lines = draw_designs([designed(point(0.1, 1.0), 2.0)]).lines().map(line => Text(line))

  expect lines[1] == "       2 |o"
  expect lines[11] == "       1 |*"
}

fn pair_point(period: Seconds, rotd50: F64, rotd100: F64, is_too_short: Bool) -> PairPoint {
  peaks = Rotated { first: 0.0, second: 0.0, rotd50, rotd100, angle: 0, sample: 0 }
  PairPoint { period, is_too_short, peaks }
}

test "a pair has both its curves drawn, and both flagged" {
  lines = draw_pair([pair_point(0.01, 1.5, 2.0, true), pair_point(10.0, 0.5, 1.0, false)])
    .lines()
    .map(line => Text(line))

  expect lines[0] == "* RotD100 in g   o RotD50 in g   ? period too short"
  expect lines[1] == "       2 |?"
  expect lines[6] == "     1.5 |?"
  expect lines[11] == "       1 |{" ".repeat(69)}*"
  expect lines[16] == "     0.5 |{" ".repeat(69)}o"
}

test "any spectrum can be drawn" (first: Seconds, others: List<(Seconds, u16)>) {
  points = [point(first, 0.0)] + others.map(((period, peak)) => point(period, F64(peak)))
  expect draw(points).lines()[21].contains("*")
}
