import ./helpers { candidate }

test "the cutoff is the worst of the best, once enough are allowed" {
  var tally = Tally(4.0, 2), cutoffs = List<F64>()
  for (scale, misfit) in [(1.0, 0.5), (9.0, 0.0), (1.0, 0.7), (1.0, 0.9), (1.0, 0.1)] {
    tally.add([:exact(candidate("a", scale, misfit))])
    tally.lower_cutoff()
    cutoffs.push(tally.cutoff)
  }

  expect cutoffs == [F64.infinity(), F64.infinity(), 0.7, 0.7, 0.5]
}

test "recordings keep their order from round to round, whether or not their fits are rough" {
  (a, b) = (candidate("a", 1.0, 0.5), candidate("b", 2.0, 0.5))
  (x, y) = (Refusal { name: "x", reason: :scale(9.0) }, Refusal { name: "y", reason: :scale(0.1) })
  z = Refusal { name: "z", reason: :silent }
  var tally = Tally(4.0, 1)
  tally.add([:exact(a), :refused(x)])
  tally.lower_cutoff()
  tally.add([:outranked(0.6), :exact(candidate("y", 0.1, 0.0)), :refused(z), :exact(b)])
  expect tally.rank() == Ranking { selected: [a], refused: [x, y, z] }
}
