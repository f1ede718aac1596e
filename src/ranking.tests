import ./helpers { candidate, rank_at_once }
import ./verdicts { Verdict }

fn rank(candidates: [Candidate], max_scale: MaxScale, count: Size) -> Ranking {
  rank_at_once(candidates.map(c => Verdict.exact(c)), max_scale, count)
}

// Returns the names of the selected, and of the refused.
fn names(ranking: Ranking) -> (Text, Text) {
  (ranking.selected.map(c => c.name).join(" "), ranking.refused.map(r => r.name).join(" "))
}

test "a perfect match is refused if it needs too much scaling, either way" {
  scale = each(4.0.nextafter(5.0), 0.25.nextafter(0.0), 0.0, F64.infinity(), F64.nan())
  ranking = rank([candidate("perfect", scale, 0.0), candidate("poor", 1.0, 9.0)], 4.0, 2)
  expect names(ranking) == ("poor", "perfect")
}

test "the limit itself is allowed, the best come first, and ties keep their order" {
  candidates = [
    candidate("a", 4.0, 0.3),
    candidate("b", 9.0, 0.0),
    candidate("c", 0.25, 0.1),
    candidate("d", 1.0, 0.3),
  ]

  (count, expected) = each((0, ""), (2, "c a"), (9, "c a d"))
  ranking = rank(candidates, 4.0, count)
  expect names(ranking) == (expected, "b")
}

expect rank([], 4.0, 1) == Ranking { selected: [], refused: [] }
