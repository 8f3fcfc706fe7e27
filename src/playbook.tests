fn position(id: PositionId, grade: Grade) -> Position { Position { id, grade } }

fn clause(ids: [PositionId]) -> Clause {
  Clause { title: "Cap", positions: ids.map(id => position(id, :acceptable)) }
}

test "a slug has one spelling" {
  expect is_slug("cap-2x") and is_slug("a".repeat(40))
  expect not is_slug(each("", "Cap", "cap ", "a/b", "é", "a".repeat(41)))
}

test "positions run from preferred to unacceptable, and none comes twice" {
  expect Ranking.of([position("a", :preferred), position("b", :unacceptable)]) is not none
  expect Ranking.of([position("a", :unacceptable), position("b", :acceptable)]) is none
  expect Ranking.of([position("a", :preferred), position("a", :acceptable)]) is none
  expect Ranking.of([]) is none
}

test "a revision may add and reorder positions, but not drop one" {
  expect clause(["b", "c", "a"]).keeps_positions_of(clause(["a", "b"]))
  expect not clause(["a", "c"]).keeps_positions_of(clause(["a", "b"]))
}
