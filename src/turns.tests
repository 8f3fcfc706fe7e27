import ./moves { kind_of, moves_on }
import ./samples { exchange, four_positions, three_clauses }

test "the turns after the first round each count as their last draft" {
  (we, they) = ("ours cap=a", "theirs cap=d")
  drafts = exchange([they, they, we, they, we, we, they])
  expect later_turns(drafts).map(turn => (turn.side().name, turn.round, turn.draft_number))
    == [("theirs", 2, 4), ("ours", 2, 6), ("theirs", 3, 7)]
  expect later_turns(drafts[..each(0..=3)]).is_empty()
}

test "a turn of one draft concedes just what a history calls a concession" {
  (side, other) = each(("ours", "theirs"), ("theirs", "ours"))
  ids = ["a", "b", "c", "d"]
  drafts = exchange([
    "{side} cap={ids[each(0..4)]}",
    "{other} cap={ids[each(0..4)]}",
    "{side} cap={ids[each(0..4)]}",
  ])

  ranks = four_positions().ranks()
  is_concession = moves_on(drafts, "cap").any(move => {
    move.draft == 3 and kind_of(ranks, move.before, move.side, move.position) is :concession
  })

  turn = later_turns(drafts)[0]
  expect (turn.stance("cap", ranks) is :conceded) == is_concession
  expect turn.conceded(three_clauses()).has("cap") == is_concession
}
