import ./samples { exchange, three_clauses }

// The swaps, when these drafts follow a first round in which the sides are far apart.
fn swaps_after_opening(lines: List<Str>) -> List<Swap> {
  opening: List<Str> = ["ours cap=a law=a", "theirs cap=d law=d"]
  swaps_in(exchange(opening + lines), three_clauses())
}

fn cap_for_law(round: Int) -> List<Swap> {
  [Swap { round, we_conceded: ["cap"], they_conceded: ["law"] }]
}

test "concessions on different clauses in one round are a swap, whichever side begins" {
  expect swaps_after_opening(["ours cap=b law=a", "theirs cap=d law=a"]) == cap_for_law(2)

  they_begin = ["theirs cap=d law=d", "ours cap=a law=a", "theirs cap=d law=a", "ours cap=b law=a"]
  expect swaps_in(exchange(they_begin), three_clauses()) == cap_for_law(2)
}

test "a concession that's unanswered in its round isn't a swap" {
  expect swaps_in([], three_clauses()).is_empty()
  expect swaps_after_opening(["ours cap=b law=a"]).is_empty()
  expect swaps_after_opening(["ours cap=a law=a", "theirs cap=d law=a", "ours cap=b law=a"])
    .is_empty()
}

test "meeting in the middle on one clause isn't a swap" {
  expect swaps_after_opening(["ours cap=b law=a", "theirs cap=c law=d"]).is_empty()
}

test "only what a side still concedes at the end of its turn is swapped" {
  expect swaps_after_opening(["ours cap=b law=a", "ours cap=a law=a", "theirs cap=d law=a"])
    .is_empty()
  expect swaps_after_opening(["ours cap=c law=a", "ours cap=b law=a", "theirs cap=d law=a"])
    == cap_for_law(2)
}

test "reopening a settled clause isn't swapped for anything" {
  expect swaps_after_opening(["ours cap=d law=a", "theirs cap=c law=d"]).is_empty()
  expect swaps_after_opening(["ours cap=b law=d", "theirs cap=d law=c"]).is_empty()
}
