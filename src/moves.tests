import ./samples { exchange, four_positions }

fn cap_kinds(lines: [Str]) -> List<Kind> {
  moves_on(exchange(lines), "cap")
    .map(move => kind_of(four_positions().ranks(), move.before, move.side, move.position))
}

test "we concede down the list, and they concede up it" {
  expect cap_kinds(["ours cap=a", "theirs cap=d", "ours cap=b", "theirs cap=b"])
    == [:offer, :offer, :concession, :concession]
  expect cap_kinds(["ours cap=b", "theirs cap=c", "ours cap=a", "theirs cap=d"])
    == [:offer, :offer, :hardening, :hardening]
}

test "leaving a settled position reopens it, whoever gains" {
  expect cap_kinds(["ours cap=b", "theirs cap=b", each("ours cap=a", "ours cap=c", "theirs cap=d")])
    == [:offer, :acceptance, :reopening]
}

test "taking an offer that's better than we asked for isn't a concession" {
  expect cap_kinds(["ours cap=c", "theirs cap=a", "ours cap=a"]) == [:offer, :offer, :acceptance]
}

test "a side can concede before it's answered" {
  expect cap_kinds(["ours cap=a", "ours cap=b"]) == [:offer, :concession]
}

test "holding a position isn't a move, and a clause can be raised late" {
  drafts = exchange(["ours law=a", "theirs law=a", "ours law=a cap=a", "theirs law=a cap=d"])
  expect moves_on(drafts, "law").map(move => (move.draft, move.round)) == [(1, 1), (2, 1)]
  expect moves_on(drafts, "cap").map(move => (move.draft, move.round)) == [(3, 2), (4, 2)]
  expect moves_on(drafts, "audit").is_empty()
}
