import ./samples { exchange }

fn is_cap_settled(lines: [Str]) -> Bool { standing(exchange(lines), "cap").is_settled() }

test "a clause is settled only when both sides' latest positions match" {
  expect is_cap_settled(["ours cap=1x", "theirs cap=1x"])
  expect is_cap_settled(["ours cap=1x", "theirs cap=2x", "ours cap=2x"])

  expect not is_cap_settled([])
  expect not is_cap_settled(["ours law=ny", "theirs law=ny"])
  expect not is_cap_settled(["ours cap=1x", "ours cap=1x"])
  expect not is_cap_settled(["ours cap=1x", "theirs cap=1x", "theirs cap=2x"])

  // They take up a position that we've already left.
  expect not is_cap_settled(["ours cap=2x", "theirs cap=3x", "ours cap=1x", "theirs cap=2x"])
}

test "a round is a turn and its answer, whichever side begins" {
  (we, they) = ("ours cap=1x", "theirs cap=2x")
  expect rounds([]).is_empty()
  expect rounds(exchange([we, they, we, they, we])) == [1, 1, 2, 2, 3]
  expect rounds(exchange([they, we, they])) == [1, 1, 2]
  expect rounds(exchange([we, we, they, they, we, we])) == [1, 1, 1, 1, 2, 2]
}
