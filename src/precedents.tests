import ./samples { deal }

fn rounds_left(lines: [Str], ours: Text?, theirs: Text?) -> Int? {
  precedent_in(deal(lines, :signed), "cap", Standing { ours, theirs })?.case.rounds_to_settle
}

const haggle: [Str] = ["ours cap=a", "theirs cap=d", "ours cap=b", "theirs cap=c", "ours cap=c"]

test "the rounds that were left are counted from the next draft" {
  expect rounds_left(haggle, "a", none) == 3
  expect rounds_left(haggle, "a", "d") == 2
  expect rounds_left(haggle, "b", "d") == 2
  expect rounds_left(haggle, "b", "c") == 1
  expect rounds_left(haggle, "c", "c") == 0
}

test "both positions have to have been held at the same time" {
  expect rounds_left(haggle, "a", "c") is none
  expect rounds_left(haggle, "d", "a") is none
}

test "a deal that came back to a point is followed from its first time there" {
  circle = ["ours cap=a", "theirs cap=d", "ours cap=d", "ours cap=a", "theirs cap=a"]
  found = precedent_in(deal(circle, :signed), "cap", Standing { ours: "a", theirs: "d" })
  expect found?.later_moves.size == 3
}
