import ./samples { deal }

const far_apart = Standing { ours: "a", theirs: "d" }

fn choice_from(today: Standing, lines: [Str]) -> Choice? {
  course = course_in(deal(lines), "cap", today) else panic("that isn't a precedent")
  course.choice
}

test "our choice is where the turn ended, whatever its other drafts said" {
  opening: List<Str> = ["ours cap=a", "theirs cap=d"]
  expect choice_from(far_apart, opening + ["ours cap=b", "ours cap=a"])?.position == "a"
  expect choice_from(far_apart, opening + ["ours cap=a", "ours cap=c", "theirs cap=d"])?.position
    == "c"
}

test "only the first turn that began as the clause stands today is a choice" {
  lines = ["ours cap=a", "theirs cap=d", "ours cap=a", "theirs cap=d", "ours cap=d"]
  expect choice_from(far_apart, lines) == Choice { position: "a", rounds_to_settle: 2 }
}

test "a precedent has no choice if the clause only stood there within a turn, or before theirs" {
  expect choice_from(far_apart, ["ours cap=a", "theirs cap=d"]) is none
  expect choice_from(far_apart, ["theirs cap=d", "ours cap=a", "ours cap=b"]) is none
  expect choice_from(far_apart, ["ours cap=a", "theirs cap=d", "theirs cap=c", "ours cap=c"])
    is none
  expect choice_from(Standing { ours: "a" }, ["ours cap=a", "theirs cap=d", "ours cap=a"]) is none
  expect course_in(deal(["ours cap=b", "theirs cap=d", "ours cap=c"]), "cap", far_apart) is none
}

test "a choice's rounds are counted from its turn, and not from when the clause first stood there" {
  lines = ["theirs cap=d", "ours cap=a", "theirs cap=c", "ours cap=a", "theirs cap=d", "ours cap=d"]
  course = course_in(deal(lines, :signed), "cap", far_apart)
  expect course?.case.rounds_to_settle == 2
  expect course?.choice == Choice { position: "d", rounds_to_settle: 1 }
}
