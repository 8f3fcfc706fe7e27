import ./samples { exchange, four_positions }

// Each exchange as our stances on cap and law, and then theirs.
fn stances(lines: List<Str>) -> List<Text> {
  disputes = ["cap", "law"].map(clause_id => Dispute { clause_id, ranks: four_positions().ranks() })
  exchanges_in(exchange(lines), disputes).map(one => {
    "{one.ours[0].name} {one.ours[1].name}, {one.theirs[0].name} {one.theirs[1].name}"
  })
}

fn stances_after_opening(lines: List<Str>) -> List<Text> {
  opening: List<Str> = ["ours cap=a law=a", "theirs cap=d law=d"]
  stances(opening + lines)
}

test "only a turn of ours that was answered is a chance, whichever side began" {
  expect stances([]).is_empty()
  expect stances_after_opening(["ours cap=b law=a"]).is_empty()
  expect stances_after_opening(["ours cap=b law=a", "theirs cap=d law=c", "ours cap=c law=a"])
    == ["conceded held, held conceded"]

  they_begin: List<Str> = ["theirs cap=d law=d", "ours cap=a law=a", "theirs cap=c law=d"]
  expect stances(they_begin + ["ours cap=b law=a"]).is_empty()
  expect stances(they_begin + ["ours cap=b law=a", "theirs cap=c law=c"])
    == ["conceded held, held conceded"]
}

test "what either side takes back within its turn isn't conceded" {
  expect stances_after_opening([
    "ours cap=b law=a", "ours cap=a law=b", "theirs cap=d law=c", "theirs cap=c law=d",
  ]) == ["held conceded, conceded held"]
}

test "hardening, or accepting without giving ground, counts as holding" {
  expect stances([
    "ours cap=b law=c", "theirs cap=c law=b", "ours cap=a law=b", "theirs cap=d law=b",
  ]) == ["held held, held undisputed"]
}

test "a clause that's settled as a turn begins isn't in dispute in that turn" {
  expect stances([
    "ours cap=a law=a", "theirs cap=a law=d", "ours cap=b law=d", "theirs cap=a law=c",
  ]) == ["undisputed conceded, held undisputed"]
}

test "a clause is in dispute only once both sides have stated it" {
  expect stances(["ours cap=a", "theirs cap=d law=d", "ours cap=b law=a", "theirs cap=d law=c"])
    == ["conceded undisputed, held conceded"]
  expect stances(["ours cap=a", "theirs cap=d", "ours cap=b law=a", "theirs cap=d law=c"])
    == ["conceded undisputed, held undisputed"]
}
