import ./courses { Choice }
import ./samples { deal, four_positions }
import ./totals

fn moves_from(today: Standing, chosen: [Str]) -> List<Text> {
  case = totals.case_of(deal(["ours cap=a"]), "cap") else panic("it was raised")
  courses =
    chosen.map(position => Course { case, choice: Choice { position, rounds_to_settle: 0 } })
  options_among(courses, four_positions(), today).map(option => "{option.position} {option.move}")
}

test "options are listed best first, each as the move that it would be today" {
  expect moves_from(Standing { ours: "b", theirs: "d" }, ["d", "b", "a", "b"])
    == ["a hardening", "b hold", "d concession"]
  expect moves_from(Standing { theirs: "d" }, ["d", "a"]) == ["a offer", "d acceptance"]
  expect moves_from(Standing { ours: "c", theirs: "b" }, ["b"]) == ["b acceptance"]
  expect moves_from(Standing { ours: "a", theirs: "d" }, []).is_empty()
}
