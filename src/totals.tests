import ./samples { deal, four_positions }

fn cap_cases(history: [Deal]) -> List<Case> { history.filter_map(one => case_of(one, "cap")) }

fn held_at_once() -> Deal { deal(["ours cap=a", "theirs cap=a"], :signed) }

fn conceded_in_round_two() -> Deal { deal(["ours cap=a", "theirs cap=c", "ours cap=c"], :signed) }

test "with no deals there's nothing typical" {
  totals = tally([], four_positions())
  expect totals.deals == 0 and totals.typical.is_empty() and totals.rounds_to_settle is none
}

test "unfinished and abandoned deals are counted, but not as agreement" {
  matched = ["ours cap=b", "theirs cap=b"]
  other_clause = deal(["ours law=a", "theirs law=a"], :signed)
  cases =
    cap_cases([conceded_in_round_two(), deal(matched), deal(matched, :abandoned), other_clause])
  totals = tally(cases, four_positions())
  expect (totals.deals, totals.agreed, totals.unfinished, totals.abandoned) == (3, 1, 1, 1)
  expect totals.agreed_at == [Agreements { position: "c", grade: :acceptable, deals: 1 }]
  expect totals.rounds_to_settle == Spread { fewest: 2, median: 2.0, most: 2 }
}

test "a clause that's settled twice counts once, where and when it ended" {
  reopened =
    deal(["ours cap=a", "theirs cap=a", "ours cap=a", "theirs cap=b", "ours cap=b"], :signed)
  totals = tally(cap_cases([reopened]), four_positions())
  expect totals.agreed == 1 and totals.typical == ["b"] and totals.rounds_to_settle?.most == 3
}

test "a clause's rounds run from when it's raised until it's settled" {
  lines = [
    "ours law=a", "theirs law=d", "ours law=a cap=a", "theirs law=d cap=a", "ours law=d cap=a",
  ]
  found = case_of(deal(lines, :signed), "cap")
  expect found?.rounds_to_settle == 1 and found?.rounds_in_deal == 3
}

test "positions that tie are all typical" {
  tied = tally(cap_cases([conceded_in_round_two(), held_at_once()]), four_positions())
  expect tied.typical == ["a", "c"] and tied.rounds_to_settle?.median == 1.5

  cases = cap_cases([conceded_in_round_two(), held_at_once(), conceded_in_round_two()])
  expect tally(cases, four_positions()).typical == ["c"]
}

test "an opening holds only if it's what was signed" {
  cases = cap_cases([held_at_once(), conceded_in_round_two(), deal(["ours cap=a"])])
  rows = openings(cases, four_positions(), :ours) + openings(cases, four_positions(), :theirs)
  expect rows.map(row => "{row.position}: {row.held} of {row.totals.deals}")
    == ["a: 1 of 3", "a: 1 of 1", "c: 1 of 1"]
}

fn median_of(rounds_needed: [Int]) -> F64? {
  agreed = cap_cases([held_at_once()])[0]
  cases = rounds_needed.map(rounds_to_settle => Case { ..agreed, rounds_to_settle })
  tally(cases, four_positions()).rounds_to_settle?.median
}

test "one long negotiation doesn't pull the median" {
  expect median_of([9, 1, 2]) == 2.0
  expect median_of([2, 9, 1, 3]) == 2.5
}
