import ./samples { deal, three_clauses }

fn report(history: [Deal]) -> List<Text> {
  var trades = Trades()
  for one in history { trades.add(one, three_clauses()) }
  trades.commonest_first().map(trade => {
    "{trade.we_conceded} for {trade.they_conceded}: {trade.signed} of {trade.deals}"
  })
}

fn after_opening(lines: List<Str>) -> List<Str> {
  opening: List<Str> = ["ours cap=a law=a", "theirs cap=d law=d"]
  opening + lines
}

test "a pair that's traded in two rounds of one deal counts once" {
  twice = after_opening([
    "ours cap=b law=a", "theirs cap=d law=c", "ours cap=d law=a", "theirs cap=d law=a",
  ])
  expect report([deal(twice, :signed)]) == ["cap for law: 1 of 1"]
}

test "a concession is traded for those in the turn before it and the turn after" {
  lines = [
    "theirs audit=d cap=d law=d",
    "ours audit=a cap=a law=a",
    "theirs audit=d cap=d law=c",
    "ours audit=a cap=b law=a",
    "theirs audit=c cap=d law=b",
    "ours audit=b cap=b law=a",
  ]

  expect report([deal(lines)])
    == ["audit for law: 0 of 1", "cap for audit: 0 of 1", "cap for law: 0 of 1"]
}

test "trades have a direction, and the commonest comes first" {
  cap_for_law = after_opening(["ours cap=d law=a", "theirs cap=d law=a"])
  law_for_cap = after_opening(["ours cap=a law=d", "theirs cap=a law=d"])
  expect report([deal(cap_for_law, :signed), deal(law_for_cap), deal(law_for_cap, :abandoned)])
    == ["law for cap: 0 of 2", "cap for law: 1 of 1"]
}

test "a clause isn't traded for itself" {
  expect report([deal(after_opening(["ours cap=b law=a", "theirs cap=c law=c"]))])
    == ["cap for law: 0 of 1"]
}
