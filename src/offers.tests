import ./chances { Dispute }
import ./samples { exchange, four_positions }

test "extra rounds what holding would have won up" {
  expect extra_wins(Score { turns: 1, won: 1 }, Score { turns: 2, won: 0 }) == 1
  expect extra_wins(Score { turns: 1, won: 1 }, Score { turns: 3, won: 1 }) == 0
  expect extra_wins(Score { turns: 10, won: 8 }, Score { turns: 20, won: 6 }) == 5
  expect extra_wins(Score { turns: 10, won: 8 }, Score { turns: 20, won: 7 }) == 4
}

const clauses: [Str] = ["c1", "c2", "c3", "c4", "c5", "c6"]

// The side has one position on the clauses that it concedes, and another on the rest.
fn line(side: Str, conceded: [Str], to: Str, rest: Str) -> Text {
  "{side} " + clauses.map(id => "{id}={if conceded.has(id) { to } else { rest }}").join(" ")
}

// Each deal is what we conceded in our second turn, and what they did in their answer.
fn offers_over(deals: List<(List<Str>, List<Str>)>) -> List<Text> {
  var found =
    Chances(clauses.map(clause_id => Dispute { clause_id, ranks: four_positions().ranks() }))
  for (given, gained) in deals {
    opening = [line("ours", [], "b", "a"), line("theirs", [], "c", "d")]
    (ours, theirs) = (line("ours", given, "b", "a"), line("theirs", gained, "c", "d"))
    found.add(exchange([opening[0], opening[1], ours, theirs]))
  }

  best_offers(found).map(offer => "{offer.give} for {offer.get}: {offer.extra}")
}

test "a clause that they give up anyway isn't worth an offer" {
  expect offers_over([(["c1"], ["c2", "c3"]), ([], ["c3"])]) == ["c1 for c2: 1"]
}

test "a pair isn't offered unless we've also held, or if it's one clause" {
  expect offers_over([]).is_empty()
  expect offers_over([(["c1"], ["c2"])]).is_empty()
  expect offers_over([(["c1"], ["c1"]), ([], [])]).is_empty()
}

test "the first 20 offers are listed, by extra and then by their clauses" {
  listed = offers_over([(copy clauses, copy clauses), (["c6"], ["c5"]), ([], [])])
  expect listed.size == 20
  expect listed[..3] == ["c6 for c5: 2", "c1 for c2: 1", "c1 for c3: 1"]

  // They gave up c5 once while we held on these, so it's only offered for c6.
  expect listed[17..] == ["c5 for c1: 1", "c5 for c2: 1", "c5 for c3: 1"]
}
