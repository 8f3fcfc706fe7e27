import ./samples { deal, draft, three_clauses }

const settled: [Str] = ["ours cap=b", "theirs cap=b"]

fn add(edit to: Deal, number: Int, line: Str, version: Int = 1) {
  to.add_draft(number, version, draft(line), three_clauses())
}

test "only a signed deal is an agreement, even if both sides match" {
  expect deal(settled, :signed).outcome("cap") == :agreed("b")
  expect deal(settled, :open).outcome("cap") == :unfinished
  expect deal(settled, :abandoned).outcome("cap") == :abandoned
}

test "a draft has to be the next, and to state every clause from the playbook's lists" {
  var hosting = deal(["ours cap=a law=a"])
  expect add(edit hosting, each(0, 1, 3), "theirs cap=d law=a") fails Refusal.not_next_draft(2)
  expect add(edit hosting, 2, "theirs cap=d") fails Refusal.missing_clause("law")
  expect add(edit hosting, 2, "theirs cap=z law=a") fails Refusal.unknown_position("cap")
  expect add(edit hosting, 2, "theirs cap=d law=a tax=a") fails Refusal.unknown_position("tax")

  add(edit hosting, 2, "theirs cap=d law=a audit=c")
  expect hosting.clause_ids() == ["audit", "cap", "law"]
}

test "a deal has at most 200 drafts" {
  var long = deal(List.filled(200, "ours cap=a"[..]))
  expect add(edit long, 201, "ours cap=a") fails Refusal.too_many_drafts
}

test "only the last draft can be withdrawn" {
  var hosting = deal(settled), empty = deal([])
  expect hosting.withdraw_draft(each(0, 1, 3), 1) fails Refusal.not_last_draft
  expect empty.withdraw_draft(0, 1) fails Refusal.not_last_draft
  expect hosting.withdraw_draft(2, each(0, 2)) fails Refusal.other_version
  hosting.withdraw_draft(2, 1)
  expect hosting == Deal { ..deal(["ours cap=b"]), versions: Map.of_pairs([(2, 2)]) }
}

test "a draft has to name its version, which is checked after the status and the number" {
  var hosting = deal(settled)
  hosting.withdraw_draft(2, 1)
  expect add(edit hosting, 2, "theirs cap=z", each(-1, 0, 1, 3)) fails Refusal.other_version
  expect add(edit hosting, 3, "theirs cap=c", 9) fails Refusal.not_next_draft(2)

  hosting.abandon()
  expect add(edit hosting, 2, "theirs cap=c", 9) fails Refusal.closed
}

test "a deal can't be signed until every clause is settled" {
  expect deal([], :signed) fails Refusal.no_drafts
  expect deal(["ours cap=a"], :signed) fails Refusal.unsettled("cap")
  expect deal(["ours cap=a", "theirs cap=a law=d"], :signed) fails Refusal.unsettled("law")
}

test "a closed deal doesn't change until it's resumed" {
  var closed = deal(settled, each(Status.signed, Status.abandoned))
  expect add(edit closed, 3, "ours cap=a") fails Refusal.closed
  expect closed.withdraw_draft(2, 1) fails Refusal.closed
  expect closed.sign() fails Refusal.closed
  expect closed.abandon() fails Refusal.closed

  closed.resume()
  expect closed == deal(settled)
}
