import server/scenarios
import ./firm { negotiate, with_firm }

with scenarios

test "a deal's history has its offers, concessions, reopened points and swaps" {
  with_firm(root => {
    id = negotiate(root, [
      "ours cap=a law=a audit=b",
      "theirs cap=d law=d audit=b",
      "ours cap=c law=a audit=b",
      "theirs cap=d law=a audit=c",
    ])

    history = root.get("/deals/{id}/history")
    expect history.json_at("swaps")
      == `[{"round":2,"drafts":[3,4],"we_conceded":["cap"],"they_conceded":["law"]}]`
    expect history.text_at("clauses.0.clause") == "audit"
    expect history.text_at("clauses.0.moves.2.kind") == "reopening"
    expect history.json_at("clauses.0.is_settled") == "false"
    expect history.json_at("clauses.1.moves.0.from") == "null"
    expect history.json_at("clauses.2.moves.2")
      == `{"draft":4,"round":2,"side":"theirs","kind":"concession","from":"d","to":"a","settles":true}`

    // The sides match on the law, but nothing is agreed until the deal is signed.
    expect history.json_at("clauses.2.is_settled") == "true"
    expect history.text_at("clauses.2.outcome") == "unfinished"
  })
}

test "reordering a clause's positions changes what was a concession, but not what was agreed" {
  with_firm(root => {
    id = negotiate(root, ["ours cap=a", "theirs cap=b", "ours cap=b"], "sign")
    expect root.get("/deals/{id}/history").text_at("clauses.0.moves.2.kind") == "concession"

    _ = firm.put_clause(root, "cap", ["b", "a", "c", "d"])
    history = root.get("/deals/{id}/history")
    expect history.text_at("clauses.0.moves.2.kind") == "acceptance"
    expect history.text_at("clauses.0.outcome") == "agreed"
  })
}
