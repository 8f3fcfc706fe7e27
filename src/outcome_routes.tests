import server/scenarios { TestClient }
import /test/bodies { deal_body }
import ./firm { hire, negotiate, settled, with_firm, with_team }

with scenarios

test "a partner gets typical outcomes and rounds for similar deals" {
  with_firm(root => {
    _ = negotiate(root, ["ours cap=a", "theirs cap=d", "ours cap=b", "theirs cap=b"], "sign")
    _ = negotiate(root, ["ours cap=a", "theirs cap=a"], "abandon")
    _ = negotiate(root, ["ours cap=a", "theirs cap=a"], "sign", kind: "nda")

    saas = root.get("/clauses/cap/outcomes?kind=saas")
    expect saas.json_at("similar") == `{"kind":"saas"}`
    expect saas.int_at("totals.deals") == 2 and saas.json_at("totals.typical") == `["b"]`
    expect saas.json_at("rounds_to_sign") == `{"fewest":2,"median":2,"most":2}`
    expect saas.int_at("our_openings.0.held") == 0

    expect root.get("/clauses/cap/outcomes").int_at("our_openings.0.held") == 1
    expect root.get("/clauses/cap/outcomes?min_value=101").json_at("rounds_to_sign") == "null"
    expect root.get("/clauses/tax/outcomes").status() == 404
    expect hire(root, "lee").client.get("/clauses/cap/outcomes").status() == 403
  })
}

test "a deal leaves a partner's totals while they're barred from it" {
  with_firm(root => {
    pat = hire(root, "pat", "partner")
    without = pat.client.get("/clauses/cap/outcomes").body
    id = negotiate(root, ["ours cap=a", "theirs cap=a"], "sign")
    _ = root.put("/deals/{id}/bars/{pat.id}", "")
    expect pat.client.get("/clauses/cap/outcomes").body == without
    expect root.get("/clauses/cap/outcomes").int_at("totals.agreed") == 1

    _ = root.delete("/deals/{id}/bars/{pat.id}")
    expect pat.client.get("/clauses/cap/outcomes").int_at("totals.agreed") == 1
  })
}

test "each side's openings are its own" {
  with_firm(root => {
    _ = negotiate(root, ["ours cap=a", "theirs cap=d", "ours cap=d"], "sign")

    report = root.get("/clauses/cap/outcomes")
    expect report.text_at("our_openings.0.position") == "a"
    expect report.int_at("our_openings.0.held") == 0
    expect report.text_at("their_openings.0.position") == "d"
    expect report.int_at("their_openings.0.held") == 1
  })
}

test "a deal can take more rounds to sign than one of its clauses took to settle" {
  with_firm(root => {
    _ = negotiate(root, ["ours cap=a law=a", "theirs cap=a law=d", "ours cap=a law=d"], "sign")

    report = root.get("/clauses/cap/outcomes")
    expect report.json_at("totals.rounds_to_settle") == `{"fewest":1,"median":1,"most":1}`
    expect report.json_at("rounds_to_sign") == `{"fewest":2,"median":2,"most":2}`
  })
}

// How many deals are in the outcomes for `cap`, and how many of them were agreed and abandoned.
fn cap_counts(partner: TestClient) -> List<Int> {
  report = partner.get("/clauses/cap/outcomes")
  ["deals", "agreed", "abandoned"].map(field => report.int_at("totals.{field}"))
}

test "an abandoned deal leaves the outcomes once its drafts are withdrawn, but not the trades" {
  with_team(team => {
    (pat, lee) = (team.pat.client, team.lee.client)
    _ = negotiate(lee, settled, "sign")
    path = "/deals/{negotiate(lee, settled, "abandon")}"
    expect cap_counts(pat) == [2, 1, 1] and pat.get("/trades").int_at("deals") == 2

    expect pat.post("{path}/resume", "").status() == 200
    for number in [2, 1] { expect lee.delete("{path}/drafts/{number}").status() == 200 }
    expect lee.post("{path}/abandon", "").status() == 200
    expect cap_counts(pat) == [1, 1, 0] and pat.get("/trades").int_at("deals") == 2
  })
}

test "a misspelled filter is ignored, an empty range has no deals, and a repeat is refused" {
  with_team(team => {
    (pat, lee) = (team.pat.client, team.lee.client)
    id = negotiate(lee, settled, "sign")
    expect lee.put("/deals/{id}", deal_body("Hosting", "Acme", value: 5)).status() == 200

    misspelled = pat.get("/clauses/cap/outcomes?knd=nda")
    expect misspelled.json_at("similar") == `{}` and misspelled.int_at("totals.deals") == 1

    empty = pat.get("/clauses/cap/outcomes?min_value=9&max_value=1")
    expect empty.status() == 200 and empty.int_at("totals.deals") == 0
    expect empty.json_at("similar") == `{"min_value":9,"max_value":1}`

    expect pat.get("/clauses/cap/outcomes?kind=saas&kind=nda").status() == 400
  })
}
