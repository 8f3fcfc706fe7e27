import server/scenarios { wait }
import ./firm { hire, negotiate, with_firm }

with scenarios

test "a lawyer sees how other deals went from today's position" {
  with_firm(root => {
    lee = hire(root, "lee")
    won = negotiate(root, ["ours cap=a", "theirs cap=d", "ours cap=a", "theirs cap=a"], "sign")
    _ = negotiate(root, ["ours cap=b", "theirs cap=d", "ours cap=d"], "sign")
    wait(1s)
    _ = negotiate(root, ["theirs cap=d", "ours cap=a", "ours cap=d"], "abandon", kind: "nda")
    own = negotiate(lee.client, ["ours cap=a", "theirs cap=d"])

    path = "/deals/{own}/clauses/cap/precedents"
    seen = lee.client.get(path)
    expect (seen.text_at("ours"), seen.text_at("theirs")) == ("a", "d")
    expect seen.int_at("totals.deals") == 2 and seen.int_at("totals.abandoned") == 1
    expect seen.json_at("totals.typical") == `["a"]`
    expect seen.int_at("totals.rounds_to_settle.most") == 1
    expect seen.text_at("examples.1.deal.id") == won
    expect seen.text_at("examples.1.later_moves.0.kind") == "concession"
    expect lee.client.get("{path}?kind=nda").int_at("totals.deals") == 1
    expect lee.client.get("/deals/{own}/clauses/law/precedents").status() == 404

    _ = root.put("/deals/{won}/bars/{lee.id}", "")
    barred = lee.client.get(path)
    expect barred.int_at("totals.agreed") == 0 and not barred.contains(won)
  })
}

test "the totals cover the precedents that aren't shown" {
  with_firm(root => {
    for _ in 0..21 { _ = negotiate(root, ["ours cap=a"]) }
    seen = root.get("/deals/{negotiate(root, ["ours cap=a"])}/clauses/cap/precedents")
    expect seen.int_at("totals.unfinished") == 21 and seen.int_at("examples.size") == 20
  })
}
