import server/scenarios { Reply, TestClient }
import ./firm { hire, negotiate, open_deal, post_draft, put_clause, with_firm }

with scenarios

// In `story`, "ours ba" is a draft from our side with cap at b and law at a. Returns the deal's id.
fn play(lawyer: TestClient, story: Str, ending: Str? = none, kind: Str = "saas") -> Text {
  lines = story.split(',').map(draft => {
    words = draft.words().list()
    "{words[0]} cap={words[1][..1]} law={words[1][1..]}"
  })

  negotiate(lawyer, lines.map(line => line[..]), ending, kind)
}

data FiveDeals { root: TestClient, lee: TestClient, mine: Text, p: Text, q: Text }

fn with_five_deals(scene: fn(FiveDeals)) {
  with_firm(root => {
    lee = hire(root, "lee").client
    mine = play(lee, "ours aa, theirs dd")
    p = play(root, "ours aa, theirs dd, ours ba, theirs ba", "sign")
    q = play(root, "ours aa, theirs dd, ours aa, theirs dd", "abandon")
    _ = play(root, "ours aa, theirs dd, ours aa, theirs cd, ours cd", "sign")
    _ = play(root, "theirs dd, ours aa, theirs cc")
    scene(FiveDeals { root, lee, mine, p, q })
  })
}

fn FiveDeals.briefing(self, query: Str = "") -> Reply {
  @lee.get("/deals/{@mine}/briefing?{query}")
}

// A clause on one line, such as "cap a/d: 4 deals, 1 with no turn; a hold 2; b concession 1".
fn outline(briefing: Reply) -> List<Text> {
  json.parse(briefing.body).at("clauses").items().map(clause => {
    var line = "{clause.at("clause").text()} "
      + "{clause.at("ours").opt_text() else "-"}/{clause.at("theirs").text()}: "
      + "{clause.at("totals").at("deals").int()} deals, {clause.at("no_turn").int()} with no turn"
    for option in clause.at("options").items() {
      deals = option.at("totals").at("deals").int()
      line.add("; {option.at("position").text()} {option.at("move").text()} {deals}")
    }

    line
  })
}

// Expects that just one of the deals in these totals was agreed.
fn expect_one_agreed(briefing: Reply, totals: Str, position: Str, rounds: Int) {
  expect briefing.int_at("{totals}.agreed") == 1
  expect briefing.text_at("{totals}.agreed_at.0.position") == position
  expect briefing.int_at("{totals}.rounds_to_settle.most") == rounds
}

test "a briefing splits each clause's precedents by whether we held or gave way" {
  with_five_deals(five => {
    seen = five.briefing()
    expect outline(seen) == [
      "cap a/d: 4 deals, 1 with no turn; a hold 2; b concession 1",
      "law a/d: 4 deals, 1 with no turn; a hold 3",
    ]

    expect seen.int_at("clauses.0.options.0.totals.abandoned") == 1
    expect_one_agreed(seen, "clauses.0.options.0.totals", "c", 2)
    expect_one_agreed(seen, "clauses.0.options.1.totals", "b", 1)

    held = "clauses.1.options.0.totals"
    expect seen.int_at("{held}.abandoned") == 1 and seen.int_at("{held}.agreed") == 2
    expect seen.json_at("{held}.typical") == `["a","d"]`
    expect seen.json_at("{held}.rounds_to_settle") == `{"fewest":1,"median":1.5,"most":2}`

    expect seen.json_at("deal") == five.lee.get("/deals/{five.mine}/history").json_at("deal")
    for at, clause in ["cap", "law"] {
      expect seen.json_at("clauses.{at}.totals")
        == five.lee.get("/deals/{five.mine}/clauses/{clause}/precedents").json_at("totals")
    }
  })
}

test "a briefing offers the trade that did better than holding" {
  with_five_deals(five => {
    expect five.briefing().json_at("offers")
      == `[{"give":"cap","get":"law","gave":{"turns":1,"won":1},"held":{"turns":2,"won":0},`
        + `"extra":1}]`
  })
}

test "a concession that's taken back within the turn is a hold" {
  with_five_deals(five => {
    _ = play(five.root, "ours aa, theirs dd, ours ba, ours aa, theirs dc")
    seen = five.briefing()
    expect outline(seen)[0] == "cap a/d: 5 deals, 1 with no turn; a hold 3; b concession 1"
    expect seen.int_at("clauses.0.options.0.totals.unfinished") == 1
    expect seen.json_at("offers") == "[]"
  })
}

test "a briefing draws on just the other similar deals" {
  with_five_deals(five => {
    story = "ours aa, theirs dd, ours ba, theirs dc, ours ca, theirs db, ours ca, theirs db"
    long = play(five.root, story, kind: "msa")
    seen = five.briefing("kind=msa")
    expect seen.json_at("similar") == `{"kind":"msa"}`
    expect outline(seen)[0] == "cap a/d: 1 deals, 0 with no turn; b concession 1"
    expect seen.json_at("offers")
      == `[{"give":"cap","get":"law","gave":{"turns":2,"won":2},"held":{"turns":1,"won":0},`
        + `"extra":2}]`

    own = five.lee.get("/deals/{long}/briefing?kind=msa")
    expect outline(own) == ["cap c/d: 0 deals, 0 with no turn", "law a/b: 0 deals, 0 with no turn"]
    expect own.json_at("offers") == "[]"
  })
}

test "a barred deal is in no briefing of that lawyer's, and a closed deal has none" {
  with_five_deals(five => {
    before = five.briefing().body
    kim = hire(five.root, "kim")
    expect five.root.put("/deals/{five.p}/bars/{kim.id}", "").status() == 204

    seen = kim.client.get("/deals/{five.mine}/briefing")
    expect outline(seen)[0] == "cap a/d: 3 deals, 1 with no turn; a hold 2"
    expect seen.json_at("offers") == "[]"

    hidden = kim.client.get("/deals/{five.p}/briefing")
    expect hidden.status() == 404 and hidden.body == kim.client.get("/deals/other/briefing").body

    expect five.briefing().body == before
    for closed in [five.p, five.q] {
      refused = five.lee.get("/deals/{closed}/briefing")
      expect refused.status() == 409 and refused.text_at("error") == "closed"
      expect kim.client.get("/deals/{closed}/briefing?min_value=-1").status() == 400
    }
  })
}

test "a deal has a briefing before we've stated a position" {
  with_five_deals(five => {
    id = open_deal(five.lee, "Hosting")
    empty = five.lee.get("/deals/{id}/briefing")
    expect empty.json_at("clauses") == "[]" and empty.json_at("offers") == "[]"

    expect post_draft(five.lee, id, 1, "theirs cap=d law=d").status() == 201
    seen = five.lee.get("/deals/{id}/briefing")
    expect outline(seen) == [
      "cap -/d: 1 deals, 0 with no turn; a offer 1",
      "law -/d: 1 deals, 0 with no turn; a offer 1",
    ]

    expect seen.json_at("offers") == "[]"
    for at in 0..2 {
      expect seen.json_at("clauses.{at}.ours") == "null"
      expect seen.int_at("clauses.{at}.options.0.totals.unfinished") == 1
    }
  })
}

test "a settled clause leaves the briefing, until that draft is withdrawn" {
  with_five_deals(five => {
    before = five.briefing()
    expect post_draft(five.lee, five.mine, 3, "ours cap=a law=d").status() == 201
    seen = five.briefing()
    expect seen.json_at("clauses") == "[{before.json_at("clauses.0")}]"
    expect seen.json_at("offers") == "[]"

    expect five.lee.delete("/deals/{five.mine}/drafts/3").status() == 200
    expect five.briefing().body == before.body
  })
}

test "an option comes from the first turn of ours that began at today's positions" {
  with_five_deals(five => {
    story = "theirs dd, ours aa, theirs cd, ours aa, theirs dd, ours dd"
    _ = play(five.root, story, "sign", kind: "nda")
    seen = five.briefing("kind=nda")
    expect outline(seen) == [
      "cap a/d: 1 deals, 0 with no turn; d concession 1",
      "law a/d: 1 deals, 0 with no turn; a hold 1",
    ]

    expect_one_agreed(seen, "clauses.0.totals", "d", 2)
    expect_one_agreed(seen, "clauses.0.options.0.totals", "d", 1)
    expect_one_agreed(seen, "clauses.1.options.0.totals", "d", 2)
    expect seen.json_at("offers") == "[]"
  })
}

test "a briefing goes by today's ranking" {
  with_five_deals(five => {
    expect put_clause(five.root, "cap", ["b", "a", "c", "d"]).status() == 200
    seen = five.briefing()
    expect outline(seen)[0] == "cap a/d: 4 deals, 1 with no turn; b hardening 1; a hold 2"
    expect_one_agreed(seen, "clauses.0.options.0.totals", "b", 1)
    expect_one_agreed(seen, "clauses.0.options.1.totals", "c", 2)
    expect seen.json_at("offers") == "[]"
  })
}
