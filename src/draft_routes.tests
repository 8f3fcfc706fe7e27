import tasks
import server/scenarios { TestClient, kill, start }
import ./firm { Team, hire, negotiate, open_deal, post_draft, settled, with_firm, with_team }

with scenarios

test "drafts are recorded in order, and the last can be withdrawn" {
  with_firm(root => {
    lee = hire(root, "lee")
    id = open_deal(root, "Hosting")
    expect post_draft(root, id, 1, "ours cap=a").status() == 201
    expect post_draft(lee.client, id, 2, "theirs cap=d").int_at("drafts") == 2
    expect root.delete("/deals/{id}/drafts/1").text_at("error") == "not_last_draft"
    expect root.delete("/deals/{id}/drafts/2").int_at("drafts") == 1
    _ = post_draft(lee.client, id, 2, "theirs cap=c", version: 2)

    posted = root.get("/deals/{id}/drafts")
    expect posted.int_at("drafts.size") == 2 and posted.int_at("drafts.1.round") == 1
    expect posted.text_at("drafts.1.positions.cap") == "c"
    expect posted.text_at("drafts.1.posted_by") == lee.id
  })
}

test "a refusal names the clause that's wrong" {
  with_firm(root => {
    id = open_deal(root, "Hosting")
    expect post_draft(root, id, 1, "ours cap=z").text_at("field") == "positions.cap"
    _ = post_draft(root, id, 1, "ours cap=a law=a")
    expect post_draft(root, id, 2, "theirs cap=a").text_at("field") == "positions.law"
    _ = post_draft(root, id, 2, "theirs cap=a law=d")

    refused = root.post("/deals/{id}/sign", "")
    expect refused.status() == 409 and refused.text_at("field") == "positions.law"
  })
}

test "any lawyer can close a deal, but only a partner can resume it" {
  with_firm(root => {
    lee = hire(root, "lee").client
    id = open_deal(lee, "Hosting")
    _ = post_draft(lee, id, 1, "ours cap=a")
    expect lee.post("/deals/{id}/abandon", "").text_at("status") == "abandoned"
    expect post_draft(lee, id, 2, "theirs cap=a").text_at("error") == "closed"

    expect lee.post("/deals/{id}/resume", "").status() == 403
    expect root.post("/deals/{id}/resume", "").text_at("status") == "open"
    _ = post_draft(lee, id, 2, "theirs cap=a")
    expect lee.post("/deals/{id}/sign", "").text_at("status") == "signed"
  })
}

test "when several lawyers post the same draft at once, it's recorded once" {
  with_firm(root => {
    lawyers = [root, hire(root, "lee").client, hire(root, "kim").client]
    id = open_deal(root, "Hosting")
    statuses = simulate(only: [], () => {
      tasks.map_index(3, i => post_draft(lawyers[i], id, 1, "ours cap=a").status())
    })

    expect statuses.sorted() == [201, 409, 409]
    expect root.get("/deals/{id}").int_at("drafts") == 1
  })
}

test "when a signing races with a reopened point, only one of them happens" {
  with_firm(root => {
    id = open_deal(root, "Hosting")
    _ = post_draft(root, id, 1, "ours cap=a")
    _ = post_draft(root, id, 2, "theirs cap=a")
    statuses = simulate(only: [], () => tasks.map_index(2, i => {
      if i == 0 { return root.post("/deals/{id}/sign", "").status() }
      post_draft(root, id, 3, "theirs cap=d").status()
    }))

    expect statuses == [200, 409] or statuses == [409, 201]
  })
}

test "whatever fails, an acknowledged draft is kept and a retry doesn't record it twice" {
  with_firm(root => {
    ids = [open_deal(root, "Hosting"), open_deal(root, "Support")]
    replies = simulate(() => tasks.map_index(2, i => post_draft(root, ids[i], 1, "ours cap=a")))
    for i, id in ids {
      if replies[i].end is :status(201) { expect root.get("/deals/{id}").int_at("drafts") == 1 }
      _ = post_draft(root, id, 1, "ours cap=a")
      expect root.get("/deals/{id}").int_at("drafts") == 1
    }
  })
}

test "whatever fails, a withdrawal and its retry take back one draft and keep the others" {
  with_firm(root => {
    id = negotiate(root, ["ours cap=a", "theirs cap=d"])
    earlier = root.get("/deals/{id}/drafts").json_at("drafts")
    withdrawn = `{"drafts":` + earlier + `,"next":{"number":3,"version":2}}`
    _ = post_draft(root, id, 3, "ours cap=b")

    reply = simulate(() => root.delete("/deals/{id}/drafts/3"))
    if reply.end is :status(200) { expect root.get("/deals/{id}/drafts").body == withdrawn }
    _ = root.delete("/deals/{id}/drafts/3")
    expect root.get("/deals/{id}/drafts").body == withdrawn
  })
}

test "when a withdrawal races with the next draft, only one of them happens" {
  with_firm(root => {
    id = negotiate(root, ["ours cap=a", "theirs cap=d"])
    statuses = simulate(only: [], () => tasks.map_index(2, i => {
      if i == 0 { return root.delete("/deals/{id}/drafts/2").status() }
      post_draft(root, id, 3, "ours cap=b").status()
    }))

    saved = root.get("/deals/{id}").int_at("drafts")
    expect (statuses == [200, 409] and saved == 1) or (statuses == [409, 201] and saved == 3)
  })
}

test "a withdrawal that's repeated with its key doesn't take back the corrected draft" {
  with_firm(root => {
    id = negotiate(root, ["ours cap=a", "theirs cap=d"])
    keyed = root.with_header("idempotency-key", "k")
    _ = keyed.delete("/deals/{id}/drafts/2")
    _ = post_draft(root, id, 2, "theirs cap=c", version: 2)

    expect keyed.delete("/deals/{id}/drafts/2").status() == 200
    expect root.get("/deals/{id}/drafts").text_at("drafts.1.positions.cap") == "c"
  })
}

test "a colleague's late withdrawal doesn't take back the corrected draft" {
  with_firm(root => {
    lee = hire(root, "lee").client
    id = negotiate(root, ["ours cap=a", "theirs cap=d"])
    expect root.delete("/deals/{id}/drafts/2").status() == 200
    expect post_draft(root, id, 2, "theirs cap=c", version: 2).status() == 201

    kill()
    start([])
    expect lee.delete("/deals/{id}/drafts/2").status() == 409
    expect root.get("/deals/{id}/drafts").text_at("drafts.1.positions.cap") == "c"
  })
}

test "a post that's repeated without a key doesn't bring back the withdrawn draft" {
  with_firm(root => {
    id = negotiate(root, ["ours cap=a law=a", "theirs cap=a law=a"])
    expect root.delete("/deals/{id}/drafts/2").status() == 200

    repeated = post_draft(root, id, 2, "theirs cap=a law=a")
    expect repeated.status() == 409 and repeated.text_at("error") == "other_version"
    expect root.get("/deals/{id}").int_at("drafts") == 1
    expect root.post("/deals/{id}/sign", "").text_at("error") == "unsettled"
  })
}

test "a correction names the version that the list of drafts gives" {
  with_firm(root => {
    id = negotiate(root, ["ours cap=a law=a", "theirs cap=a law=a"])
    _ = root.delete("/deals/{id}/drafts/2")
    expect root.get("/deals/{id}/drafts").json_at("next") == `{"number":2,"version":2}`

    early = post_draft(root, id, 2, "theirs cap=a law=a", version: 3)
    expect early.status() == 409 and early.text_at("error") == "other_version"
    expect root.get("/deals/{id}").int_at("drafts") == 1

    expect post_draft(root, id, 2, "theirs cap=d law=d", version: 2).status() == 201
    expect root.get("/deals/{id}/drafts").json_at("next") == `{"number":3,"version":1}`
    late = post_draft(root, id, 2, "theirs cap=a law=a")
    expect late.status() == 409 and late.text_at("error") == "not_next_draft"
  })
}

test "a number's version outlasts an earlier draft's withdrawal, a restart and the deal's end" {
  with_firm(root => {
    id = negotiate(root, ["ours cap=a", "theirs cap=d", "ours cap=b"])
    for number in [3, 2] {
      expect root.delete("/deals/{id}/drafts/{number}").status() == 200
    }

    expect post_draft(root, id, 2, "theirs cap=c", version: 2).status() == 201

    start([])
    expect root.get("/deals/{id}/drafts").json_at("next") == `{"number":3,"version":2}`
    late = post_draft(root, id, 3, "ours cap=b")
    expect late.status() == 409 and late.text_at("error") == "other_version"

    expect root.post("/deals/{id}/abandon", "").status() == 200
    expect root.get("/deals/{id}/drafts").json_at("next") == `{"number":3,"version":2}`
  })
}

test "when a withdrawal races with a repeat of its draft's post, the draft stays withdrawn" {
  with_firm(root => {
    id = negotiate(root, ["ours cap=a", "theirs cap=d"])
    statuses = simulate(only: [], () => tasks.map_index(2, i => {
      if i == 0 { return root.delete("/deals/{id}/drafts/2").status() }
      post_draft(root, id, 2, "theirs cap=d").status()
    }))

    expect statuses == [200, 409] and root.get("/deals/{id}").int_at("drafts") == 1
  })
}

// The path that withdraws the last draft, for a lawyer who has just read the list.
fn withdrawal_of_last(lawyer: TestClient, deal: Str) -> Text {
  posted = lawyer.get("/deals/{deal}/drafts")
  number = posted.int_at("drafts.size")
  "/deals/{deal}/drafts/{number}?version={posted.int_at("drafts.{number - 1}.version")}"
}

// The body that posts the next draft, for such a lawyer. Each `serial` gives other positions.
fn post_of_next(lawyer: TestClient, deal: Str, serial: Size) -> Text {
  ids = ["a", "b", "c", "d"]
  line = "ours audit={ids[serial / 16]} cap={ids[serial / 4 % 4]} law={ids[serial % 4]}"
  posted = lawyer.get("/deals/{deal}/drafts")
  firm.body_of_line(posted.int_at("next.number"), line, posted.int_at("next.version"))
}

// One draft's two requests, and how it's listed.
data Sent { post: Text, withdrawal: Text, listed: Text }

type Step = post | withdraw_now | withdraw_late(u8) | post_again(u8) | crash
type Steps = List<Step> where it.size <= 30

// Each draft's post and its withdrawal may be sent at any later time, and more than once.
test "a deal has just the drafts that weren't withdrawn, whatever is repeated" (steps: Steps) {
  with_firm(root => {
    id = open_deal(root, "Hosting")
    path = "/deals/{id}/drafts"
    var sent = List<Sent>(), kept = List<Size>()  // `kept` has indexes of `sent`.
    for step in [Step.post] + steps {
      match step {
        :post => {
          body = post_of_next(root, id, sent.size)
          expect root.post(path, body).status() == 201
          listed = root.get(path).json_at("drafts.{kept.size}")
          kept.push(sent.size)
          sent.push(Sent { post: body, withdrawal: withdrawal_of_last(root, id), listed })
        }
        :withdraw_now => if kept.pop() is some(last) {
          expect root.delete(sent[last].withdrawal).status() == 200
        }
        :withdraw_late(pick) => {
          meant = Int(pick) % sent.size
          is_last = kept.last() == meant
          expect root.delete(sent[meant].withdrawal).status() == if is_last { 200 } else { 409 }
          if is_last { _ = kept.pop() }
        }
        :post_again(pick) =>
          expect root.post(path, sent[Int(pick) % sent.size].post).status() == 409
        :crash => {
          kill()
          start([])
        }
      }

      expect root.get(path).json_at("drafts") == "[{kept.map(at => sent[at].listed).join(",")}]"
    }
  })
}

test "a late repeat of a resumption reopens a signed deal, unless it has its key" {
  with_team(team => {
    Team { pat, lee, .. } = team
    path = "/deals/{negotiate(lee.client, settled, "abandon")}"
    keyed = pat.client.with_header("idempotency-key", "k")
    first = keyed.post("{path}/resume", "")
    expect first.status() == 200 and lee.client.post("{path}/sign", "").status() == 200

    repeat = keyed.post("{path}/resume", "")
    expect repeat.status() == 200 and repeat.body == first.body
    expect lee.client.get(path).text_at("status") == "signed"

    expect pat.client.post("{path}/resume", "").status() == 200
    expect lee.client.get(path).text_at("status") == "open"
    expect pat.client.get("/clauses/cap/outcomes").int_at("totals.agreed") == 0
  })
}
