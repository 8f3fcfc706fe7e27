import tasks
import server/scenarios { Reply, TestClient, kill, set_disk_fault, start, wait }
import /test/bodies { deal_body }
import ./firm { Team, hire, open_deal, post_draft, set_access, with_firm, with_team }
import ./roles { Role }

with scenarios

test "a barred lawyer can't read or change a deal until the bar is lifted" {
  with_firm(root => {
    lee = hire(root, "lee")
    id = open_deal(lee.client, "Hosting")
    expect root.put("/deals/{id}/bars/{lee.id}", "").status() == 204
    kill()
    start([])

    expect root.get("/deals/{id}/bars").text_at("bars.0.member") == lee.id
    expect lee.client.get("/deals/{id}").body == lee.client.get("/deals/other").body
    expect lee.client.get("/deals").int_at("deals.size") == 0
    expect post_draft(lee.client, id, 1, "ours cap=a").status() == 404

    expect root.delete("/deals/{id}/bars/{lee.id}").status() == 204
    expect post_draft(lee.client, id, 1, "ours cap=a").status() == 201
  })
}

test "a bar binds a partner too, and only another partner can lift it" {
  with_firm(root => {
    (pat, lee) = (hire(root, "pat", "partner"), hire(root, "lee"))
    id = open_deal(root, "Hosting")
    expect lee.client.put("/deals/{id}/bars/{pat.id}", "").status() == 403
    expect pat.client.put("/deals/{id}/bars/{pat.id}", "").text_at("error") == "own_bar"

    _ = root.put("/deals/{id}/bars/{pat.id}", "")
    expect pat.client.delete("/deals/{id}/bars/{pat.id}").status() == 404
    expect lee.client.delete("/deals/{id}/bars/{pat.id}").status() == 403
  })
}

test "setting or lifting one bar leaves the others" {
  with_firm(root => {
    (lee, kim) = (hire(root, "lee"), hire(root, "kim"))
    (hosting, support) = (open_deal(root, "Hosting"), open_deal(root, "Support"))
    for deal in [hosting, support] {
      for member in [lee, kim] { _ = root.put("/deals/{deal}/bars/{member.id}", "") }
    }

    expect root.delete("/deals/{hosting}/bars/{lee.id}").status() == 204
    expect lee.client.get("/deals/{hosting}").status() == 200
    expect lee.client.get("/deals/{support}").status() == 404
    expect kim.client.get("/deals").int_at("deals.size") == 0
  })
}

test "a deal can be barred from its start, and a mistyped member opens no deal" {
  with_firm(root => {
    (lee, kim) = (hire(root, "lee"), hire(root, "kim"))
    expect lee.client.post("/deals", deal_body("Hosting", barred: [kim.id, "kim"])).status() == 400
    expect lee.client.post("/deals", deal_body("Hosting", barred: [kim.id])).status() == 201
    expect root.get("/deals").int_at("deals.size") == 1
    expect kim.client.get("/deals").int_at("deals.size") == 0
  })
}

test "a lawyer can't open a deal that's hidden from every partner and admin" {
  with_firm(root => {
    root_id = root.get("/members").text_at("members.0.id")
    (pat, lee) = (hire(root, "pat", "partner"), hire(root, "lee"))
    hidden = lee.client.post("/deals", deal_body("Hosting", barred: [root_id, pat.id]))
    expect hidden.status() == 409 and hidden.text_at("error") == "no_partner"
    expect lee.client.get("/deals").int_at("deals.size") == 0

    expect lee.client.post("/deals", deal_body("Hosting", barred: [root_id])).status() == 201
    expect pat.client.post("/deals", deal_body("Support", barred: [root_id, lee.id])).status()
      == 201

    expect set_access(root, pat.id, "partner", is_disabled: true).status() == 200
    expect lee.client.post("/deals", deal_body("Hosting", barred: [root_id])).text_at("error")
      == "no_partner"
    expect lee.client.get("/deals").int_at("deals.size") == 1
  })
}

test "a mistyped member or a lawyer's own bar is refused before a missing partner" {
  with_firm(root => {
    root_id = root.get("/members").text_at("members.0.id")
    lee = hire(root, "lee")
    expect lee.client.post("/deals", deal_body("Hosting", barred: [root_id, "kim"]))
        .text_at("error")
      == "unknown_member"
    expect lee.client.post("/deals", deal_body("Hosting", barred: [root_id, lee.id]))
        .text_at("error")
      == "own_bar"
  })
}

data Colleague { role: Role, is_dismissed: Bool, is_barred: Bool }
type Colleagues = List<Colleague> where it.size <= 4

test "a deal opens just when someone will be able to resume it" (
  opener_role: Role,
  is_root_barred: Bool,
  colleagues: Colleagues,
) {
  with_firm(root => {
    opener = hire(root, "opener", opener_role.name).client
    var barred = List<Text>(), unbarred: List<TestClient> = [opener]
    if is_root_barred {
      barred.push(root.get("/members").text_at("members.0.id"))
    } else {
      unbarred.push(root)
    }

    for at, colleague in colleagues {
      person = hire(root, "colleague{at}")
      expect set_access(root, person.id, colleague.role.name, colleague.is_dismissed).status()
        == 200
      if colleague.is_barred { barred.push(person.id) } else { unbarred.push(person.client) }
    }

    // A deal with no bars shows whether any of the others is allowed to resume one.
    plain = open_deal(opener, "Plain")
    has_help = unbarred.any(client => client.post("/deals/{plain}/resume", "").status() == 200)

    opened = opener.post("/deals", deal_body("Hosting", barred: barred))
    expect opened.status() == if has_help { 201 } else { 409 }
    expect opener.get("/deals").int_at("deals.size") == if has_help { 2 } else { 1 }
    if has_help {
      id = opened.text_at("id")
      expect opener.post("/deals/{id}/abandon", "").status() == 200
      expect unbarred.any(client => client.post("/deals/{id}/resume", "").status() == 200)
    }
  })
}

test "repeating an old write doesn't show a barred lawyer the deal" {
  with_firm(root => {
    lee = hire(root, "lee")
    id = open_deal(root, "Hosting")
    keyed = lee.client.with_header("idempotency-key", "k")
    expect post_draft(keyed, id, 1, "ours cap=a").contains("Hosting")
    _ = root.put("/deals/{id}/bars/{lee.id}", "")
    expect not post_draft(keyed, id, 1, "ours cap=a").contains("Hosting")
  })
}

test "repeating an old write doesn't tell a lawyer that a new deal was barred to them" {
  with_firm(root => {
    lee = hire(root, "lee")
    id = open_deal(root, "Hosting")
    keyed = lee.client.with_header("idempotency-key", "k")
    first = post_draft(keyed, id, 1, "ours cap=a")

    expect root.post("/deals", deal_body("Merger", barred: [lee.id])).status() == 201
    expect post_draft(keyed, id, 1, "ours cap=a").body == first.body
  })
}

test "a bar waits a few seconds for room, and is refused if there's still none" {
  with_firm(root => {
    lee = hire(root, "lee")
    id = open_deal(root, "Hosting")
    path = "/deals/{id}/bars/{lee.id}"
    set_disk_fault(:full)
    expect root.put(path, "").status() == 507
    expect lee.client.get("/deals/{id}").status() == 200

    (status, _) = tasks.all(
      () => root.put(path, "").status(),
      () => {
        wait(2s)
        set_disk_fault(:ok)
      },
    )

    expect status == 204 and lee.client.get("/deals/{id}").status() == 404
  })
}

// Each delay is cut by up to half at random, so they add up to between 3.15 and 6.3 seconds.
test "a bar that finds no room gives up after three to six seconds" {
  with_firm(root => {
    path = "/deals/{open_deal(root, "Hosting")}/bars/{hire(root, "lee").id}"
    set_disk_fault(:full)
    for _ in 0..10 {
      began = Clock.monotonic()
      expect root.put(path, "").status() == 507
      expect 3.15s <= Clock.monotonic() - began <= 6.3s
    }
  })
}

test "a bar that's repeated with its key doesn't come back once it's lifted" {
  with_firm(root => {
    lee = hire(root, "lee")
    id = open_deal(root, "Hosting")
    (keyed, path) = (root.with_header("idempotency-key", "k"), "/deals/{id}/bars/{lee.id}")
    expect keyed.put(path, "").status() == 204 and root.delete(path).status() == 204
    expect keyed.put(path, "").status() == 204
    expect lee.client.get("/deals/{id}").status() == 200
  })
}

test "two partners who bar each other at once don't both lose the deal" {
  with_firm(root => {
    partners = [hire(root, "pat", "partner"), hire(root, "sam", "partner")]
    id = open_deal(root, "Hosting")
    statuses = simulate(only: [], () => tasks.map_index(2, i => {
      partners[i].client.put("/deals/{id}/bars/{partners[1 - i].id}", "").status()
    }))

    expect statuses.sorted() == [204, 404]
  })
}

test "setting a bar again leaves it as it was" {
  with_team(team => {
    Team { root, pat, kim, .. } = team
    bars = "/deals/{open_deal(root, "Hosting")}/bars"
    expect pat.client.put("{bars}/{kim.id}", "").status() == 204
    first = root.get(bars)
    expect first.int_at("bars.size") == 1
    expect first.text_at("bars.0.member") == kim.id and first.text_at("bars.0.set_by") == pat.id

    wait(1s)
    expect root.put("{bars}/{kim.id}", "").status() == 204
    expect root.get(bars).body == first.body
  })
}

test "a name in place of an id lifts no bar, and only setting one says so" {
  with_team(team => {
    Team { root, pat, kim, .. } = team
    id = open_deal(root, "Hosting")
    expect pat.client.put("/deals/{id}/bars/{kim.id}", "").status() == 204
    expect pat.client.delete("/deals/{id}/bars/kim").status() == 204
    expect kim.client.get("/deals/{id}").status() == 404

    refused = pat.client.put("/deals/{id}/bars/kim", "")
    expect refused.status() == 400 and refused.text_at("error") == "unknown_member"
  })
}

test "a partner who hasn't joined yet is enough for a deal to be opened" {
  with_team(team => {
    Team { root, pat, lee, .. } = team
    barred: List<Text> = [root.get("/members").text_at("members.0.id"), pat.id]
    sam_id = root.post("/members", `{"name":"sam"}`).text_at("id")
    refused = lee.client.post("/deals", deal_body("Hosting", barred: barred))
    expect refused.status() == 409 and refused.text_at("error") == "no_partner"

    expect set_access(root, sam_id, "partner").status() == 200
    expect lee.client.post("/deals", deal_body("Hosting", barred: barred)).status() == 201
  })
}
