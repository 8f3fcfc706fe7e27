// Scenes in which a deal would be open twice.
import tasks
import server/scenarios { TestClient, kill, start, wait }
import /test/bodies { deal_body }
import ./firm { expect_duplicate, hire, open_deal, post_draft, with_firm }

with scenarios

// The scene is given the admin, and the id of the one deal, which is Hosting with Acme.
fn with_hosting(scene: fn(TestClient, Str)) {
  with_firm(root => {
    hosting = open_deal(root, "Hosting")
    wait(1ms)  // so that it's plain which deal is oldest
    scene(root, hosting)
  })
}

// ## Opening

test "a deal that's open can't be opened again, whatever its spelling, kind or value" {
  with_hosting((root, hosting) => {
    lee = hire(root, "lee").client
    again = deal_body(" hosting ", "ACME", kind: "nda", value: 5)
    expect_duplicate(lee.post("/deals", again), hosting)
    listed = lee.get("/deals")
    expect listed.int_at("deals.size") == 1 and listed.text_at("deals.0.id") == hosting

    kill()
    start([])
    expect_duplicate(lee.post("/deals", again), hosting)
  })
}

test "a duplicate needs both the same name and the same counterparty" {
  with_hosting((root, _) => {
    for (name, counterparty) in [
      ("Hosting", "Bolt"),
      ("Hosting 2", "Acme"),
      ("Acme", "Hosting"),
      ("Hostin", "gAcme"),
      ("Host ing", "Acme"),
    ] {
      expect root.post("/deals", deal_body(name, counterparty)).status() == 201
    }
  })
}

test "names are compared whole, in any script" {
  with_firm(root => {
    long = "É".repeat(199)
    id = root.post("/deals", deal_body("{long}a", "{long}a")).text_at("id")
    expect_duplicate(root.post("/deals", deal_body("é".repeat(199) + "A", "{long}A")), id)
    expect root.post("/deals", deal_body("{long}b", "{long}a")).status() == 201
    expect root.post("/deals", deal_body("{long}a", "{long}b")).status() == 201
  })
}

test "names that look the same match, as duplicates and in a filter" {
  with_firm(root => {
    lease = root.post("/deals", deal_body("Master lease", "O'Neil Ltd")).text_at("id")
    expect post_draft(root, lease, 1, "ours cap=a").status() == 201
    for counterparty in [
      "O’Neil Ltd",
      "o‘neil ltd",
      "O'Neil  Ltd",
      "O'Neil\u{a0}Ltd",
      "O'Neil \u{200b} Ltd",
      "\u{200b} O'Neil Ltd",
    ] {
      expect_duplicate(root.post("/deals", deal_body("Master lease", counterparty)), lease)
      outcomes = root.get("/clauses/cap/outcomes?counterparty={counterparty.percent_encode()}")
      expect outcomes.int_at("totals.deals") == 1
    }

    expect_duplicate(root.post("/deals", deal_body("Master  lease", "O'Neil Ltd")), lease)
    for counterparty in ["ONeil Ltd", "O'NeilLtd"] {
      expect root.post("/deals", deal_body("Master lease", counterparty)).status() == 201
    }
  })
}

test "a deal that's been abandoned or signed can be opened again" {
  with_hosting((root, hosting) => {
    expect root.post("/deals/{hosting}/abandon", "").status() == 200
    second = root.post("/deals", deal_body("Hosting", "Acme"))
    expect second.status() == 201

    id = second.text_at("id")
    for at, line in ["ours cap=a", "theirs cap=a"] { _ = post_draft(root, id, at + 1, line) }
    expect root.post("/deals/{id}/sign", "").status() == 200
    expect root.post("/deals", deal_body("Hosting", "Acme")).status() == 201
  })
}

test "a deal that's been renamed holds its new name, and not its old one" {
  with_hosting((root, hosting) => {
    expect root.put("/deals/{hosting}", deal_body("Old hosting", "Acme")).status() == 200
    expect root.post("/deals", deal_body("Hosting", "Acme")).status() == 201
    expect_duplicate(root.post("/deals", deal_body("old hosting", "Acme")), hosting)
  })
}

test "of twelve requests at once, one opens the deal and the rest are sent to it" {
  with_hosting((root, _) => {
    lawyers = [root, hire(root, "lee").client]
    replies = simulate(only: [], () => {
      tasks.map_index(12, i => lawyers[i % 2].post("/deals", deal_body("Support", "Bolt")))
    })

    opened = replies.filter(reply => reply.status() == 201)
    expect opened.size == 1 and root.get("/deals").int_at("deals.size") == 2
    for reply in replies.filter(reply => reply.status() != 201) {
      expect_duplicate(reply, opened[0].text_at("id"))
    }
  })
}

test "whatever fails, two openings and a retry leave one deal" {
  with_firm(root => {
    support = deal_body("Support", "Bolt")
    replies = simulate(() => tasks.map_index(2, _ => root.post("/deals", support)))
    retry = root.post("/deals", support)
    for reply in replies.filter(reply => reply.end is :status(201)) {
      expect_duplicate(retry, reply.text_at("id"))
    }

    expect root.get("/deals").int_at("deals.size") == 1
  })
}

test "an opening that's repeated with its key gets its first answer" {
  with_hosting((root, _) => {
    (keyed, support) = (root.with_header("idempotency-key", "k"), deal_body("Support", "Acme"))
    (first, repeat) = (keyed.post("/deals", support), keyed.post("/deals", support))
    expect first.status() == 201 and repeat.status() == 201 and repeat.body == first.body

    rekeyed = root.with_header("idempotency-key", "other")
    expect_duplicate(rekeyed.post("/deals", support), first.text_at("id"))
  })
}

test "a refused opening doesn't use up its key" {
  with_hosting((root, hosting) => {
    keyed = root.with_header("idempotency-key", "k")
    expect_duplicate(keyed.post("/deals", deal_body("Hosting", "Acme")), hosting)
    expect keyed.post("/deals", deal_body("Hosting 2", "Acme")).status() == 201
  })
}

test "an opening's other refusals come first" {
  with_hosting((root, hosting) => {
    root_id = root.get("/members").text_at("members.0.id")
    (lee, kim) = (hire(root, "lee"), hire(root, "kim"))
    expect root.post("/deals", deal_body("Hosting", "Acme", value: -1)).status() == 400

    for (barred, code) in [
      ("nobody", "unknown_member"),
      (lee.id[..], "own_bar"),
      (root_id[..], "no_partner"),
    ] {
      body = deal_body("Hosting", "Acme", barred: [barred])
      expect lee.client.post("/deals", body).text_at("error") == code
    }

    refused = lee.client.post("/deals", deal_body("Hosting", "Acme", barred: [kim.id]))
    expect_duplicate(refused, hosting, had_bars: true)
    expect root.get("/deals/{hosting}/bars").int_at("bars.size") == 0
  })
}

test "a refused opening says that its bars weren't set, whoever asks and whoever is barred" {
  with_firm(root => {
    (pat, lee, kim) = (hire(root, "pat", "partner"), hire(root, "lee"), hire(root, "kim"))
    support = open_deal(root, "Support")
    barring = deal_body("Support", "Acme", barred: [kim.id])
    for asker in [lee, pat] {
      expect_duplicate(asker.client.post("/deals", barring), support, had_bars: true)
    }

    expect kim.client.get("/deals/{support}").status() == 200

    expect pat.client.put("/deals/{support}/bars/{kim.id}", "").status() == 204
    expect_duplicate(lee.client.post("/deals", barring), support, had_bars: true)
    expect_duplicate(lee.client.post("/deals", deal_body("Support", "Acme", barred: [])), support)
  })
}

test "a deal that a lawyer is barred from doesn't stop them, and is never named to them" {
  with_hosting((root, hosting) => {
    (lee, again) = (hire(root, "lee"), deal_body("Hosting", "Acme"))
    expect root.put("/deals/{hosting}/bars/{lee.id}", "").status() == 204
    own = lee.client.post("/deals", again)
    expect own.status() == 201
    expect_duplicate(lee.client.post("/deals", again), own.text_at("id"))
    expect_duplicate(root.post("/deals", again), hosting)

    expect root.delete("/deals/{hosting}/bars/{lee.id}").status() == 204
    expect_duplicate(lee.client.post("/deals", again), hosting)
  })
}

// ## Correcting

test "only a closed deal can be corrected to match one that's open" {
  with_hosting((root, hosting) => {
    support = open_deal(root, "Support")
    (path, renamed) = ("/deals/{support}", deal_body("HOSTING", "Acme", value: some(none)))
    before = root.get(path)
    expect_duplicate(root.put(path, renamed), hosting)
    expect root.get(path).text_at("name") == "Support" and root.get(path).body == before.body

    expect root.post("{path}/abandon", "").status() == 200
    expect root.put(path, renamed).status() == 200
  })
}

test "a counterparty can't be corrected to make a duplicate either" {
  with_hosting((root, hosting) => {
    path = "/deals/{root.post("/deals", deal_body("Hosting", "Bolt")).text_at("id")}"
    expect_duplicate(root.put(path, deal_body("Hosting", " acme")), hosting)

    expect root.post("/deals/{hosting}/abandon", "").status() == 200
    expect root.put(path, deal_body("Hosting", " acme")).status() == 200
  })
}

test "resuming a deal may make a duplicate, and both can be worked on" {
  with_hosting((root, hosting) => {
    pat = hire(root, "pat", "partner").client
    expect root.post("/deals/{hosting}/abandon", "").status() == 200
    second = open_deal(root, "Hosting")
    expect pat.post("/deals/{hosting}/resume", "").status() == 200
    expect_duplicate(root.post("/deals", deal_body("Hosting", "Acme")), hosting)

    path = "/deals/{second}"
    expect root.put(path, deal_body("Hosting", "Acme", value: 7)).status() == 200
    expect root.put(path, deal_body("HOSTING", "Acme", value: 7)).status() == 200
    expect post_draft(root, second, 1, "ours cap=a").status() == 201

    // Once it has stopped being a duplicate, it can't go back.
    expect root.put(path, deal_body("Support", "Acme")).status() == 200
    expect_duplicate(root.put(path, deal_body("Hosting", "Acme")), hosting)
  })
}

test "a correction's other refusals come first" {
  with_hosting((root, _) => {
    (lee, support) = (hire(root, "lee"), open_deal(root, "Support"))
    expect root.put("/deals/{support}", deal_body("Hosting", "Acme", value: -1)).status() == 400
    expect root.put("/deals/other", deal_body("Hosting", "Acme")).status() == 404

    _ = root.put("/deals/{support}/bars/{lee.id}", "")
    expect lee.client.put("/deals/{support}", deal_body("Hosting", "Acme")).status() == 404
  })
}

test "a correction that's repeated with its key gets its first answer" {
  with_hosting((root, hosting) => {
    (keyed, path) = (root.with_header("idempotency-key", "k"), "/deals/{hosting}")
    first = keyed.put(path, deal_body("Support", "Acme"))
    _ = root.put(path, deal_body("Hosting", "Acme"))
    _ = open_deal(root, "Support")

    repeat = keyed.put(path, deal_body("Support", "Acme"))
    expect repeat.status() == 200 and repeat.body == first.body
    expect root.get(path).text_at("name") == "Hosting"
  })
}

test "when two corrections and an opening race for one name, one of them gets it" {
  with_hosting((root, hosting) => {
    lawyers = [root, hire(root, "lee").client, hire(root, "kim").client]
    (ids, lease) = ([hosting, open_deal(root, "Support")[..]], deal_body("Lease", "Acme"))
    replies = simulate(only: [], () => tasks.map_index(3, i => {
      if i < 2 {
        lawyers[i].put("/deals/{ids[i]}", lease)
      } else {
        lawyers[i].post("/deals", lease)
      }
    }))

    won = replies.filter(reply => reply.status() != 409)
    expect won.size == 1 and root.get("/deals").body.count("Lease") == 1
    for reply in replies.filter(reply => reply.status() == 409) {
      expect_duplicate(reply, won[0].text_at("id"))
    }
  })
}
