// Tests of the whole server, which find each route by themselves.
import server/access_test { Customer }
import server/request_search
import server/scenarios
import server/two_worlds
import /test/bodies { deal_body }
import ./firm { expect_duplicate, hire, log_in, negotiate, post_draft, with_firm }

with scenarios

fn with_playbook(scene: fn()) { with_firm(_ => scene()) }

fn set_up_firm(name: Str) -> Customer {
  root = log_in("root")
  (partner, lawyer) = (hire(root, "{name}-partner", "partner"), hire(root, "{name}-lawyer"))
  _ = negotiate(lawyer.client, ["ours cap=a", "theirs cap=a"], "sign")
  id = negotiate(lawyer.client, ["ours cap=a law=a", "theirs cap=d law=d", "ours cap=b law=a"])
  _ = lawyer.client.delete("/deals/{id}/drafts/3")
  _ = partner.client.put("/deals/{id}/bars/{lawyer.id}", "")
  Customer {
    people: [root, partner.client, lawyer.client],
    refused: [
      (lawyer.client, "PUT /clauses/*"),
      (lawyer.client, "/clauses/:clause/outcomes"),
      (lawyer.client, "/deals/:deal/bars/*"),
      (lawyer.client, "/deals/:deal/resume"),
      (lawyer.client, "POST PUT /members/*"),
      (partner.client, "POST PUT /members/*"),
    ],
  }
}

// This fails if a generated request breaks a rule in state_rules.stet, causes a panic or gets
// a 500.
test "no sequence of requests breaks a rule" (seed: request_search.Seed) {
  set_time_limit(5m)
  request_search.run(with_playbook, seed, set_up_firm)
}

// Everyone belongs to one firm, so this tests only strangers and roles.
test "each route refuses strangers, and the roles that it isn't for" {
  set_time_limit(5m)
  access_test.run(with_playbook, set_up_firm, [:shared("/*")])
}

// This runs in two worlds, and the barred deals exist in only one. Those who are barred then try
// every route, and the test fails if they're sent anything different.
test "those who are barred from a deal can't tell that it exists" {
  set_time_limit(5m)
  two_worlds.run(with_playbook, worlds => {
    root = log_in("root")
    (pat, lee) = (hire(root, "pat", "partner"), hire(root, "lee"))
    lines = ["ours cap=a law=a", "theirs cap=d law=d", "ours cap=d law=a", "theirs cap=d law=a"]
    _ = negotiate(pat.client, lines, "sign")
    own = negotiate(lee.client, lines[..2])

    _ = worlds.secretly(owner: root, outsiders: [pat.client, lee.client], () => {
      barred: List<Text> = [pat.id, lee.id]
      for name in ["Lease", "Loan"] {
        expect root.post("/deals", deal_body(name, barred: barred)).status() == 201
      }

      opened = root.post("/deals", deal_body("Merger", barred: barred))
      id = opened.text_at("id")
      for at, line in lines { expect post_draft(root, id, at + 1, line).status() == 201 }
      expect root.post("/deals/{id}/sign", "").status() == 200
      opened
    })

    // These would be duplicates of the barred deals that are still open.
    expect pat.client.post("/deals", deal_body("Lease", "Acme")).status() == 201
    expect lee.client.put("/deals/{own}", deal_body("Loan", "Acme")).status() == 200
    expect_duplicate(pat.client.post("/deals", deal_body("Loan", "Acme")), own)

    worlds.also_get([
      "/deals?limit=1",
      "/deals?limit=2",
      "/clauses/cap/outcomes",
      "/deals/{own}/clauses/cap/precedents",
      "/deals/{own}/briefing",
    ])
  })
}
