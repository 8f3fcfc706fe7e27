// Helpers for the scenes, which run the real server on a simulated network, disk and clock.
import json
import server/scenarios { Reply, TestClient, anonymous, as_user }
import /test/bodies { PositionBody, clause_body, deal_body, draft_body, duplicate_body }
import ./main as server
import ./samples

pub fn with_server(scene: fn()) {
  scenarios.run(server.main, settings: ["ADMIN_NAME=root", "ADMIN_PASSWORD=root password"], scene)
}

pub fn log_in(name: Str) -> TestClient {
  login = json.object().put("name", name).put("password", "{name} password").finish()
  as_user(name).with_login(anonymous().post("/login", login))
}

pub data Person { id: Text, client: TestClient }

// Accepts an invitation, and logs in.
pub fn join(invitation: Reply) -> TestClient {
  name = invitation.text_at("name")
  form = json.object().put("code", invitation.text_at("code")).put("password", "{name} password")
  expect anonymous().post("/join", form.finish()).status() == 204
  log_in(name)
}

pub fn set_access(admin: TestClient, id: Str, role: Str, is_disabled: Bool = false) -> Reply {
  admin.put(
    "/members/{id}",
    json.object().put("role", role).put("is_disabled", is_disabled).finish(),
  )
}

pub fn hire(admin: TestClient, name: Str, role: Str = "lawyer") -> Person {
  invitation = admin.post("/members", json.object().put("name", name).finish())
  person = Person { id: invitation.text_at("id"), client: join(invitation) }
  expect set_access(admin, person.id, role).status() == 200
  person
}

// Saves a clause whose first position is preferred, and whose last is unacceptable.
pub fn put_clause(partner: TestClient, id: Str, position_ids: [Str]) -> Reply {
  positions = List.filled_by(position_ids.size, rank => {
    is_last = rank == position_ids.size - 1
    grade = if rank == 0 { "preferred" } else if is_last { "unacceptable" } else { "acceptable" }
    PositionBody { id: position_ids[rank], grade }
  })

  partner.put("/clauses/{id}", clause_body(id, positions))
}

// Returns the new deal's id.
pub fn open_deal(lawyer: TestClient, name: Str, kind: Str = "saas") -> Text {
  lawyer.post("/deals", deal_body(name, kind: kind, value: 100)).text_at("id")
}

pub fn expect_duplicate(reply: Reply, original: Str, had_bars: Bool = false) {
  expect reply.status() == 409 and reply.body == duplicate_body(original, had_bars)
}

// Runs a scene as the admin of a firm whose playbook is like `samples.three_clauses`.
pub fn with_firm(scene: fn(TestClient)) {
  with_server(() => {
    root = log_in("root")
    for id in ["audit", "cap", "law"] { _ = put_clause(root, id, ["a", "b", "c", "d"]) }
    scene(root)
  })
}

// `line` is as in "ours cap=a law=b".
pub fn body_of_line(number: Int, line: Str, version: Int?) -> Text {
  draft = samples.draft(line)
  positions = Map.of_pairs(draft.positions.map((id, position) => ("{id}", "{position}")))
  draft_body(number, draft.side.name, positions, version)
}

pub fn post_draft(
  lawyer: TestClient,
  deal: Str,
  number: Int,
  line: Str,
  version: Int? = none,
) -> Reply {
  lawyer.post("/deals/{deal}/drafts", body_of_line(number, line, version))
}

// Opens a deal, under a name of its own, and posts its drafts. `ending` may be "sign" or "abandon".
// Returns the deal's id.
pub fn negotiate(
  lawyer: TestClient,
  lines: [Str],
  ending: Str? = none,
  kind: Str = "saas",
) -> Text {
  id = open_deal(lawyer, "Hosting {Random.below(1 << 50)}", kind)
  for at, line in lines { expect post_draft(lawyer, id, at + 1, line).status() == 201 }
  if ending is some(action) {
    expect lawyer.post("/deals/{id}/{action}", "").status() == 200
  }

  id
}

pub data Team { root: TestClient, pat: Person, lee: Person, kim: Person }

// Runs a scene with the admin, the partner Pat, the lawyers Lee and Kim, and just the clause `cap`.
pub fn with_team(scene: fn(Team)) {
  with_server(() => {
    root = log_in("root")
    _ = put_clause(root, "cap", ["a", "b", "c"])
    (pat, lee, kim) = (hire(root, "pat", "partner"), hire(root, "lee"), hire(root, "kim"))
    scene(Team { root, pat, lee, kim })
  })
}

// The drafts of a deal that's ready to be signed.
pub const settled: [Str] = ["ours cap=a", "theirs cap=a"]
