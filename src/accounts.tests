import tasks
import unicode
import server/scenarios { Reply, TestClient, anonymous, day, kill, start, wait }
import ./firm { Team, hire, put_clause, with_server, with_team }

with scenarios

test "only an admin invites people, and a code works once" {
  with_server(() => {
    root = firm.log_in("root")
    invitation = root.post("/members", `{"name":"lee"}`)
    expect invitation.text_at("role") == "lawyer"
    expect firm.join(invitation).get("/members").int_at("members.size") == 2

    again = json.object().put("code", invitation.text_at("code")).put("password", "a new password")
    expect anonymous().post("/join", again.finish()).status() == 403
    expect root.post("/members", `{"name":"lee"}`).status() == 409
    expect hire(root, "pat", "partner").client.post("/members", `{"name":"kim"}`).status() == 403
    expect anonymous().get("/members").status() == 401
  })
}

test "a change of role or a dismissal applies at once" {
  with_server(() => {
    root = firm.log_in("root")
    lee = hire(root, "lee")
    expect put_clause(lee.client, "cap", ["1x"]).status() == 403
    expect firm.set_access(lee.client, lee.id, "partner").status() == 403

    _ = firm.set_access(root, lee.id, "partner")
    expect put_clause(lee.client, "cap", ["1x"]).status() == 201

    _ = firm.set_access(root, lee.id, "partner", is_disabled: true)
    expect lee.client.get("/members").status() == 401
  })
}

test "an admin can be retired, but only by another" {
  with_server(() => {
    root = firm.log_in("root")
    ada = hire(root, "ada", "admin")
    expect firm.set_access(ada.client, ada.id, "lawyer").text_at("error") == "own_access"
    expect firm.set_access(root, ada.id, "lawyer").text_at("role") == "lawyer"
  })
}

test "a new invitation replaces an expired code or a lost password" {
  with_server(() => {
    root = firm.log_in("root")
    first = root.post("/members", `{"name":"lee"}`)
    wait(day * 8)
    late = json.object().put("code", first.text_at("code")).put("password", "lee password")
    expect anonymous().post("/join", late.finish()).status() == 403

    path = "/members/{first.text_at("id")}/invitation"
    lee = firm.join(root.post(path, ""))
    expect firm.join(root.post(path, "")).get("/members").status() == 200
    expect lee.get("/members").status() == 401
  })
}

test "a dismissed admin can't get back in with a code that they issued" {
  with_server(() => {
    root = firm.log_in("root")
    (ada, pat) = (hire(root, "ada", "admin"), hire(root, "pat", "partner"))
    code = ada.client.post("/members/{pat.id}/invitation", "").text_at("code")
    expect firm.set_access(root, ada.id, "admin", is_disabled: true).status() == 200

    form = json.object().put("code", code).put("password", "ada's choice")
    expect anonymous().post("/join", form.finish()).status() == 403
    expect anonymous().post("/login", `{"name":"pat","password":"ada's choice"}`).status() == 401
    expect firm.join(root.post("/members/{pat.id}/invitation", "")).get("/members").status() == 200
  })
}

fn invite_as(admin: TestClient, name: Str) -> Reply {
  admin.post("/members", json.object().put("name", name).finish())
}

fn expect_taken(reply: Reply) {
  expect reply.status() == 409 and reply.text_at("error") == "taken"
  expect not reply.body.contains(`"code"`)
}

test "a partner's name is taken while they're waiting on a reset" {
  with_server(() => {
    root = firm.log_in("root")
    alex = hire(root, "Alex Kim", "partner")
    reset = root.post("/members/{alex.id}/invitation", "")
    before = root.get("/members").body
    for name in ["Alex Kim", "alex kim"] { expect_taken(invite_as(root, name)) }

    expect root.get("/members").body == before
    expect put_clause(firm.join(reset), "cap", ["1x"]).status() == 201
  })
}

test "a name is taken once it's invited, even after a restart" {
  with_server(() => {
    root = firm.log_in("root")
    first = invite_as(root, "Sam")
    expect_taken(invite_as(root, "Sam"))

    kill()
    start([])
    expect_taken(invite_as(root, "Sam"))
    expect firm.join(first).get("/members").int_at("members.size") == 2
  })
}

test "of twelve invitations at once for one name, one gets a code, which works" {
  with_server(() => {
    root = firm.log_in("root")
    replies = simulate(only: [], () => tasks.map_index(12, _ => invite_as(root, "Ravi")))
    invited = replies.filter(reply => reply.status() == 201)
    expect invited.size == 1
    for reply in replies.filter(reply => reply.status() != 201) { expect_taken(reply) }
    expect firm.join(invited[0]).get("/members").int_at("members.size") == 2
  })
}

type Stage = invited | expired | joined | reset
type Spelling = same | lower | upper
type Name = Int where 0 <= it <= 3

const names: List<Text> = ["Alex Kim", "Zoë", "kim@example.com", "O'Neil"]

data Account { stage: Stage, role: Role, is_dismissed: Bool }

// One member holds a name. Then that name is invited, or else `other` is.
test "an invitation adds a lawyer or is refused, and leaves every account as it was" (
  account: Account,
  held: Name,
  other: Name?,
  spelling: Spelling,
) {
  with_server(() => {
    root = firm.log_in("root")
    var code = invite_as(root, names[held])
    id = code.text_at("id")
    session = if account.stage is :joined | :reset { some(firm.join(code)) } else { none }
    if account.stage is :reset { code = root.post("/members/{id}/invitation", "") }
    if account.stage is :expired { wait(day * 8) }
    expect firm.set_access(root, id, account.role.name, account.is_dismissed).status() == 200

    before = root.get("/members")
    name = names[other else held]
    reply = invite_as(root, match spelling {
      :same => name
      :lower => unicode.lower(name)
      :upper => unicode.upper(name)
    })

    after = root.get("/members")
    if name == names[held] {
      expect_taken(reply)
      expect after.body == before.body
    } else {
      expect reply.text_at("id") != id and reply.text_at("role") == "lawyer"
      expect after.int_at("members.size") == 3
      expect after.json_at("members.1") == before.json_at("members.1")
      _ = firm.join(reply)
    }

    // Whatever let the member in still does.
    if account.is_dismissed { return }
    match account.stage {
      :invited | :reset => _ = firm.join(code)
      :joined => expect session?.get("/members").status() == 200
      :expired => {
        // An admin only gets a new code once they've been demoted.
        if account.role is :admin { _ = firm.set_access(root, id, "partner") }
        _ = firm.join(root.post("/members/{id}/invitation", ""))
      }
    }
  })
}

type Pick = Int where 0 <= it <= 1

type Step =
  | invite(admin: Pick, invitee: Pick)
  | demote(Pick)
  | dismiss(Pick)
  | restore(Pick)
  | join(u8)

type Steps = List<Step> where it.size <= 20

data Issued { code: Text, admin: Pick, invitee: Pick, is_used: Bool = false }

test "a code works just while it's the newest, unused, and its issuer is an admin" (steps: Steps) {
  with_server(() => {
    root = firm.log_in("root")
    var admins = [hire(root, "admin0", "admin"), hire(root, "admin1", "admin")]
    var is_admin = [true, true]
    var invitee_ids = Map<Int, Text>(), issued = List<Issued>()

    // Every run begins with two codes, and ends by trying each code.
    most_codes = 2 + steps.count(step => step is :invite(_, _))
    last_tries = List.filled_by(most_codes, at => Step.join(u8(at)))
    for step in [Step.invite(0, 0), Step.invite(1, 1)] + steps + last_tries {
      match step {
        :invite(admin, invitee) => if is_admin[admin] {
          reply = if invitee_ids.get(invitee) is some(id) {
            admins[admin].client.post("/members/{id}/invitation", "")
          } else {
            admins[admin].client.post(
              "/members",
              json.object().put("name", "lawyer{invitee}").finish(),
            )
          }

          invitee_ids[invitee] = reply.text_at("id")
          issued.push(Issued { code: reply.text_at("code"), admin, invitee })
        }
        :demote(admin) | :dismiss(admin) => {
          role = if step is :demote(_) { "partner" } else { "admin" }
          expect firm.set_access(root, admins[admin].id, role, step is :dismiss(_)).status() == 200
          is_admin[admin] = false
        }
        :restore(admin) => {
          expect firm.set_access(root, admins[admin].id, "admin").status() == 200
          admins[admin].client = firm.log_in("admin{admin}")
          is_admin[admin] = true
        }
        :join(pick) => {
          at = Int(pick) % issued.size
          Issued { code, admin, invitee, is_used } = copy issued[at]
          is_newest = issued[at + 1..].all(later => later.invitee != invitee)
          works = is_newest and not is_used and is_admin[admin]
          form = json.object().put("code", code).put("password", "a new password")
          expect anonymous().post("/join", form.finish()).status() == if works { 204 } else { 403 }
          if works { issued[at].is_used = true }
        }
      }
    }
  })
}

test "changing a password takes the old one" {
  with_server(() => {
    root = firm.log_in("root")
    wrong = root.put("/me/password", `{"old_password":"a wrong guess","password":"a new password"}`)
    expect wrong.status() == 403
    right = root.put("/me/password", `{"old_password":"root password","password":"a new password"}`)
    expect right.status() == 200
    expect anonymous().post("/login", `{"name":"root","password":"a new password"}`).status() == 200
  })
}

test "logging out ends just that session, even after a restart" {
  with_team(_ => {
    (first, second) = (firm.log_in("lee"), firm.log_in("lee"))
    expect first.post("/logout", "").status() == 204
    expect first.get("/members").status() == 401 and second.get("/members").status() == 200

    kill()
    start([])
    expect first.get("/members").status() == 401 and second.get("/members").status() == 200
  })
}

test "an admin gets no new code until they're demoted" {
  with_team(team => {
    ada = hire(team.root, "ada", "admin")
    path = "/members/{ada.id}/invitation"
    expect team.root.post(path, "").status() == 403
    expect ada.client.get("/members").status() == 200

    expect firm.set_access(team.root, ada.id, "partner").status() == 200
    expect team.root.post(path, "").status() == 201
  })
}

test "a dismissed member gets no new code, and has their password when they're restored" {
  with_team(team => {
    Team { root, kim, .. } = team
    expect firm.set_access(root, kim.id, "lawyer", is_disabled: true).status() == 200
    expect root.post("/members/{kim.id}/invitation", "").status() == 409

    expect firm.set_access(root, kim.id, "lawyer").status() == 200
    expect firm.log_in("kim").get("/members").status() == 200
  })
}
