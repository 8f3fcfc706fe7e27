// The routes for the firm's members. Nobody joins by themselves: an admin invites them, and hands
// over a code with which they choose a password.
import error
import json { Json }
import server/account
import server/auth
import server/http { Anyone, NoLimit, Request, Response, SignedIn }
import server/members { Member }
import server/password_reset
import server/saved_state { Tx }
import server/verbs { Verbs }
import ./roles { Admin, Role }
import ./state { database, State }

pub fn add_routes(edit router: http.Router<Text>) {
  router.read("GET /members", list)
  router.write("POST /members", invite)
  router.write("PUT /members/:member", set_access)
  router.write("POST /members/:member/invitation", invite_again)
  router.write("POST /logout", log_out)

  // These hash a password, so they get a longer time limit. server/members limits their rate.
  router.with(members.slow, group => {
    group.write("POST /join", join)
    group.write("POST /login", log_in)
    group.write("PUT /me/password", change_password)
  })
}

data MemberView is Json { id: Text, name: Text, role: Role, is_disabled: Bool }

fn view(member: Member) -> MemberView {
  role = Role.all.first_where(role => role.level == member.role)
    else panic("every member's level comes from a Role")
  MemberView { id: member.id, name: member.name, role, is_disabled: member.disabled }
}

data MemberList is Json { members: List<MemberView> }

fn list(_: SignedIn<Text>) -> MemberList {
  MemberList { members: database.members().list().items.map(view) }
}

data Invitation is Json { name: Text }

fn invite(admin: Admin, request: Request, form: Invitation) -> Response {
  database.write(request, admin, (state, tx) => {
    // This refuses every name that's in use. A code would go to any member who has no password.
    added = members.add_account(edit tx, form.name, members.no_password(), database)
    issue_code(edit state, edit tx, admin, added.name)
  })
}

// For someone who has lost their password, or whose code has expired.
fn invite_again(admin: Admin, request: Request, member: Str) -> Response {
  database.write(request, admin, (state, tx) => {
    name = error.found(tx.members.get(member)).name
    members.set_password(edit tx, member, members.no_password(), members.as_staff(admin), database)
    issue_code(edit state, edit tx, admin, name)
  })
}

fn issue_code(edit state: State, edit tx: Tx, admin: Admin, name: Str) -> Response {
  code = auth.new_token()
  member = password_reset.invite_by_hand(edit tx, name, code, members.as_staff(admin), database)
  state.inviters.put(member.id, tx.user_id)
  http.json_of(201, view(member)).with_token("code", code)
}

data Access is Json { role: Role, is_disabled: Bool }

// An admin may change anyone else, even another admin, so the firm always keeps one.
fn set_access(admin: Admin, request: Request, member: Str, form: Access) -> Response {
  database.write(request, admin, (_, tx) => {
    _ = error.found(tx.members.get(member))
    if member == tx.user_id {
      fail error.conflict("You can't change your own access.", code: "own_access")
    }

    permission = members.allowed_by_app()
    members.set_role(edit tx, member, form.role.level, permission, database)
    if form.is_disabled {
      members.disable(edit tx, member, permission, database)
    } else {
      members.enable(edit tx, member, permission, database)
    }

    http.json_of(200, view(error.found(tx.members.get(member))))
  })
}

data Joining is Json { code: Text, password: account.Password }

fn join(_: Anyone<NoLimit>, request: Request, form: Joining) -> Response {
  password_reset.finish(request, form.code, form.password, database, (draft, member) => {
    if not is_inviter_an_admin(draft.state, draft.tx, member.id) {
      fail error.new(403, "Ask an admin for a new code.", code: "bad_code")
    }

    http.empty(204)
  })
}

// Whoever issued a code has seen it, so it mustn't outlast their own access.
fn is_inviter_an_admin(state: State, tx: Tx, member: Str) -> Bool {
  id = state.inviters.get(member) else return false
  tx.members.get(id) is some(inviter) and inviter.role >= Role.admin.level and not inviter.disabled
}

fn log_in(_: Anyone<NoLimit>, request: Request) -> Response {
  members.log_in(request, members.login_in(request, "name"), database, (_, member) => {
    http.json_of(200, view(member))
  })
}

fn log_out(caller: SignedIn<Text>, request: Request) -> Response {
  members.log_out(request, caller, database)
}

data PasswordChange is Json { old_password: account.Password, password: account.Password }

fn change_password(caller: SignedIn<Text>, request: Request, form: PasswordChange) -> Response {
  members.new_password(request, caller, form.old_password, form.password, database, (_, member) => {
    http.json_of(200, view(member))
  })
}
