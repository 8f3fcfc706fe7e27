// The routes for the firm's playbook.
import error
import json { Json }
import server/http { Request, Response, SignedIn }
import server/verbs { Verbs }
import ./playbook { Clause, ClauseId, Ranking, Revision, max_clauses }
import ./roles { Partner }
import ./state { database }

pub fn add_routes(edit router: http.Router<Text>) {
  router.read("GET /clauses", list)
  router.read("GET /clauses/:clause", show)
  router.write("PUT /clauses/:clause", save)
}

data ClauseView is Json { id: Text, title: Text, positions: Ranking }

fn view(id: Str, clause: Clause) -> ClauseView {
  ClauseView { id, title: clause.title, positions: clause.positions }
}

data ClauseList is Json { clauses: List<ClauseView> }

fn list(_: SignedIn<Text>, request: Request) -> ClauseList {
  database.read(request, state => {
    ClauseList { clauses: state.clauses.all().map(row => view(row.key(), row.value())) }
  })
}

fn show(_: SignedIn<Text>, clause: ClauseId) -> ClauseView {
  view(clause, error.found(database.state().clauses.get(clause)))
}

fn save(partner: Partner, request: Request, clause: ClauseId, form: Revision) -> Response {
  database.write(request, partner.caller, (state, _) => {
    earlier = state.clauses.get(clause)
    revised = form.applied_to(earlier?.positions else [])
    if earlier is some(current) and not revised.keeps_positions_of(current) {
      fail error.conflict("A revision has to keep every position.", code: "position_dropped")
    }

    if earlier is none and state.clauses.size() >= max_clauses {
      fail error.conflict("The playbook has too many clauses.", code: "too_many_clauses")
    }

    state.clauses.put(clause, revised)
    http.json_of(if earlier is none { 201 } else { 200 }, view(clause, revised))
  })
}
