// Gives the built server a playbook that's larger than one request's memory. A deal over two of its
// clauses has to work on every route, so none may copy the wording of the rest. That takes more
// clauses than the server now accepts, so they're saved as a build with no limit would have.
import web
import server/rules
import server/saved_state
import server/store
import /src/playbook { Clause, Position }
import ./built { check_number, longest_id, most_positions, post_draft }

type State { clauses: store.Table<Text, Clause> = store.Table() }
State is store.Tables

State is saved_state.Stored {
  fn rules(_before: State, _after: State, edit _tx: saved_state.Tx) {}
}

const database = saved_state.Database<State>.new()

fn save_old_playbook(clauses: Size, wording: Str) {
  positions = List.filled_by(most_positions, rank => {
    Position { id: longest_id(rank), grade: :acceptable, wording }
  })

  clause = Clause { title: "Any", positions }
  with saved_state.Store = database.open() {
    for at in 0..clauses {
      database.change(rules.no_caller(), (state, _) => state.clauses.put(longest_id(at), clause))
    }

    database.close()
  }
}

fn main() {
  save_old_playbook(700, "𝒜".repeat(2_000))  // 280 MB
  server = built.start()
  api = built.log_in("root")

  // Every clause is still there and can be revised, but none can be added.
  for at in 0..700 { _ = api.get("/clauses/{longest_id(at)}") }
  built.save_clause(api, 699, "Revised")
  if built.try_to_save_clause(api, 700) { panic("a clause was added past the limit") }

  deal = built.open_deal(api)
  for at, rank in [0, 9, 4, 4, 0] {
    post_draft(api, deal, at + 1, if at % 2 == 0 { "ours" } else { "theirs" }, 2, rank)
  }

  _ = api.request("/deals/{deal}/drafts/5", web.Request { method: "DELETE" })
  for action in ["abandon", "resume", "sign"] { _ = api.post("/deals/{deal}/{action}", :empty) }

  clause = longest_id(0)
  _ = api.get("/clauses/{clause}")
  _ = api.get("/deals/{deal}/bars")
  check_number(api, "/deals", ["deals", "0", "drafts"], 4)
  check_number(api, "/deals/{deal}", ["drafts"], 4)
  check_number(api, "/deals/{deal}/drafts", ["drafts", "3", "round"], 2)
  check_number(api, "/deals/{deal}/history", ["swaps", "0", "round"], 2)
  check_number(api, "/deals/{deal}/clauses/{clause}/precedents", ["totals", "deals"], 0)
  check_number(api, "/clauses/{clause}/outcomes", ["totals", "agreed"], 1)
  check_number(api, "/trades", ["trades", "1", "signed"], 1)

  // A briefing reads each of its clauses, so this one has as many as a draft can.
  wide = built.open_deal(api)
  for at, side in ["ours", "theirs"] { post_draft(api, wide, at + 1, side, 200, at * 9) }
  check_number(api, "/deals/{wide}/briefing", ["clauses", "1", "totals", "agreed"], 1)
  built.stop(server)
}
