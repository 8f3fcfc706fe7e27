// Shows a lawyer how other deals went on from where a clause of theirs stands today.
import error
import json { Json }
import server/http { Request, SignedIn }
import server/verbs { Verbs }
import ./deal_routes { Summary, summary }
import ./drafts { standing }
import ./history_routes { MoveView, move_view }
import ./playbook { ClauseId }
import ./precedents { precedent_in }
import ./similar { Similar }
import ./state { database }
import ./totals { Case, Tally, tally }

// The totals cover every precedent, but only the newest few are shown move by move.
const max_examples = 20

pub fn add_routes(edit router: http.Router<Text>) {
  router.read("GET /deals/:deal/clauses/:clause/precedents", show)
}

data Example is Json { deal: Summary, later_moves: List<MoveView> }

data Precedents {
  similar: Similar,
  ours: Text?,
  theirs: Text?,
  totals: Tally,
  examples: List<Example>,
}

Precedents is Json { writes_null = true }

fn show(
  caller: SignedIn<Text>,
  request: Request,
  deal: Str,
  clause: ClauseId,
  similar: Similar,
) -> Precedents {
  database.read(request, state => {
    own = state.deal(caller, deal)
    ranked = error.found(state.clauses.get(clause))
    if not own.has_raised(clause) { fail error.not_found("The deal hasn't raised that clause.") }
    today = standing(own.drafts, clause)

    var cases = List<Case>(), examples = List<Example>()
    for id in state.visible_ids(caller).reversed() {
      other = state.deal(caller, id)
      if id == deal or not similar.includes(other.details) { continue }
      found = precedent_in(other, clause, today) else continue
      cases.push(found.case)
      if examples.size < max_examples {
        later_moves = found.later_moves.map(move => move_view(ranked, move))
        examples.push(Example { deal: summary(id, other), later_moves })
      }
    }

    Precedents {
      similar,
      ours: today.ours,
      theirs: today.theirs,
      totals: tally(cases, ranked),
      examples,
    }
  })
}
