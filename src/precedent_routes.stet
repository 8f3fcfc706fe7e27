// Shows a lawyer how other deals went on from where a clause of theirs stands today.
import error
import json { Json }
import server/http { Request, SignedIn }
import server/verbs { Verbs }
import ./deals { Deal }
import ./drafts { Standing, standing }
import ./moves { stood_after }
import ./playbook { Clause, ClauseId }
import ./precedents { arrival_in, case_since, precedent_in }
import ./similar { Similar }
import ./state { database, State }
import ./totals { Case, Tally, tally }
import ./views { MoveView, Summary }

// The totals cover every precedent, but only the newest few are shown move by move.
const max_examples = 20

pub fn add_routes(edit router: http.Router<Text>) {
  router.read("GET /deals/:deal/clauses/:clause/precedents", show)
}

pub data Example is Json { deal: Summary, later_moves: List<MoveView> }

pub data Precedents {
  similar: Similar,
  ours: Text?,
  theirs: Text?,
  totals: Tally,
  examples: List<Example>,
}

Precedents is Json { writes_null = true }

fn show(
  caller: SignedIn<Text>,
  request: Request,
  deal: Str,
  clause: ClauseId,
  similar: Similar,
) -> Precedents {
  database.read(request, state => precedents(state, caller, deal, clause, similar))
}

// Every other similar deal in which the clause once stood as it does today.
spec fn precedents_among(
  seen: [(Text, Deal)],
  own_id: Str,
  clause_id: Str,
  today: Standing,
  similar: Similar,
) -> [(Text, Deal)] {
  seen.filter(
    ((id, deal)) => id != own_id
      and similar.includes(deal.details)
      and arrival_in(deal, clause_id, today) is not none
  )
}

pub fn precedents(
  state: State,
  viewer: SignedIn<Text>,
  deal_id: Str,
  clause_id: Str,
  similar: Similar,
) -> Precedents {
  claim succeeds
    == (state.clauses.has(clause_id)
      and state.deal_for(viewer.id, deal_id) is some(own)
      and own.has_raised(clause_id))
  claim if succeeds
      and state.deal_for(viewer.id, deal_id) is some(own)
      and state.clauses.row(clause_id) is some(clause) {
    today = stood_after(own.drafts, own.drafts.size, clause_id)
    wanted =
      precedents_among(state.seen_by(viewer.id).reversed(), deal_id, clause_id, today, similar)
    result.ours == today.ours
      and result.theirs == today.theirs
      and result.totals.is_of(
        wanted.map(((_, other)) => case_since(other, clause_id, today)),
        clause,
      )
      and result.examples.size == min(wanted.size, 20)
      and every at, shown in result.examples {
        identical(shown, example(wanted[at].0, wanted[at].1, clause_id, clause, today))
      }
  }

  own = state.deal(viewer, deal_id)
  clause = error.found(state.clauses.get(clause_id))
  if not own.has_raised(clause_id) { fail error.not_found("The deal hasn't raised that clause.") }
  today = standing(own.drafts, clause_id)
  (ids, cases) = visible_precedents(state, viewer, deal_id, clause_id, today, similar)
  spec rows =
    precedents_among(state.seen_by(viewer.id).reversed(), deal_id, clause_id, today, similar)
  prove every at, id in ids {
    rows[at].0 == id and identical(state.deal_for(viewer.id, id), some(rows[at].1))
  }

  Precedents {
    similar,
    ours: today.ours,
    theirs: today.theirs,
    totals: tally(cases, clause),
    examples: ids.first_items(max_examples)
      .map(id => example(id, state.deal(viewer, id), clause_id, clause, today)),
  }
}

// Each precedent's id and its case, newest first.
fn visible_precedents(
  state: State,
  viewer: SignedIn<Text>,
  own_id: Str,
  clause_id: Str,
  today: Standing,
  similar: Similar,
) -> (List<Text>, List<Case>) {
  spec seen = state.seen_by(viewer.id).reversed()
  spec wanted = precedents_among(seen, own_id, clause_id, today, similar)
  claim succeeds and result.0 == wanted.map(((id, _)) => id)
  claim succeeds and result.1 == wanted.map(((_, deal)) => case_since(deal, clause_id, today))

  var ids = List<Text>(), cases = List<Case>()
  for done, id in state.visible_ids(viewer).reversed() {
    invariant ids
      == precedents_among(seen[..done], own_id, clause_id, today, similar).map(((key, _)) => key)
    invariant cases == precedents_among(seen[..done], own_id, clause_id, today, similar)
      .map(((_, deal)) => case_since(deal, clause_id, today))

    prove seen[done].0 == id
    other = state.deal(viewer, id)
    prove identical(other, seen[done].1)
    if id == own_id or not similar.includes(other.details) { continue }
    found = precedent_in(other, clause_id, today) else continue
    ids.push(id)
    cases.push(found.case)
  }

  (ids, cases)
}

fn example(id: Str, deal: Deal, clause_id: Str, clause: Clause, today: Standing) -> Example {
  found = precedent_in(deal, clause_id, today) else panic("only a precedent is an example")
  ranks = clause.ranks()
  Example {
    deal: Summary(id, deal),
    later_moves: found.later_moves.map(move => MoveView(ranks, move)),
  }
}
