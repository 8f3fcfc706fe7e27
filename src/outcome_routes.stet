// The partners' report of how a clause usually ends.
import error
import json { Json }
import server/http { Request, SignedIn }
import server/verbs { Verbs }
import ./drafts { latest_match }
import ./playbook { ClauseId }
import ./roles { Partner }
import ./similar { Similar }
import ./state { database, State }
import ./totals { Case, Opening, Spread, Tally, case_of, openings, spread_if_agreed, tally }

pub fn add_routes(edit router: http.Router<Text>) {
  router.read("GET /clauses/:clause/outcomes", show)
}

data Outcomes {
  similar: Similar,
  totals: Tally,
  rounds_to_sign: Spread?,
  our_openings: List<Opening>,
  their_openings: List<Opening>,
}

Outcomes is Json { writes_null = true }

fn show(partner: Partner, request: Request, clause: ClauseId, similar: Similar) -> Outcomes {
  database.read(request, state => outcomes(state, partner.caller, clause, similar))
}

fn outcomes(state: State, viewer: SignedIn<Text>, id: Str, similar: Similar) -> Outcomes {
  claim succeeds == state.clauses.has(id)

  // Each similar deal that raised the clause counts once, and no barred deal counts at all.
  claim if succeeds {
    result.totals.deals == state.seen_by(viewer.id)
      .count(((_, deal)) => { similar.includes(deal.details) and deal.has_raised(id) })
  }

  // It counts as agreement only if it was signed with both sides' latest positions the same.
  claim if succeeds {
    result.totals.agreed == state.seen_by(viewer.id).count(((_, deal)) => {
      similar.includes(deal.details)
        and deal.has_raised(id)
        and deal.status is :signed
        and latest_match(deal.drafts, id)
    })
  }

  clause = error.found(state.clauses.get(id))
  spec seen = state.seen_by(viewer.id)
  var cases = List<Case>()
  for done, deal_id in state.visible_ids(viewer) {
    invariant cases.size
      == seen[..done].count(((_, deal)) => similar.includes(deal.details) and deal.has_raised(id))
    invariant cases.count(one => one.outcome is :agreed(_)) == seen[..done].count(((_, deal)) => {
      similar.includes(deal.details)
        and deal.has_raised(id)
        and deal.status is :signed
        and latest_match(deal.drafts, id)
    })

    prove seen[done].0 == deal_id
    deal = state.deal(viewer, deal_id)
    prove identical(deal, seen[done].1)
    if similar.includes(deal.details) and case_of(deal, id) is some(found) { cases.push(found) }
  }

  Outcomes {
    similar,
    totals: tally(cases, clause),
    rounds_to_sign: spread_if_agreed(cases, one => one.rounds_in_deal),
    our_openings: openings(cases, clause, :ours),
    their_openings: openings(cases, clause, :theirs),
  }
}
