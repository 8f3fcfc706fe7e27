// The partners' report of how a clause usually ends.
import error
import json { Json }
import server/http { Request, SignedIn }
import server/verbs { Verbs }
import ./deals { Deal }
import ./drafts { latest_match }
import ./playbook { ClauseId }
import ./roles { Partner }
import ./similar { Similar }
import ./state { agreed_positions_are_listed, database, State }
import ./totals {
  Case, Opening, Spread, Tally, agreed_ones, are_listed, are_openings_of, case_for, case_of,
  is_spread_of, openings, spread_if_agreed, tally,
}

pub fn add_routes(edit router: http.Router<Text>) {
  router.read("GET /clauses/:clause/outcomes", show)
}

pub data Outcomes {
  similar: Similar,
  totals: Tally,
  rounds_to_sign: Spread?,
  our_openings: List<Opening>,
  their_openings: List<Opening>,
}

Outcomes is Json { writes_null = true }

fn show(partner: Partner, request: Request, clause: ClauseId, similar: Similar) -> Outcomes {
  database.read(request, state => outcomes(state, partner.caller, clause, similar))
}

// One case for each similar deal that raised the clause.
pub spec fn cases_in(seen: [(Text, Deal)], clause_id: Str, similar: Similar) -> [Case] {
  seen
    .filter(((_, deal)) => similar.includes(deal.details) and deal.has_raised(clause_id))
    .map(((_, deal)) => case_for(deal, clause_id))
}

pub fn outcomes(
  state: State,
  viewer: SignedIn<Text>,
  clause_id: Str,
  similar: Similar,
) -> Outcomes {
  spec seen = state.seen_by(viewer.id)
  spec wanted = cases_in(seen, clause_id, similar)
  claim succeeds == state.clauses.has(clause_id)
  claim if succeeds and state.clauses.row(clause_id) is some(clause) {
    result.totals.is_of(wanted, clause)
      and are_openings_of(result.our_openings, wanted, clause, :ours)
      and are_openings_of(result.their_openings, wanted, clause, :theirs)
      and is_spread_of(result.rounds_to_sign, agreed_ones(wanted).map(one => one.rounds_in_deal))
  }

  // Each similar deal that raised the clause counts once, and no barred deal counts at all.
  claim if succeeds {
    result.totals.deals == state.seen_by(viewer.id).count(((_, deal)) => {
      similar.includes(deal.details) and deal.has_raised(clause_id)
    })
  }

  // It counts as agreement only if it was signed with both sides' latest positions the same.
  claim if succeeds {
    result.totals.agreed == state.seen_by(viewer.id).count(((_, deal)) => {
      similar.includes(deal.details)
        and deal.has_raised(clause_id)
        and deal.status is :signed
        and latest_match(deal.drafts, clause_id)
    })
  }

  // No agreement is missing from the counts by position, or is in two of them.
  claim if succeeds and state.is_valid() {
    result.totals.agreed_at.sum(row => row.deals) == result.totals.agreed
  }

  clause = error.found(state.clauses.get(clause_id))
  cases = visible_cases(state, viewer, clause_id, similar)
  prove if state.is_valid() { are_listed(cases, clause) } by {
    agreed_positions_are_listed(state, viewer.id, clause_id, clause)
  }

  Outcomes {
    similar,
    totals: tally(cases, clause),
    rounds_to_sign: spread_if_agreed(cases, one => one.rounds_in_deal),
    our_openings: openings(cases, clause, :ours),
    their_openings: openings(cases, clause, :theirs),
  }
}

fn visible_cases(
  state: State,
  viewer: SignedIn<Text>,
  clause_id: Str,
  similar: Similar,
) -> List<Case> {
  claim succeeds and result == cases_in(state.seen_by(viewer.id), clause_id, similar)

  spec seen = state.seen_by(viewer.id)
  var cases = List<Case>()
  for done, deal_id in state.visible_ids(viewer) {
    invariant cases == cases_in(seen[..done], clause_id, similar)

    prove seen[done].0 == deal_id
    deal = state.deal(viewer, deal_id)
    prove identical(deal, seen[done].1)
    if similar.includes(deal.details) and case_of(deal, clause_id) is some(found) {
      cases.push(found)
    }
  }

  cases
}
