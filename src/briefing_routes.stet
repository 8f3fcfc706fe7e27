// Briefs a lawyer on a whole deal before our next turn. evidence.stet says how the parts fit.
import json { Json }
import server/http { Request, SignedIn }
import server/verbs { Verbs }
import ./courses { Course }
import ./deals { Deal }
import ./drafts { Standing, latest_match, standing }
import ./evidence { ClauseEvidence, Evidence, courses_in, signed_after }
import ./moves { stood_after }
import ./offers { Offer, best_offers }
import ./options { Option, are_options_of, options_among }
import ./playbook { Clause }
import ./refusals { to_error }
import ./similar { Similar }
import ./state { database, State }
import ./totals { Tally, tally }
import ./views { Summary }

pub fn add_routes(edit router: http.Router<Text>) { router.read("GET /deals/:deal/briefing", show) }

pub data ClauseBriefing {
  clause: Text,
  ours: Text?,
  theirs: Text?,
  totals: Tally,
  options: List<Option>,
  no_turn: Int,
}

ClauseBriefing is Json { writes_null = true }

pub data Briefing is Json {
  deal: Summary,
  similar: Similar,
  clauses: List<ClauseBriefing>,
  offers: List<Offer>,
}

fn show(caller: SignedIn<Text>, request: Request, deal: Str, similar: Similar) -> Briefing {
  database.read(request, state => briefing(state, caller, deal, similar))
}

// The deals that a briefing draws on.
spec fn others_among(seen: [(Text, Deal)], own_id: Str, similar: Similar) -> [Deal] {
  seen
    .filter(((id, deal)) => id != own_id and similar.includes(deal.details))
    .map(((_, deal)) => deal)
}

pub fn briefing(state: State, viewer: SignedIn<Text>, deal_id: Str, similar: Similar) -> Briefing {
  spec others = others_among(state.seen_by(viewer.id), deal_id, similar)
  claim succeeds == (state.deal_for(viewer.id, deal_id) is some(own) and own.status is :open)
  claim if succeeds and state.deal_for(viewer.id, deal_id) is some(own) {
    result.clauses.size == unsettled_in(own).size and every at, shown in result.clauses {
      (clause_id, today) = unsettled_in(own)[at]
      state.clauses.row(clause_id) is some(clause)
        and shown.is_of(clause_id, today, courses_in(others, clause_id, today), clause)
    }
  }

  // The offers take nothing from my own deal, apart from where its clauses stand.
  claim if succeeds and state.deal_for(viewer.id, deal_id) is some(own) {
    blank = Evidence(unsettled_in(own), state.playbook())
    result.offers == best_offers(blank.with_all(others).chances)
  }

  // No precedent is missing from the options, or is in two of them.
  claim if succeeds {
    every shown in result.clauses {
      shown.options.sum(option => option.totals.deals) + shown.no_turn == shown.totals.deals
    }
  }

  // An option counts as agreed only the deals that were signed with both sides' positions the same.
  claim if succeeds {
    every shown in result.clauses {
      today = Standing { ours: shown.ours, theirs: shown.theirs }
      every option in shown.options {
        option.totals.agreed == signed_after(others, shown.clause, today, option.position)
      }
    }
  }

  own = state.deal(viewer, deal_id)
  if own.status is not :open { fail to_error(:closed) }

  unsettled = unsettled_in(own)
  start = Evidence(unsettled, state.playbook())
  evidence = gather(state, viewer, deal_id, similar, start)
  prove every at, found in evidence.clauses {
    (found.clause_id, found.today) == unsettled[at]
      and found.courses.items() == courses_in(others, found.clause_id, found.today)
  }

  clauses =
    evidence.clauses.map(found => { clause_briefing(found, state.raised_clause(found.clause_id)) })

  Briefing { deal: Summary(deal_id, own), similar, clauses, offers: best_offers(evidence.chances) }
}

// Each clause that's been raised and isn't settled, with where it stands.
fn unsettled_in(deal: Deal) -> List<(Text, Standing)> {
  claim result == deal.clause_ids()
    .filter(id => not latest_match(deal.drafts, id))
    .map(id => (id, stood_after(deal.drafts, deal.drafts.size, id)))

  deal.clause_ids()
    .filter(id => not standing(deal.drafts, id).is_settled())
    .map(id => (id, standing(deal.drafts, id)))
}

// Each deal is fetched once for all of the clauses, since fetching it for each is much slower.
fn gather(
  state: State,
  viewer: SignedIn<Text>,
  own_id: Str,
  similar: Similar,
  start: Evidence,
) -> Evidence {
  spec seen = state.seen_by(viewer.id)
  claim succeeds and identical(result, start.with_all(others_among(seen, own_id, similar)))
  claim succeeds and result.adds_to(start, others_among(seen, own_id, similar))

  var evidence = start
  for done, id in state.visible_ids(viewer) {
    invariant identical(evidence, start.with_all(others_among(seen[..done], own_id, similar)))
    invariant evidence.adds_to(start, others_among(seen[..done], own_id, similar))

    prove seen[done].0 == id
    other = state.deal(viewer, id)
    prove identical(other, seen[done].1)
    if id != own_id and similar.includes(other.details) { evidence = evidence.with_deal(other) }
  }

  evidence
}

spec fn ClauseBriefing.is_of(
  self,
  clause_id: Str,
  today: Standing,
  courses: [Course],
  clause: Clause,
) -> Bool {
  @clause == clause_id
    and @ours == today.ours
    and @theirs == today.theirs
    and @totals.is_of(courses.map(course => course.case), clause)
    and are_options_of(@options, courses, clause)
    and @no_turn == courses.count(course => course.choice is none)
}

fn clause_briefing(found: ClauseEvidence, clause: Clause) -> ClauseBriefing {
  require found.courses.ranks == clause.ranks()
  claim result.is_of(found.clause_id, found.today, found.courses.items(), clause)
  claim result.options.sum(option => option.totals.deals) + result.no_turn == result.totals.deals

  (today, courses) = (found.today, found.courses.list())
  ClauseBriefing {
    clause: found.clause_id,
    ours: today.ours,
    theirs: today.theirs,
    totals: tally(courses.map(course => course.case), clause),
    options: options_among(courses, clause, today),
    no_turn: courses.count(course => course.choice is none),
  }
}
