// Briefs a lawyer on a whole deal before our next turn.
import json { Json }
import server/http { Request, SignedIn }
import server/verbs { Verbs }
import ./chances { Dispute }
import ./courses { Courses }
import ./deal_routes { Summary, summary }
import ./deals { Deal }
import ./draft_routes { to_error }
import ./drafts { Standing, standing }
import ./offers { Chances, Offer }
import ./options { Option, course_in, options_among }
import ./playbook { Clause, Playbook }
import ./similar { Similar }
import ./state { database, State }
import ./totals { Tally, tally }

pub fn add_routes(edit router: http.Router<Text>) { router.read("GET /deals/:deal/briefing", show) }

pub data ClauseBriefing {
  clause: Text,
  ours: Text?,
  theirs: Text?,
  totals: Tally,
  options: List<Option>,
  no_turn: Int,
}

ClauseBriefing is Json { writes_null = true }

pub data Briefing is Json {
  deal: Summary,
  similar: Similar,
  clauses: List<ClauseBriefing>,
  offers: List<Offer>,
}

fn show(caller: SignedIn<Text>, request: Request, deal: Str, similar: Similar) -> Briefing {
  database.read(request, state => briefing(state, caller, deal, similar))
}

pub fn briefing(state: State, viewer: SignedIn<Text>, deal: Str, similar: Similar) -> Briefing {
  own = state.deal(viewer, deal)
  if own.status is not :open { fail to_error(:closed) }

  // Each deal is fetched once for all of the clauses, since fetching it for each is much slower.
  var points = open_points(own, state.playbook())
  var chances = Chances(disputes_among(points))
  for id in state.visible_ids(viewer) {
    other = state.deal(viewer, id)
    if id == deal or not similar.includes(other.details) { continue }
    chances.add(other.drafts)
    for edit point in points {
      if course_in(other, point.clause, point.today) is some(course) { point.courses.push(course) }
    }
  }

  Briefing {
    deal: summary(deal, own),
    similar,
    clauses: points.map(point => {
      ranked = state.clauses.get(point.clause)
        else panic("the playbook keeps every clause that a draft names")
      clause_briefing(point, ranked)
    }),
    offers: chances.best_offers(),
  }
}

// A clause that's been raised and isn't settled, with its precedents.
data Point { clause: Text, today: Standing, courses: Courses }

fn open_points(deal: Deal, playbook: Playbook) -> List<Point> {
  deal.clause_ids().filter(clause => not standing(deal.drafts, clause).is_settled()).map(clause => {
    ranks = playbook.get(clause) else panic("the playbook keeps every clause that a draft names")
    Point { clause, today: standing(deal.drafts, clause), courses: Courses(ranks) }
  })
}

fn disputes_among(points: [Point]) -> List<Dispute> {
  points
    .filter(point => point.today.is_in_dispute())
    .map(point => Dispute { clause: point.clause, ranks: point.courses.ranks })
}

fn clause_briefing(point: Point, ranked: Clause) -> ClauseBriefing {
  (clause, today, courses) = (point.clause, point.today, point.courses.list())
  ClauseBriefing {
    clause,
    ours: today.ours,
    theirs: today.theirs,
    totals: tally(courses.map(course => course.case), ranked),
    options: options_among(courses, ranked, today),
    no_turn: courses.count(course => course.choice is none),
  }
}
