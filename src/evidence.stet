// What other deals show about the clauses that one deal hasn't settled, for its briefing.
//
// Each of the other deals adds to it in two ways.
//
// For each unsettled clause, it may add a course. These three build on each other:
// - A `Case` (totals.stet) is how a clause opened and ended in one deal. Every total counts cases.
// - A `Precedent` (precedents.stet) is the case of a deal that once stood where ours does today.
// - A `Course` (courses.stet) is a precedent's case, with the `Choice` that we made from there.
// A `ClauseEvidence` holds one clause's courses, and options.stet groups them by their choice.
//
// For each pair of disputed clauses, it may add to the `Chances` (chances.stet), from which
// offers.stet picks what to offer.
import ./chances { Chances, Dispute }
import ./courses { Course, choice_for, course_for, course_in }
import ./deals { Deal }
import ./drafts { Standing, latest_match }
import ./options { chose }
import ./packed_courses { PackedCourses }
import ./playbook { Playbook, ranks_of }
import ./precedents { arrival_in }

// A clause that's been raised and isn't settled, with its precedents' courses.
pub data ClauseEvidence { clause_id: Text, today: Standing, courses: PackedCourses }

pub data Evidence { clauses: List<ClauseEvidence>, chances: Chances }

// It's given only where the clauses stand, so the deal that's being briefed can't be evidence.
pub fn Evidence.new(unsettled: [(Text, Standing)], playbook: Playbook) -> Evidence {
  claim result.clauses.size == unsettled.size and every at, found in result.clauses {
    (found.clause_id, found.today) == unsettled[at]
      and playbook.get(found.clause_id) == found.courses.ranks
      and found.courses.items().size == 0
  }

  clauses = unsettled.map(((clause_id, today)) => {
    ClauseEvidence { clause_id, today, courses: PackedCourses(ranks_of(playbook, clause_id)) }
  })

  disputes = clauses
    .filter(found => found.today.is_in_dispute())
    .map(found => Dispute { clause_id: found.clause_id, ranks: found.courses.ranks })
  Evidence { clauses, chances: Chances(disputes) }
}

// One course for each deal in which the clause once stood as it does today.
pub spec fn courses_in(deals: [Deal], clause_id: Str, today: Standing) -> [Course] {
  deals
    .filter(deal => arrival_in(deal, clause_id, today) is not none)
    .map(deal => course_for(deal, clause_id, today))
}

// How many precedents in which we chose this position were signed, with the clause settled.
pub spec fn signed_after(deals: [Deal], clause_id: Str, today: Standing, position: Str) -> Int {
  claim result
    == chose(courses_in(deals, clause_id, today), position).count(one => one.outcome is :agreed(_))

  last = deals.last() else return 0
  is_counted = last.status is :signed
    and latest_match(last.drafts, clause_id)
    and arrival_in(last, clause_id, today) is not none
    and choice_for(last, clause_id, today) is some(choice)
    and choice.position == position
  signed_after(deals[..deals.size - 1], clause_id, today, position) + Int(is_counted)
}

spec fn ClauseEvidence.adds_to(self, earlier: ClauseEvidence, deals: [Deal]) -> Bool {
  @clause_id == earlier.clause_id
    and @today == earlier.today
    and @courses.ranks == earlier.courses.ranks
    and @courses.items() == earlier.courses.items() + courses_in(deals, @clause_id, @today)
}

// Whether it has the same clauses as `earlier`, with these deals' courses added.
pub spec fn Evidence.adds_to(self, earlier: Evidence, deals: [Deal]) -> Bool {
  @clauses.size == earlier.clauses.size
    and every at, found in @clauses { found.adds_to(earlier.clauses[at], deals) }
}

// This returns the evidence instead of editing it, so that `with_all` can call it.
pub fn Evidence.with_deal(take self, deal: Deal) -> Evidence {
  claim result.adds_to(old self, [deal])

  var evidence = self
  evidence.chances.add(deal.drafts)
  for edit found in evidence.clauses {
    if course_in(deal, found.clause_id, found.today) is some(course) { found.courses.push(course) }
  }

  evidence
}

// It says that the evidence, chances included, depends on nothing but these deals.
pub spec fn Evidence.with_all(self, deals: [Deal]) -> Evidence {
  last = deals.last() else return self
  @with_all(deals[..deals.size - 1]).with_deal(last)
}
