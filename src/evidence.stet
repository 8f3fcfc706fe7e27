// What other deals show about the clauses that one deal hasn't settled.
import ./chances { Dispute }
import ./courses { Courses }
import ./deals { Deal }
import ./drafts { Standing, latest_match }
import ./offers { Chances }
import ./options { Course, choice_for, chose, course_for, course_in }
import ./playbook { Playbook, ranks_of }
import ./precedents { arrival_in }

// A clause that's been raised and isn't settled, with its precedents.
pub data Point { clause: Text, today: Standing, courses: Courses }

pub data Evidence { points: List<Point>, chances: Chances }

// It's given only where the clauses stand, so the deal that's being briefed can't be evidence.
pub fn Evidence.new(unsettled: [(Text, Standing)], playbook: Playbook) -> Evidence {
  claim result.points.size == unsettled.size and every at, point in result.points {
    (point.clause, point.today) == unsettled[at]
      and playbook.get(point.clause) == point.courses.ranks
      and point.courses.items().size == 0
  }

  points = unsettled.map(((clause, today)) => {
    Point { clause, today, courses: Courses(ranks_of(playbook, clause)) }
  })

  disputes = points
    .filter(point => point.today.is_in_dispute())
    .map(point => Dispute { clause: point.clause, ranks: point.courses.ranks })
  Evidence { points, chances: Chances(disputes) }
}

// One course for each deal in which the clause once stood as it does today.
pub spec fn courses_in(deals: [Deal], clause: Str, today: Standing) -> [Course] {
  deals
    .filter(deal => arrival_in(deal, clause, today) is not none)
    .map(deal => course_for(deal, clause, today))
}

// How many precedents in which we chose this position were signed, with the clause settled.
pub spec fn signed_after(deals: [Deal], clause: Str, today: Standing, position: Str) -> Int {
  claim result
    == chose(courses_in(deals, clause, today), position).count(one => one.outcome is :agreed(_))

  last = deals.last() else return 0
  is_counted = last.status is :signed
    and latest_match(last.drafts, clause)
    and arrival_in(last, clause, today) is not none
    and choice_for(last, clause, today) is some(choice)
    and choice.position == position
  signed_after(deals[..deals.size - 1], clause, today, position) + Int(is_counted)
}

spec fn Point.adds_to(self, earlier: Point, deals: [Deal]) -> Bool {
  @clause == earlier.clause
    and @today == earlier.today
    and @courses.ranks == earlier.courses.ranks
    and @courses.items() == earlier.courses.items() + courses_in(deals, @clause, @today)
}

// Whether it has the same points as `earlier`, with these deals' courses added.
pub spec fn Evidence.adds_to(self, earlier: Evidence, deals: [Deal]) -> Bool {
  @points.size == earlier.points.size
    and every at, point in @points { point.adds_to(earlier.points[at], deals) }
}

// This returns the evidence instead of editing it, so that `with_all` can call it.
pub fn Evidence.with_deal(take self, deal: Deal) -> Evidence {
  claim result.adds_to(old self, [deal])

  var evidence = self
  evidence.chances.add(deal.drafts)
  for edit point in evidence.points {
    if course_in(deal, point.clause, point.today) is some(course) { point.courses.push(course) }
  }

  evidence
}

// It says that the evidence, chances included, depends on nothing but these deals.
pub spec fn Evidence.with_all(self, deals: [Deal]) -> Evidence {
  last = deals.last() else return self
  @with_all(deals[..deals.size - 1]).with_deal(last)
}
