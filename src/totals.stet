// Totals over many deals' outcomes on one clause.
part totals_proofs

import json { Json }
import ./deals { Deal, Outcome }
import ./drafts { Side, earliest, round_of, rounds }
import ./moves { Move, changes, moves_on }
import ./playbook { Clause, Grade, Position }

// What one deal contributes to a clause's totals.
pub data Case {
  outcome: Outcome,
  our_opening: Text?,
  their_opening: Text?,
  rounds_to_settle: Int,  // up to the clause's last move, which in an agreed case settled it
  rounds_in_deal: Int,
}

// The rounds from the draft that has this number to the clause's last move, or 0 if that was
// earlier.
pub spec fn rounds_from(number: Int, deal: Deal, clause_id: Str) -> Int {
  last = changes(deal.drafts, deal.drafts.size, clause_id).last() else return 0
  if last < number {
    0
  } else {
    round_of(deal.drafts, last) - round_of(deal.drafts, number) + 1
  }
}

pub spec fn case_for(deal: Deal, clause_id: Str) -> Case {
  raised_in = changes(deal.drafts, deal.drafts.size, clause_id).first() else 0
  Case {
    outcome: deal.ending(clause_id),
    our_opening: earliest(deal.drafts, :ours, clause_id),
    their_opening: earliest(deal.drafts, :theirs, clause_id),
    rounds_to_settle: rounds_from(raised_in, deal, clause_id),
    rounds_in_deal: round_of(deal.drafts, deal.drafts.size),
  }
}

// Returns none if the deal never raised the clause.
pub fn case_of(deal: Deal, clause_id: Str) -> Case? {
  claim (result is not none) == deal.has_raised(clause_id)
  claim if result is some(found) { found == case_for(deal, clause_id) }

  if not deal.has_raised(clause_id) { return none }
  moves = moves_on(deal.drafts, clause_id)
  spec numbers = changes(deal.drafts, deal.drafts.size, clause_id)

  prove numbers.size == moves.size

  // The first and last moves are those of the first and last drafts that changed the clause.
  prove if moves.size > 0 {
    numbers[0] == moves[0].draft and numbers[moves.size - 1] == moves[moves.size - 1].draft
  }

  prove if moves.size > 0 { numbers[0] <= numbers[moves.size - 1] }
  prove moves.first_where(move => move.side == Side.ours)?.position
    == earliest(deal.drafts, :ours, clause_id)
  prove moves.first_where(move => move.side == Side.theirs)?.position
    == earliest(deal.drafts, :theirs, clause_id)
  Case {
    outcome: deal.outcome(clause_id),
    our_opening: opening(moves, :ours),
    their_opening: opening(moves, :theirs),
    rounds_to_settle: moves[moves.size - 1].round - moves[0].round + 1,
    rounds_in_deal: rounds(deal.drafts)[deal.drafts.size - 1],
  }
}

fn opening(moves: [Move], side: Side) -> Text? {
  moves.first_where(move => move.side == side)?.position
}

pub data Spread { fewest: Int, median: F64, most: Int }

// The median is the middle count, or halfway between the middle two.
pub spec fn is_spread_of(spread: Spread?, counts: [Int]) -> Bool {
  found = spread else return counts.size == 0
  order = counts.sorted()
  counts.has(found.fewest)
    and counts.has(found.most)
    and (every count in counts { found.fewest <= count <= found.most })
    and identical(found.median, F64(order[(order.size - 1) / 2] + order[order.size / 2]) / 2.0)
}

pub spec fn agreed_ones(cases: [Case]) -> [Case] { cases.filter(one => one.outcome is :agreed(_)) }

pub spec fn times_agreed(cases: [Case], position: Str) -> Int {
  cases.count(one => one.outcome is :agreed(agreed) and agreed == position)
}

// The spread of some count over the cases that were agreed, or none if none was.
pub fn spread_if_agreed(cases: [Case], count: fn(Case) -> Int) -> Spread? {
  claim is_spread_of(result, agreed_ones(cases).map(count))

  counts = cases.filter(one => one.outcome is :agreed(_)).map(count).sorted()
  if counts.is_empty() { return none }
  middle_two = counts[(counts.size - 1) / 2] + counts[counts.size / 2]
  Spread { fewest: counts[0], median: F64(middle_two) / 2.0, most: counts[counts.size - 1] }
}

pub data Agreements { position: Text, grade: Grade, deals: Int }

pub data Tally {
  deals: Int,
  agreed: Int,
  unfinished: Int,
  abandoned: Int,
  agreed_at: List<Agreements>,  // in the playbook's order, for the positions that were agreed
  typical: List<Text>,          // the position that was agreed most often, or several if they tie
  rounds_to_settle: Spread?,
}

pub Tally is Json { writes_null = true }

// Whether these are the totals of just those cases.
pub spec fn Tally.is_of(self, cases: [Case], clause: Clause) -> Bool {
  @deals == cases.size
    and @agreed == cases.count(one => one.outcome is :agreed(_))
    and @abandoned == cases.count(one => one.outcome is :abandoned)
    and @agreed + @unfinished + @abandoned == @deals
    and are_agreements_of(@agreed_at, cases, clause.positions)
    and (not are_listed(cases, clause) or @agreed_at.sum(row => row.deals) == @agreed)
    and (every position: Text { @typical.has(position) == is_typical(position, @agreed_at) })
    and is_spread_of(@rounds_to_settle, agreed_ones(cases).map(one => one.rounds_to_settle))
}

spec fn are_agreements_of(rows: [Agreements], cases: [Case], positions: [Position]) -> Bool {
  agreed = positions.filter(position => times_agreed(cases, position.id) > 0)
  rows.size == agreed.size and every at, row in rows {
    row.position == agreed[at].id
      and row.grade == agreed[at].grade
      and row.deals == times_agreed(cases, row.position)
  }
}

pub spec fn are_listed(cases: [Case], clause: Clause) -> Bool {
  every one in cases {
    one.outcome is not :agreed(position) or clause.lists(position)
  }
}

spec fn is_typical(position: Str, rows: [Agreements]) -> Bool {
  any row in rows {
    row.position == position and every other in rows { other.deals <= row.deals }
  }
}

pub fn tally(cases: [Case], clause: Clause) -> Tally {
  claim result.is_of(cases, clause)

  agreed_at = agreements(cases, clause)
  Tally {
    deals: cases.size,
    agreed: cases.count(one => one.outcome is :agreed(_)),
    unfinished: cases.count(one => one.outcome is :unfinished),
    abandoned: cases.count(one => one.outcome is :abandoned),
    typical: commonest(agreed_at),
    agreed_at,
    rounds_to_settle: spread_if_agreed(cases, one => one.rounds_to_settle),
  }
}

fn agreements(cases: [Case], clause: Clause) -> List<Agreements> {
  claim are_agreements_of(result, cases, clause.positions)
  claim if are_listed(cases, clause) {
    result.sum(row => row.deals) == cases.count(one => one.outcome is :agreed(_))
  }

  var rows = List<Agreements>()
  for done, position in clause.positions {
    invariant are_agreements_of(rows, cases, clause.positions[..done])
    invariant rows.sum(row => row.deals)
      == clause.positions[..done].sum(one => times_agreed(cases, one.id))

    deals = count_agreed_at(cases, position.id)
    if deals > 0 {
      rows.push(Agreements { position: position.id, grade: position.grade, deals })
    }
  }

  proof agreements_add_up(cases, clause.positions)
  rows
}

fn commonest(rows: [Agreements]) -> List<Text> {
  claim every position: Text { result.has(position) == is_typical(position, rows) }

  most = rows.map(row => row.deals).max()
  rows.filter(row => row.deals == most).map(row => row.position)
}

fn count_agreed_at(cases: [Case], position: Str) -> Int {
  claim result == times_agreed(cases, position)

  cases.count(one => one.outcome is :agreed(agreed) and agreed == position)
}

// How the deals ended in which a side opened with `position`. It `held` if it's what was agreed.
pub data Opening { position: Text, held: Int, totals: Tally }

spec fn opened_with(cases: [Case], side: Side, position: Str) -> [Case] {
  cases.filter(one => match side {
    :ours => one.our_opening == position
    :theirs => one.their_opening == position
  })
}

pub spec fn are_openings_of(rows: [Opening], cases: [Case], clause: Clause, side: Side) -> Bool {
  rows.map(row => row.position)
      == clause.positions
        .filter(position => opened_with(cases, side, position.id).size > 0)
        .map(position => position.id)
    and every row in rows {
      opened = opened_with(cases, side, row.position)
      row.held == times_agreed(opened, row.position) and row.totals.is_of(opened, clause)
    }
}

// In the playbook's order, for the positions that the side has opened with.
pub fn openings(cases: [Case], clause: Clause, side: Side) -> List<Opening> {
  claim are_openings_of(result, cases, clause, side)

  var rows = List<Opening>()
  for done, position in clause.positions {
    invariant rows.map(row => row.position)
      == clause.positions[..done]
        .filter(one => opened_with(cases, side, one.id).size > 0)
        .map(one => one.id)
    invariant every row in rows {
      opened = opened_with(cases, side, row.position)
      row.held == times_agreed(opened, row.position) and row.totals.is_of(opened, clause)
    }

    opened = cases.filter(one => {
      (if side is :ours { one.our_opening } else { one.their_opening }) == position.id
    })

    prove identical(opened, opened_with(cases, side, position.id))
    if opened.is_empty() { continue }
    rows.push(Opening {
      position: position.id,
      held: count_agreed_at(opened, position.id),
      totals: tally(opened, clause),
    })
  }

  rows
}
