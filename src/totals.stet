// Totals over many deals' outcomes on one clause.
import json { Json }
import ./deals { Deal, Outcome }
import ./drafts { Side, rounds }
import ./moves { Move, moves_on }
import ./playbook { Clause, Grade }

// What one deal contributes to a clause's totals.
pub data Case {
  outcome: Outcome,
  our_opening: Text?,
  their_opening: Text?,
  rounds_to_settle: Int,  // up to the clause's last move, which in an agreed case settled it
  rounds_in_deal: Int,
}

// Returns none if the deal never raised the clause.
pub fn case_of(deal: Deal, clause: Str) -> Case? {
  claim (result is not none) == deal.has_raised(clause)
  claim if result is some(found) { found.outcome == deal.outcome(clause) }

  if not deal.has_raised(clause) { return none }
  moves = moves_on(deal.drafts, clause)
  Case {
    outcome: deal.outcome(clause),
    our_opening: opening(moves, :ours),
    their_opening: opening(moves, :theirs),
    rounds_to_settle: moves[moves.size - 1].round - moves[0].round + 1,
    rounds_in_deal: rounds(deal.drafts)[deal.drafts.size - 1],
  }
}

fn opening(moves: [Move], side: Side) -> Text? {
  moves.first_where(move => move.side == side)?.position
}

pub data Spread { fewest: Int, median: F64, most: Int }

// The spread of some count over the cases that were agreed, or none if none was.
pub fn spread_if_agreed(cases: [Case], count: fn(Case) -> Int) -> Spread? {
  counts = cases.filter(one => one.outcome is :agreed(_)).map(count).sorted()
  if counts.is_empty() { return none }
  middle_two = counts[(counts.size - 1) / 2] + counts[counts.size / 2]
  Spread { fewest: counts[0], median: F64(middle_two) / 2.0, most: counts[counts.size - 1] }
}

pub data Agreements { position: Text, grade: Grade, deals: Int }

pub data Tally {
  deals: Int,
  agreed: Int,
  unfinished: Int,
  abandoned: Int,
  agreed_at: List<Agreements>,  // in the playbook's order, for the positions that were agreed
  typical: List<Text>,          // the position that was agreed most often, or several if they tie
  rounds_to_settle: Spread?,
}

pub Tally is Json { writes_null = true }

pub fn tally(cases: [Case], clause: Clause) -> Tally {
  claim result.deals == cases.size
  claim result.agreed + result.unfinished + result.abandoned == result.deals
  claim result.agreed == cases.count(one => one.outcome is :agreed(_))
  claim result.abandoned == cases.count(one => one.outcome is :abandoned)

  agreed_at = clause.positions
    .map(position => Agreements {
      position: position.id,
      grade: position.grade,
      deals: count_agreed_at(cases, position.id),
    })
    .filter(row => row.deals > 0)
  most = agreed_at.map(row => row.deals).max()
  Tally {
    deals: cases.size,
    agreed: cases.count(one => one.outcome is :agreed(_)),
    unfinished: cases.count(one => one.outcome is :unfinished),
    abandoned: cases.count(one => one.outcome is :abandoned),
    typical: agreed_at.filter(row => row.deals == most).map(row => row.position),
    agreed_at,
    rounds_to_settle: spread_if_agreed(cases, one => one.rounds_to_settle),
  }
}

fn count_agreed_at(cases: [Case], position: Str) -> Int {
  cases.count(one => one.outcome is :agreed(agreed) and agreed == position)
}

// How the deals ended in which a side opened with `position`. It `held` if it's what was agreed.
pub data Opening { position: Text, held: Int, totals: Tally }

// In the playbook's order, for the positions that the side has opened with.
pub fn openings(cases: [Case], clause: Clause, side: Side) -> List<Opening> {
  clause.positions.filter_map(position => {
    opened = cases.filter(one => {
      (if side is :ours { one.our_opening } else { one.their_opening }) == position.id
    })

    if opened.is_empty() { return none }
    Opening {
      position: position.id,
      held: count_agreed_at(opened, position.id),
      totals: tally(opened, clause),
    }
  })
}
