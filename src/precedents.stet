// How a deal went on from a point at which another one stands today.
import ./deals { Deal }
import ./drafts { Standing, rounds }
import ./moves { Move, moves_on }
import ./totals { Case, case_of }

// The case's `rounds_to_settle` counts only the rounds from the next draft on.
pub data Precedent { case: Case, later_moves: List<Move> }

// Returns none if the clause never stood there. If it did more than once, this starts from the
// first time, so that the deal still counts once.
pub fn precedent_in(deal: Deal, clause: Str, today: Standing) -> Precedent? {
  claim if result is some(found) { found.case.outcome == deal.outcome(clause) }

  moves = moves_on(deal.drafts, clause)
  arrival = try moves.find_where(move => move.after() == today)
  whole = case_of(deal, clause) else panic("a clause that has a move has been raised")
  later_moves = copy moves[arrival + 1..]

  // Drafts are numbered from 1, so a draft's number is the index of the one after it.
  rounds_to_settle = if later_moves.last() is some(last) {
    last.round - rounds(deal.drafts)[moves[arrival].draft] + 1
  } else {
    0
  }

  Precedent { case: Case { ..whole, rounds_to_settle }, later_moves }
}
