// How a deal went on from a point at which another one stands today.
import ./deals { Deal }
import ./drafts { Draft, Standing, round_of, rounds }
import ./moves { Move, changes, moves_on, stood_after }
import ./totals { Case, case_for, case_of, rounds_from }

// The case's `rounds_to_settle` counts only the rounds from the next draft on.
pub data Precedent { case: Case, later_moves: List<Move> }

// The number of the draft that first brought the clause to where it stands today.
pub spec fn arrival_in(deal: Deal, clause_id: Str, today: Standing) -> Int? {
  changes(deal.drafts, deal.drafts.size, clause_id)
    .first_where(number => stood_after(deal.drafts, number, clause_id) == today)
}

pub spec fn case_since(deal: Deal, clause_id: Str, today: Standing) -> Case {
  next = (arrival_in(deal, clause_id, today) else 0) + 1
  Case { ..case_for(deal, clause_id), rounds_to_settle: rounds_from(next, deal, clause_id) }
}

// Returns none if the clause never stood there. If it did more than once, this starts from the
// first time, so that the deal still counts once.
pub fn precedent_in(deal: Deal, clause_id: Str, today: Standing) -> Precedent? {
  claim (result is not none) == (arrival_in(deal, clause_id, today) is not none)
  claim if result is some(found) { found.case == case_since(deal, clause_id, today) }

  // The clause never stood there before its arrival.
  claim if arrival_in(deal, clause_id, today) is some(first) {
    every sent in 0..first { stood_after(deal.drafts, sent, clause_id) != today }
  }

  // The last of the later moves is the clause's last, unless that was the arrival.
  claim if result is some(found) {
    final = changes(deal.drafts, deal.drafts.size, clause_id).last()
    match found.later_moves.last() {
      some(last) => final == last.draft and last.round == round_of(deal.drafts, last.draft)
      none => final == arrival_in(deal, clause_id, today)
    }
  }

  // No deal is passed over in which both sides stood there at the same time, and no other is taken.
  claim if today != Standing {} {
    (result is not none)
      == any sent in 1..=deal.drafts.size { stood_after(deal.drafts, sent, clause_id) == today }
  }

  moves = moves_on(deal.drafts, clause_id)
  spec numbers = changes(deal.drafts, deal.drafts.size, clause_id)
  prove numbers.size == moves.size
  prove every at, move in moves {
    numbers[at] == move.draft and move.after() == stood_after(deal.drafts, numbers[at], clause_id)
  }

  proof every_standing_follows_a_change(deal.drafts, deal.drafts.size, clause_id)
  arrival = try moves.find_where(move => move.after() == today)
  prove arrival_in(deal, clause_id, today) == moves[arrival].draft
  whole = case_of(deal, clause_id) else panic("a clause that has a move has been raised")
  later_moves = copy moves[arrival + 1..]

  // Drafts are numbered from 1, so a draft's number is the index of the one after it.
  rounds_to_settle = if later_moves.last() is some(last) {
    last.round - rounds(deal.drafts)[moves[arrival].draft] + 1
  } else {
    0
  }

  Precedent { case: Case { ..whole, rounds_to_settle }, later_moves }
}

proof fn every_standing_follows_a_change(drafts: [Draft], sent: Int, clause_id: Str) {
  require 0 <= sent <= drafts.size
  claim every earlier in 0..=sent {
    stood = stood_after(drafts, earlier, clause_id)
    stood == Standing {} or any number in changes(drafts, sent, clause_id) {
      number <= earlier and stood_after(drafts, number, clause_id) == stood
    }
  }

  if sent > 0 { every_standing_follows_a_change(drafts, sent - 1, clause_id) }
}
