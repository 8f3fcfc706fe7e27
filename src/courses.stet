// Finds what we did in a precedent, when our turn came with the clause standing as it does today.
import ./deals { Deal }
import ./drafts { Draft, Side, Standing, rounds }
import ./moves { stood_after }
import ./precedents { arrival_in, case_since, precedent_in }
import ./totals { Case, rounds_from }

// Where a turn of ours left us, and the rounds from that turn's to the clause's last move.
pub data Choice { position: Text, rounds_to_settle: Int }

// A precedent, with our choice in the first turn that began as the clause stands today, if any did.
pub data Course { case: Case, choice: Choice? }

// Whether the draft at this index begins a turn of ours, with the clause standing as it does today.
spec fn is_turn_from(drafts: [Draft], at: Int, clause: Str, today: Standing) -> Bool {
  drafts.get(at)?.side == Side.ours
    and drafts.get(at - 1)?.side != Side.ours
    and stood_after(drafts, at, clause) == today
}

spec fn first_start(drafts: [Draft], clause: Str, today: Standing) -> Int? {
  range_list(0, drafts.size).first_where(at => is_turn_from(drafts, at, clause, today))
}

// How many drafts had been sent by the end of our turn that has the draft at this index.
spec fn sent_by_end(drafts: [Draft], at: Int) -> Int {
  decreases drafts.size - at

  if drafts.get(at)?.side == Side.ours { sent_by_end(drafts, at + 1) } else { at }
}

pub spec fn choice_for(deal: Deal, clause: Str, today: Standing) -> Choice? {
  start = try first_start(deal.drafts, clause, today)
  position = try stood_after(deal.drafts, sent_by_end(deal.drafts, start), clause).ours
  Choice { position, rounds_to_settle: rounds_from(start + 1, deal, clause) }
}

pub spec fn course_for(deal: Deal, clause: Str, today: Standing) -> Course {
  Course { case: case_since(deal, clause, today), choice: choice_for(deal, clause, today) }
}

// Returns none if the deal isn't a precedent.
pub fn course_in(deal: Deal, clause: Str, today: Standing) -> Course? {
  claim (result is not none) == (arrival_in(deal, clause, today) is not none)
  claim if result is some(course) { course == course_for(deal, clause, today) }

  found = try precedent_in(deal, clause, today)
  start = first_turn_from(deal.drafts, clause, today)
    else return Course { case: found.case, choice: none }

  position = deal.drafts[end_of_turn(deal.drafts, start)].position_on(clause)
  rounds_to_settle = if found.later_moves.last() is some(last) and last.draft > start {
    last.round - rounds(deal.drafts)[start] + 1
  } else {
    0
  }

  Course { case: found.case, choice: Choice { position, rounds_to_settle } }
}

// The index of the draft that begins our first turn from that standing.
fn first_turn_from(drafts: [Draft], clause: Str, today: Standing) -> Size? {
  claim result == first_start(drafts, clause, today)

  var before = Standing {}
  for at, draft in drafts {
    invariant before == stood_after(drafts, at, clause)
    invariant every earlier in 0..at { not is_turn_from(drafts, earlier, clause, today) }

    begins_our_turn = draft.side is :ours and drafts.get(at - 1)?.side != draft.side
    if begins_our_turn and before == today { return at }
    if draft.positions.get(clause) is some(position) { before = before.after(draft.side, position) }
  }

  none
}

// The index of the last draft in our turn.
fn end_of_turn(drafts: [Draft], start: Size) -> Size {
  claim if drafts.get(start)?.side == Side.ours {
    result + 1 == sent_by_end(drafts, start) and drafts.get(result)?.side == Side.ours
  }

  var end = start
  while drafts.get(end + 1)?.side == Side.ours { end += 1 }

  end
}
