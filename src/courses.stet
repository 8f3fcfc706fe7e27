// Finds what we did in a precedent, when our turn came with the clause standing as it does today.
import ./deals { Deal }
import ./drafts { Draft, Side, Standing, rounds }
import ./moves { stood_after }
import ./precedents { arrival_in, case_since, precedent_in }
import ./totals { Case, rounds_from }

// Where a turn of ours left us, and the rounds from that turn's to the clause's last move.
pub data Choice { position: Text, rounds_to_settle: Int }

// A precedent, with our choice in the first turn that began as the clause stands today, if any did.
pub data Course { case: Case, choice: Choice? }

// Whether the draft at this index begins a turn of ours, with the clause standing as it does today.
spec fn is_turn_from(drafts: [Draft], at: Int, clause_id: Str, today: Standing) -> Bool {
  drafts.get(at)?.side == Side.ours
    and drafts.get(at - 1)?.side != Side.ours
    and stood_after(drafts, at, clause_id) == today
}

spec fn first_start(drafts: [Draft], clause_id: Str, today: Standing) -> Int? {
  range_list(0, drafts.size).first_where(at => is_turn_from(drafts, at, clause_id, today))
}

// How many drafts had been sent by the end of our turn that has the draft at this index.
spec fn sent_by_end(drafts: [Draft], at: Int) -> Int {
  decreases drafts.size - at

  if drafts.get(at)?.side == Side.ours { sent_by_end(drafts, at + 1) } else { at }
}

pub spec fn choice_for(deal: Deal, clause_id: Str, today: Standing) -> Choice? {
  start = try first_start(deal.drafts, clause_id, today)
  position = try stood_after(deal.drafts, sent_by_end(deal.drafts, start), clause_id).ours
  Choice { position, rounds_to_settle: rounds_from(start + 1, deal, clause_id) }
}

pub spec fn course_for(deal: Deal, clause_id: Str, today: Standing) -> Course {
  Course { case: case_since(deal, clause_id, today), choice: choice_for(deal, clause_id, today) }
}

// Returns none if the deal isn't a precedent.
pub fn course_in(deal: Deal, clause_id: Str, today: Standing) -> Course? {
  claim (result is not none) == (arrival_in(deal, clause_id, today) is not none)
  claim if result is some(course) { course == course_for(deal, clause_id, today) }

  found = try precedent_in(deal, clause_id, today)
  start = first_turn_from(deal.drafts, clause_id, today)
    else return Course { case: found.case, choice: none }

  position = deal.drafts[end_of_turn(deal.drafts, start)].position_on(clause_id)
  rounds_to_settle = if found.later_moves.last() is some(last) and last.draft > start {
    last.round - rounds(deal.drafts)[start] + 1
  } else {
    0
  }

  Course { case: found.case, choice: Choice { position, rounds_to_settle } }
}

// The index of the draft that begins our first turn from that standing.
fn first_turn_from(drafts: [Draft], clause_id: Str, today: Standing) -> Size? {
  claim result == first_start(drafts, clause_id, today)

  var before = Standing {}
  for at, draft in drafts {
    invariant before == stood_after(drafts, at, clause_id)
    invariant every earlier in 0..at { not is_turn_from(drafts, earlier, clause_id, today) }

    begins_our_turn = draft.side is :ours and drafts.get(at - 1)?.side != draft.side
    if begins_our_turn and before == today { return at }
    if draft.positions.get(clause_id) is some(position) {
      before = before.after(draft.side, position)
    }
  }

  none
}

// The index of the last draft in our turn.
fn end_of_turn(drafts: [Draft], start: Size) -> Size {
  claim if drafts.get(start)?.side == Side.ours {
    result + 1 == sent_by_end(drafts, start) and drafts.get(result)?.side == Side.ours
  }

  var end = start
  while drafts.get(end + 1)?.side == Side.ours { end += 1 }

  end
}
