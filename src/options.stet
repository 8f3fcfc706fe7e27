// Splits a clause's precedents by what we did in them: hold, or move to another position.
import json { Json }
import ./deals { Deal }
import ./drafts { Draft, Standing, rounds }
import ./moves { kind_of }
import ./playbook { Clause, Ranks }
import ./precedents { precedent_in }
import ./totals { Case, Tally, tally }

// Where a turn of ours left us, and the rounds from that turn's to the clause's last move.
pub data Choice { position: Text, rounds_to_settle: Int }

// A precedent, with our choice in the first turn that began as the clause stands today, if any did.
pub data Course { case: Case, choice: Choice? }

// Returns none if the deal isn't a precedent.
pub fn course_in(deal: Deal, clause: Str, today: Standing) -> Course? {
  found = try precedent_in(deal, clause, today)
  start = first_turn_from(deal.drafts, clause, today)
    else return Course { case: found.case, choice: none }

  position = deal.drafts[end_of_turn(deal.drafts, start)].positions.get(clause)
    else panic("a draft states every clause that's been raised")
  rounds_to_settle = if found.later_moves.last() is some(last) and last.draft > start {
    last.round - rounds(deal.drafts)[start] + 1
  } else {
    0
  }

  Course { case: found.case, choice: Choice { position, rounds_to_settle } }
}

// The index of the draft that begins our first turn from that standing.
fn first_turn_from(drafts: [Draft], clause: Str, today: Standing) -> Size? {
  var before = Standing {}
  for at, draft in drafts {
    begins_our_turn = draft.side is :ours and drafts.get(at - 1)?.side != draft.side
    if begins_our_turn and before == today { return at }
    if draft.positions.get(clause) is some(position) { before = before.after(draft.side, position) }
  }

  none
}

// The index of the turn's last draft.
fn end_of_turn(drafts: [Draft], start: Size) -> Size {
  var end = start
  while drafts.get(end + 1)?.side == drafts[start].side { end += 1 }
  end
}

// `move` is "hold", or the kind of move that going to the position would be today.
pub data Option is Json { position: Text, move: Text, totals: Tally }

// In the playbook's order, for the positions that we've chosen.
pub fn options_among(courses: [Course], clause: Clause, today: Standing) -> List<Option> {
  ranks = clause.ranks()
  var options = List<Option>()
  for position in ranks {
    cases = cases_choosing(courses, position)
    if cases.is_empty() { continue }
    move = move_name(ranks, today, position)
    options.push(Option { position, move, totals: tally(cases, clause) })
  }

  options
}

fn cases_choosing(courses: [Course], position: Str) -> List<Case> {
  courses.filter_map(course => {
    choice = try course.choice
    if choice.position != position { return none }
    Case { ..course.case, rounds_to_settle: choice.rounds_to_settle }
  })
}

fn move_name(ranks: Ranks, today: Standing, position: Str) -> Str {
  if today.ours == position { "hold" } else { kind_of(ranks, today, :ours, position).name }
}
