// The drafts of one deal, and where they leave each clause.
import ./playbook { ClauseId, PositionId }

pub type Side = ours | theirs

pub type Positions = Map<ClauseId, PositionId>
  where 1 <= it.size <= 200, "must give the positions of 1 to 200 clauses"

pub data Draft { side: Side, positions: Positions, posted_by: Text, posted_at: Moment }

// The clause has to have been raised by then, in this draft or an earlier one of its deal. The id
// is a Text, since a Str would be copied for every lookup.
pub fn Draft.position_on(self, clause_id: Text) -> Str {
  @positions.get(clause_id) else panic("a draft states every clause that's been raised")
}

// Each side's latest position on one clause. It's none for a side that hasn't stated one.
pub data Standing { ours: Text? = none, theirs: Text? = none }

pub fn Standing.of_side(self, side: Side) -> Text? {
  match side {
    :ours => @ours
    :theirs => @theirs
  }
}

pub fn Standing.after(self, side: Side, position: Str) -> Standing {
  match side {
    :ours => Standing { ours: position, theirs: @theirs }
    :theirs => Standing { ours: @ours, theirs: position }
  }
}

pub fn Standing.is_settled(self) -> Bool { @ours is not none and @ours == @theirs }

pub fn Standing.is_in_dispute(self) -> Bool {
  @ours is not none and @theirs is not none and @ours != @theirs
}

// The position in the last of a side's drafts that mentions the clause.
pub spec fn latest(drafts: [Draft], side: Side, clause_id: Str) -> Text? {
  claim if result is some(position) {
    any draft in drafts { draft.positions.get(clause_id) == position }
  }

  last = drafts.last() else return none
  if last.side == side and last.positions.get(clause_id) is some(position) { return position }
  latest(drafts[..drafts.size - 1], side, clause_id)
}

pub spec fn latest_match(drafts: [Draft], clause_id: Str) -> Bool {
  latest(drafts, :ours, clause_id) is some(position)
    and latest(drafts, :theirs, clause_id) == position
}

pub fn standing(drafts: [Draft], clause_id: Str) -> Standing {
  claim result.ours == latest(drafts, :ours, clause_id)
  claim result.theirs == latest(drafts, :theirs, clause_id)
  claim result.is_settled() == latest_match(drafts, clause_id)

  // A side can't settle a clause by itself.
  claim if result.is_settled() { drafts.any(draft => draft.side == :ours) }
  claim if result.is_settled() { drafts.any(draft => draft.side == :theirs) }

  var current = Standing {}
  for done, draft in drafts {
    invariant current.ours == latest(drafts[..done], :ours, clause_id)
    invariant current.theirs == latest(drafts[..done], :theirs, clause_id)

    if draft.positions.get(clause_id) is some(position) {
      current = current.after(draft.side, position)
    }
  }

  current
}

// The position in the first of a side's drafts that mentions the clause.
pub spec fn earliest(drafts: [Draft], side: Side, clause_id: Str) -> Text? {
  last = drafts.last() else return none
  if earliest(drafts[..drafts.size - 1], side, clause_id) is some(position) { return position }
  if last.side == side { last.positions.get(clause_id) } else { none }
}

// How many turns there have been. Drafts that one side sends in a row are one turn.
spec fn turns_in(drafts: [Draft]) -> Int {
  claim min(drafts.size, 1) <= result <= drafts.size
  claim if drafts.size > 0 {
    (result % 2 == 1) == (drafts[drafts.size - 1].side == drafts[0].side)
  }

  last = drafts.last() else return 0
  earlier = drafts[..drafts.size - 1]
  turns_in(earlier) + if earlier.last()?.side == last.side { 0 } else { 1 }
}

// The round of the draft that has this number. Drafts are numbered from 1.
pub spec fn round_of(drafts: [Draft], number: Int) -> Int {
  claim 0 <= result <= drafts.size

  if 1 <= number <= drafts.size { (turns_in(drafts[..number]) + 1) / 2 } else { 0 }
}

// The round that each draft belongs to, from 1. A round is one side's turn and the other's answer,
// so a new one begins when the side that sent the first draft comes back.
pub fn rounds(drafts: [Draft]) -> List<Int> {
  claim result.size == drafts.size
  claim every at, round in result { round == round_of(drafts, at + 1) }

  var numbers = List<Int>(), round = 1
  for at, draft in drafts {
    invariant round == max(round_of(drafts, at), 1)

    if at > 0 and draft.side == drafts[0].side and drafts[at - 1].side != draft.side { round += 1 }
    numbers.push(round)
  }

  numbers
}
