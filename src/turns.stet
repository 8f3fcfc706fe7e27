// What a side did in one of its turns. Swaps and a briefing's chances both go by this.
import ./drafts { Draft, Side }
import ./moves { gives_ground }
import ./playbook { Playbook, Ranks, ranks_of }

// A turn counts as its last draft, so what a side takes back before it's answered isn't conceded.
pub type Turn {
  pub readonly round: Int,
  pub readonly draft_number: Int,
  draft: read Draft,
  own_last: read Draft,  // This and the next are the last drafts of each side's turn before.
  other_last: read Draft,
}

// The turns from the second round on, since in the first neither side has a position to concede
// from. Every draft has to state each clause of the one before it, as a Deal's do.
pub fn later_turns(drafts: [Draft]) -> List<Turn> {
  ends = turn_ends(drafts)
  var turns = List<Turn>()
  for at in 2..ends.size {
    turns.push(Turn {
      round: at / 2 + 1,
      draft_number: ends[at] + 1,
      draft: drafts[ends[at]],
      own_last: drafts[ends[at - 2]],
      other_last: drafts[ends[at - 1]],
    })
  }

  turns
}

// The index of each turn's last draft.
fn turn_ends(drafts: [Draft]) -> List<Size> {
  var ends = List<Size>()
  for at, draft in drafts {
    if drafts.get(at + 1)?.side != draft.side { ends.push(at) }
  }

  ends
}

pub fn Turn.side(self) -> Side { @draft.side }

// What a turn did with a clause, if that was in dispute as the turn began.
pub type Stance = undisputed | held | conceded

pub fn Turn.stance(self, clause_id: Text, ranks: Ranks) -> Stance {
  earlier = @own_last.positions.get(clause_id) else return :undisputed
  if @other_last.position_on(clause_id) == earlier { return :undisputed }

  position = @draft.position_on(clause_id)
  if position != earlier and gives_ground(ranks, @side(), earlier, position) {
    :conceded
  } else {
    :held
  }
}

// The ids of the clauses that the turn conceded, in order.
pub fn Turn.conceded(self, playbook: Playbook) -> List<Text> {
  var clause_ids = List<Text>()
  for id, earlier in @own_last.positions {
    // Most clauses don't move in a turn, and this saves looking up their ranks.
    if @draft.position_on(id) == earlier { continue }
    if @stance(id, ranks_of(playbook, id)) is :conceded { clause_ids.push(id) }
  }

  clause_ids.sorted()
}
