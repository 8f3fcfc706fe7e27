// Finds the turns in which we had a chance to give way on one clause, and win another.
import ./drafts { Draft, Standing, turn_ends }
import ./moves { kind_of }
import ./playbook { Ranks }

// A clause that's in dispute in the deal that's being briefed.
pub data Dispute { clause: Text, ranks: Ranks }

// What a turn did with a clause, if that was in dispute as the turn began.
pub type Stance = undisputed | held | conceded

// A turn of ours and their answer, each with its stance on every dispute, in the same order. It's a
// chance for each pair in which neither stance is `undisputed`.
pub data Exchange { ours: List<Stance>, theirs: List<Stance> }

// Every draft has to state each clause of the one before it, as a Deal's do.
pub fn exchanges_in(drafts: [Draft], disputes: [Dispute]) -> List<Exchange> {
  // As in a swap, a turn counts as its last draft.
  turns = turn_ends(drafts)

  // Nothing is in dispute until each side has had a turn.
  var exchanges = List<Exchange>()
  for turn in 2..turns.size - 1 {
    (our_last, their_last) = (turns[turn - 2], turns[turn - 1])
    (ours, answer) = (turns[turn], turns[turn + 1])
    if drafts[ours].side is not :ours { continue }
    exchanges.push(Exchange {
      ours: disputes.map(one => stance(drafts[ours], drafts[our_last], drafts[their_last], one)),
      theirs: disputes.map(one => stance(drafts[answer], drafts[their_last], drafts[ours], one)),
    })
  }

  exchanges
}

// What `draft` does with the clause, given each side's turn before it.
fn stance(draft: Draft, own_last: Draft, other_last: Draft, dispute: Dispute) -> Stance {
  Dispute { clause, ranks } = dispute
  earlier = own_last.positions.get(clause) else return :undisputed
  other = other_last.position_on(clause)
  before = Standing {}.after(draft.side, earlier).after(other_last.side, other)
  if not before.is_in_dispute() { return :undisputed }

  position = draft.position_on(clause)
  if position != earlier and kind_of(ranks, before, draft.side, position) is :concession {
    :conceded
  } else {
    :held
  }
}
