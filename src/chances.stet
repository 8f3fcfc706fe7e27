// Finds the turns in which we had a chance to give way on one clause, and win another.
import ./drafts { Draft }
import ./playbook { Ranks }
import ./turns { Stance, later_turns }

// A clause that's in dispute in the deal that's being briefed.
pub data Dispute { clause: Text, ranks: Ranks }

// A turn of ours and their answer, each with its stance on every dispute, in the same order. It's a
// chance for each pair in which neither stance is `undisputed`.
pub data Exchange { ours: List<Stance>, theirs: List<Stance> }

// Every draft has to state each clause of the one before it, as a Deal's do.
pub fn exchanges_in(drafts: [Draft], disputes: [Dispute]) -> List<Exchange> {
  turns = later_turns(drafts)
  var exchanges = List<Exchange>()
  for at, turn in turns {
    if turn.side() is not :ours { continue }
    answer = turns.get(at + 1) else break
    exchanges.push(Exchange {
      ours: disputes.map(dispute => turn.stance(dispute.clause, dispute.ranks)),
      theirs: disputes.map(dispute => answer.stance(dispute.clause, dispute.ranks)),
    })
  }

  exchanges
}
