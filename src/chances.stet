// Counts the turns in which we had a chance to give way on one clause and win another, and how
// often we won it.
import ./drafts { Draft }
import ./playbook { Ranks }
import ./turns { Stance, later_turns }

// A clause that's in dispute in the deal that's being briefed.
pub data Dispute { clause_id: Text, ranks: Ranks }

// A turn of ours and their answer, each with its stance on every dispute, in the same order. It's a
// chance for each pair in which neither stance is `undisputed`.
data Exchange { ours: List<Stance>, theirs: List<Stance> }

// Every draft has to state each clause of the one before it, as a Deal's do.
fn exchanges_in(drafts: [Draft], disputes: [Dispute]) -> List<Exchange> {
  turns = later_turns(drafts)
  var exchanges = List<Exchange>()
  for at, turn in turns {
    if turn.side() is not :ours { continue }
    answer = turns.get(at + 1) else break
    exchanges.push(Exchange {
      ours: disputes.map(dispute => turn.stance(dispute.clause_id, dispute.ranks)),
      theirs: disputes.map(dispute => answer.stance(dispute.clause_id, dispute.ranks)),
    })
  }

  exchanges
}

// How many chances there were, and how many of those we won.
pub data Score { turns: Int = 0, won: Int = 0 }

// The scores for one clause to give, with one for each clause to get.
pub data Row { gave: List<Score>, held: List<Score> }

// Clauses go by their index in `disputes`, since one turn can be a chance for 40,000 pairs.
pub type Chances { pub readonly disputes: List<Dispute>, pub readonly rows: List<Row> }

pub fn Chances.new(disputes: List<Dispute>) -> Chances {
  empty = List.filled(disputes.size, Score {})
  Chances { disputes, rows: List.filled(disputes.size, Row { gave: empty, held: empty }) }
}

pub fn Chances.add(edit self, drafts: [Draft]) {
  for exchange in exchanges_in(drafts, @disputes) { @count(exchange) }
}

fn Chances.count(edit self, exchange: Exchange) {
  for give, stance in exchange.ours {
    match stance {
      :undisputed => {}
      :held => count_answers(edit @rows[give].held, exchange.theirs)
      :conceded => count_answers(edit @rows[give].gave, exchange.theirs)
    }
  }
}

fn count_answers(edit scores: List<Score>, answers: [Stance]) {
  for get, answer in answers {
    scores[get].turns += Int(answer is not :undisputed)
    scores[get].won += Int(answer is :conceded)
  }
}
