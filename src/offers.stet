// Totals of how often they conceded one clause when we gave way on another, and when we held.
import json { Json }
import ./chances { Dispute, Exchange, exchanges_in }
import ./drafts { Draft }
import ./turns { Stance }

const max_offers = 20

// How many chances there were, and how many of those we won.
pub data Score { turns: Int = 0, won: Int = 0 }

pub data Offer is Json { give: Text, get: Text, gave: Score, held: Score, extra: Int }

// The scores for one clause to give, with one for each clause to get.
data Row { gave: List<Score>, held: List<Score> }

// Clauses go by their index in `disputes`, since one turn can be a chance for 40,000 pairs.
pub type Chances { disputes: List<Dispute>, rows: List<Row> }

pub fn Chances.new(disputes: List<Dispute>) -> Chances {
  empty = List.filled(disputes.size, Score {})
  Chances { disputes, rows: List.filled(disputes.size, Row { gave: empty, held: empty }) }
}

pub fn Chances.add(edit self, drafts: [Draft]) {
  for exchange in exchanges_in(drafts, @disputes) { @count(exchange) }
}

fn Chances.count(edit self, exchange: Exchange) {
  for give, stance in exchange.ours {
    match stance {
      :undisputed => {}
      :held => count_answers(edit @rows[give].held, exchange.theirs)
      :conceded => count_answers(edit @rows[give].gave, exchange.theirs)
    }
  }
}

fn count_answers(edit scores: List<Score>, answers: [Stance]) {
  for get, answer in answers {
    scores[get].turns += Int(answer is not :undisputed)
    scores[get].won += Int(answer is :conceded)
  }
}

// The wins that giving had, beyond those that holding would have had in as many turns.
fn extra_wins(gave: Score, held: Score) -> Int {
  gave.won - (gave.turns * held.won).ceil_div(held.turns)
}

pub fn Chances.best_offers(self) -> List<Offer> {
  var offers = List<Offer>()
  for give, row in @rows {
    for get, held in row.held {
      if get == give or held.turns == 0 { continue }
      gave = row.gave[get]
      extra = extra_wins(gave, held)
      if extra < 1 { continue }
      offers.push(Offer {
        give: @disputes[give].clause,
        get: @disputes[get].clause,
        gave,
        held,
        extra,
      })
    }
  }

  offers.sort_by(offer => (-offer.extra, offer.give[..], offer.get[..]))
  offers.truncate(max_offers)
  offers
}
