// Picks the pairs of clauses for which giving way did better than holding.
import json { Json }
import ./chances { Chances, Score }

const max_offers = 20

pub data Offer is Json { give: Text, get: Text, gave: Score, held: Score, extra: Int }

// The wins that giving had, beyond those that holding would have had in as many turns.
fn extra_wins(gave: Score, held: Score) -> Int {
  gave.won - (gave.turns * held.won).ceil_div(held.turns)
}

pub fn best_offers(chances: Chances) -> List<Offer> {
  var offers = List<Offer>()
  for give, row in chances.rows {
    for get, held in row.held {
      if get == give or held.turns == 0 { continue }
      gave = row.gave[get]
      extra = extra_wins(gave, held)
      if extra < 1 { continue }
      offers.push(Offer {
        give: chances.disputes[give].clause_id,
        get: chances.disputes[get].clause_id,
        gave,
        held,
        extra,
      })
    }
  }

  offers.sort_by(offer => (-offer.extra, offer.give[..], offer.get[..]))
  offers.truncate(max_offers)
  offers
}
