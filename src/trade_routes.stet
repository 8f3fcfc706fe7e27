// The report of which concessions tend to be traded together.
import error
import json { Json }
import server/http { Request, SignedIn }
import server/verbs { Verbs }
import ./playbook { ClauseId }
import ./similar { Similar }
import ./state { database }
import ./trades { Trade, Trades }

pub fn add_routes(edit router: http.Router<Text>) { router.read("GET /trades", list) }

type Limit = Int where 1 <= it <= 1_000
data Wanted is http.Query { clause: ClauseId? = none, limit: Limit = 50 }

// `deals` counts the similar deals, whether or not they had a trade.
data TradeList is Json { similar: Similar, deals: Int, trades: List<Trade> }

fn list(caller: SignedIn<Text>, request: Request, similar: Similar, wanted: Wanted) -> TradeList {
  database.read(request, state => {
    playbook = state.playbook()
    if wanted.clause is some(id) and not playbook.has(id) { fail error.not_found() }

    var found = Trades()
    for id in state.visible_ids(caller) {
      deal = state.deal(caller, id)
      if similar.includes(deal.details) { found.add(deal, playbook) }
    }

    var shown = found.commonest_first()
    if wanted.clause is some(id) {
      shown.retain(trade => trade.we_conceded == id or trade.they_conceded == id)
    }

    shown.truncate(wanted.limit)
    TradeList { similar, deals: found.deals, trades: shown }
  })
}
