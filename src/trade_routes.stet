// The report of which concessions tend to be traded together.
import error
import json { Json }
import server/http { Request, SignedIn }
import server/verbs { Verbs }
import ./deals { Deal }
import ./playbook { ClauseId, Playbook }
import ./similar { Similar }
import ./state { database, State }
import ./swaps { swaps_in }
import ./trades { Trade, Trades, comes_before, is_traded }

pub fn add_routes(edit router: http.Router<Text>) { router.read("GET /trades", list) }

pub type Limit = Int where 1 <= it <= 1_000
pub data Wanted is http.Query { clause: ClauseId? = none, limit: Limit = 50 }

// `deals` counts the similar deals, whether or not they had a trade.
pub data TradeList is Json { similar: Similar, deals: Int, trades: List<Trade> }

fn list(caller: SignedIn<Text>, request: Request, similar: Similar, wanted: Wanted) -> TradeList {
  database.read(request, state => trades(state, caller, similar, wanted))
}

spec fn deals_trading(
  seen: [(Text, Deal)],
  similar: Similar,
  playbook: Playbook,
  given: Text,
  gained: Text,
) -> [(Text, Deal)] {
  seen.filter(
    ((_, deal)) => similar.includes(deal.details)
      and is_traded(swaps_in(deal.drafts, playbook), given, gained)
  )
}

// Whether the trade was made, with just these counts.
pub spec fn is_made_in(
  trade: Trade,
  seen: [(Text, Deal)],
  similar: Similar,
  playbook: Playbook,
) -> Bool {
  traded = deals_trading(seen, similar, playbook, trade.we_conceded, trade.they_conceded)
  trade.deals == traded.size > 0
    and trade.signed == traded.count(((_, deal)) => deal.status is :signed)
}

pub fn trades(state: State, viewer: SignedIn<Text>, similar: Similar, wanted: Wanted) -> TradeList {
  spec seen = state.seen_by(viewer.id)
  claim succeeds == (wanted.clause is not some(id) or state.clauses.has(id))
  claim if succeeds {
    result.deals == seen.count(((_, deal)) => similar.includes(deal.details))
  }

  claim if succeeds {
    result.trades.size <= wanted.limit and result.trades.strictly_sorted(comes_before)
  }

  // It has the trades that were asked for, except those that come after a full list's last.
  claim if succeeds {
    every trade: Trade {
      is_cut =
        result.trades.size == wanted.limit and comes_before(result.trades[wanted.limit - 1], trade)
      is_asked =
        wanted.clause is not some(id) or trade.we_conceded == id or trade.they_conceded == id
      result.trades.has(trade)
        == (is_made_in(trade, seen, similar, state.playbook()) and is_asked and not is_cut)
    }
  }

  playbook = state.playbook()
  if wanted.clause is some(id) and not playbook.has(id) { fail error.not_found() }

  (deals, made) = visible_trades(state, viewer, similar, playbook)
  TradeList { similar, deals, trades: wanted.pick(made) }
}

fn Wanted.pick(self, take all: List<Trade>) -> List<Trade> {
  proved require all.strictly_sorted(comes_before)
  claim result.size <= @limit and result.strictly_sorted(comes_before)
  claim every trade: Trade {
    is_cut = result.size == @limit and comes_before(result[@limit - 1], trade)
    is_asked = @clause is not some(id) or trade.we_conceded == id or trade.they_conceded == id
    result.has(trade) == (all.has(trade) and is_asked and not is_cut)
  }

  var shown = all
  if @clause is some(id) {
    shown.retain(trade => trade.we_conceded == id or trade.they_conceded == id)
  }

  shown.truncate(@limit)
  shown
}

// How many similar deals there are, and all of their trades.
pub fn visible_trades(
  state: State,
  viewer: SignedIn<Text>,
  similar: Similar,
  playbook: Playbook,
) -> (Int, List<Trade>) {
  spec seen = state.seen_by(viewer.id)
  claim succeeds and result.0 == seen.count(((_, deal)) => similar.includes(deal.details))
  claim succeeds and result.1.strictly_sorted(comes_before)
  claim succeeds and every trade: Trade {
    result.1.has(trade) == is_made_in(trade, seen, similar, playbook)
  }

  var found = Trades()
  for done, id in state.visible_ids(viewer) {
    invariant found.deals == seen[..done].count(((_, deal)) => similar.includes(deal.details))
    invariant every given: Text {
      every gained: Text {
        traded = deals_trading(seen[..done], similar, playbook, given, gained)
        found.deals_with(given, gained) == traded.size
          and found.signed_with(given, gained)
            == traded.count(((_, deal)) => deal.status is :signed)
      }
    }

    prove seen[done].0 == id
    deal = state.deal(viewer, id)
    prove identical(deal, seen[done].1)
    if similar.includes(deal.details) { found.add(deal, playbook) }
  }

  (found.deals, found.commonest_first())
}
