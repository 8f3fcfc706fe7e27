// Totals of which concessions were swapped for which, over many deals.
import json { Json }
import ./deals { Deal }
import ./playbook { Playbook }
import ./swaps { swaps_in }

// `deals` is how many deals had this trade in some round, and `signed` how many of those were
// signed.
pub data Trade is Json { we_conceded: Text, they_conceded: Text, deals: Int = 0, signed: Int = 0 }

pub type Trades { pub readonly deals: Int = 0, by_pair: Map<(Text, Text), Trade> = Map() }

pub fn Trades.new() -> Trades { Trades {} }

// A deal counts once for each pair, however many rounds it took to trade it.
pub fn Trades.add(edit self, deal: Deal, playbook: Playbook) {
  var gained_for = Map<Text, Set<Text>>()
  for swap in swaps_in(deal.drafts, playbook) {
    for given in swap.we_conceded {
      gained_for.get_or_insert(given, Set()).extend(swap.they_conceded)
    }
  }

  @deals += 1
  for given, all_gained in gained_for {
    for gained in all_gained {
      if gained == given { continue }
      edit trade = @by_pair.get_or_insert_by((given, gained), () => {
        Trade { we_conceded: given, they_conceded: gained }
      })

      trade.deals += 1
      if deal.status is :signed { trade.signed += 1 }
    }
  }
}

pub fn Trades.commonest_first(self) -> List<Trade> {
  @by_pair.values().sorted_by(trade => {
    (-trade.deals, -trade.signed, trade.we_conceded[..], trade.they_conceded[..])
  })
}
