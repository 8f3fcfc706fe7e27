// Totals of which concessions were swapped for which, over many deals.
import json { Json }
import ./deals { Deal }
import ./playbook { Playbook }
import ./swaps { Swap, swaps_in }

// `deals` is how many deals had this trade, and `signed` how many of those were signed.
pub data Trade is Json { we_conceded: Text, they_conceded: Text, deals: Int = 0, signed: Int = 0 }

pub type Trades { pub readonly deals: Int = 0, by_pair: Map<(Text, Text), Trade> = Map() }
  claim every (given, gained), trade in @by_pair {
    trade.we_conceded == given and trade.they_conceded == gained and trade.deals > 0
  }

pub fn Trades.new() -> Trades { Trades {} }

pub spec fn Trades.deals_with(self, given: Text, gained: Text) -> Int {
  @by_pair.get((given, gained))?.deals else 0
}

pub spec fn Trades.signed_with(self, given: Text, gained: Text) -> Int {
  @by_pair.get((given, gained))?.signed else 0
}

spec fn is_swapped(swaps: [Swap], given: Text, gained: Text) -> Bool {
  any swap in swaps {
    swap.we_conceded.has(given) and swap.they_conceded.has(gained)
  }
}

pub spec fn is_traded(swaps: [Swap], given: Text, gained: Text) -> Bool {
  given != gained and is_swapped(swaps, given, gained)
}

// A deal counts once for each pair, however many of its swaps traded it.
pub fn Trades.add(edit self, deal: Deal, playbook: Playbook) {
  spec swaps = swaps_in(deal.drafts, playbook)
  claim @deals == old @deals + 1
  claim every given: Text {
    every gained: Text {
      @deals_with(given, gained)
          == (old self).deals_with(given, gained) + Int(is_traded(swaps, given, gained))
        and @signed_with(given, gained)
          == (old self).signed_with(given, gained)
            + Int(is_traded(swaps, given, gained) and deal.status is :signed)
    }
  }

  @deals += 1
  gained_for = gains_by_concession(swaps_in(deal.drafts, playbook))
  for given, all_gained in gained_for {
    invariant every ours: Text {
      every theirs: Text {
        is_done = ours != theirs and not _rest.has(ours) and has_pair(gained_for, ours, theirs)
        @deals_with(ours, theirs) == (old self).deals_with(ours, theirs) + Int(is_done)
          and @signed_with(ours, theirs)
            == (old self).signed_with(ours, theirs) + Int(is_done and deal.status is :signed)
      }
    }

    @count_pairs(given, all_gained, deal.status is :signed)
  }
}

fn Trades.count_pairs(edit self, given: Text, all_gained: Set<Text>, is_signed: Bool) {
  claim @deals == old @deals
  claim every ours: Text {
    every theirs: Text {
      is_counted = ours != theirs and ours == given and all_gained.has(theirs)
      @deals_with(ours, theirs) == (old self).deals_with(ours, theirs) + Int(is_counted)
        and @signed_with(ours, theirs)
          == (old self).signed_with(ours, theirs) + Int(is_counted and is_signed)
    }
  }

  for gained in all_gained {
    invariant every ours: Text {
      every theirs: Text {
        is_done =
          ours != theirs and ours == given and all_gained.has(theirs) and not _rest.has(theirs)
        @deals_with(ours, theirs) == (old self).deals_with(ours, theirs) + Int(is_done)
          and @signed_with(ours, theirs)
            == (old self).signed_with(ours, theirs) + Int(is_done and is_signed)
      }
    }

    if gained == given { continue }
    edit trade = @by_pair.get_or_insert_by((given, gained), () => {
      Trade { we_conceded: given, they_conceded: gained }
    })

    trade.deals += 1
    if is_signed { trade.signed += 1 }
  }
}

spec fn has_pair(gained_for: Map<Text, Set<Text>>, given: Text, gained: Text) -> Bool {
  gained_for.get(given) is some(gains) and gains.has(gained)
}

// For each clause that we conceded, those that they conceded in the same swap.
fn gains_by_concession(swaps: [Swap]) -> Map<Text, Set<Text>> {
  claim every ours: Text {
    every theirs: Text {
      has_pair(result, ours, theirs) == is_swapped(swaps, ours, theirs)
    }
  }

  var gained_for = Map<Text, Set<Text>>()
  for done, swap in swaps {
    invariant every ours: Text {
      every theirs: Text {
        has_pair(gained_for, ours, theirs) == is_swapped(swaps[..done], ours, theirs)
      }
    }

    // A turn of ours can be in two swaps in a row, and pairing its clauses again is slow.
    var gained = swap.they_conceded
    if swaps.get(done - 1) is some(previous) and previous.we_conceded == swap.we_conceded {
      paired = Set.of(previous.they_conceded)
      gained.retain(id => not paired.has(id))
    }

    spec earlier = gained_for
    for at, given in swap.we_conceded {
      invariant every ours: Text {
        every theirs: Text {
          has_pair(gained_for, ours, theirs)
            == (has_pair(earlier, ours, theirs)
              or (swap.we_conceded[..at].has(ours) and swap.they_conceded.has(theirs)))
        }
      }

      gained_for.get_or_insert(given, Set()).extend(gained)
    }
  }

  gained_for
}

pub spec fn comes_before(a: Trade, b: Trade) -> Bool {
  (-a.deals, -a.signed, a.we_conceded, a.they_conceded)
    < (-b.deals, -b.signed, b.we_conceded, b.they_conceded)
}

pub fn Trades.commonest_first(self) -> List<Trade> {
  claim every trade: Trade {
    result.has(trade)
      == (trade.deals > 0
        and trade.deals == @deals_with(trade.we_conceded, trade.they_conceded)
        and trade.signed == @signed_with(trade.we_conceded, trade.they_conceded))
  }

  claim result.strictly_sorted(comes_before)

  @by_pair.values().sorted_by(trade => {
    (-trade.deals, -trade.signed, trade.we_conceded[..], trade.they_conceded[..])
  })
}
