// The stored data, and the rules that every change has to follow.
part access

import error
import uuid
import server/http { SignedIn }
import server/saved_state { Tx }
import server/store
import ./deals { Deal, Details }
import ./playbook { Clause, Playbook }
import ./roles { Role }

pub data Bar { set_by: Text, set_at: Moment }

pub type State {
  pub clauses: store.Table<Text, Clause> = store.Table(),
  deals: store.Table<Text, Deal> = store.Table(),
  bars: store.Table<(Text, Text), Bar> = store.Table(),  // by deal and member
}

pub State is store.Tables

pub const database = saved_state.Database<State>.new()

pub fn State.playbook(self) -> Playbook { @clauses.all().to_map() }

pub State is saved_state.Stored {
  keeps_members = true

  // Routes refuse these things themselves. If one forgets, its change isn't saved.
  fn rules(before: State, after: State, edit tx: Tx) {
    State { clauses, deals, bars } = after  // A new table won't compile until it's listed here.
    is_partner = tx.role >= Role.partner.level

    by_partner = clauses.all_changes(before.clauses, (_, _, _) => is_partner)
    tx.guard_rule("only a partner changes the playbook", by_partner)

    keeps_positions = clauses.all_changes(before.clauses, (_, old_clause, new_clause) => {
      earlier = old_clause else return true
      new_clause is some(clause) and clause.keeps_positions_of(earlier)
    })

    tx.guard_rule("no clause or position is ever dropped", keeps_positions)

    closed_is_fixed = deals.all_changes(before.deals, (_, old_deal, new_deal) => {
      earlier = old_deal else return true
      deal = new_deal else return false
      earlier.status is :open
        or (deal.drafts == earlier.drafts and (deal.status == earlier.status or is_partner))
    })

    tx.guard_rule("a closed deal stays as it is until a partner resumes it", closed_is_fixed)

    is_unbarred =
      deals.all_changes(before.deals, (id, _, _) => not before.is_barred(tx.user_id, id))
    kept_unbarred = tx.keeps_rule("nobody changes a deal that they're barred from", is_unbarred)
    proved require kept_unbarred

    may_set_bars = bars.all_changes(before.bars, ((deal, _), _, _) => {
      (is_partner or not before.deals.has(deal)) and not before.is_barred(tx.user_id, deal)
    })

    tx.guard_rule(
      "only a partner who can see a deal changes its bars, once it's open",
      may_set_bars,
    )
  }
}
