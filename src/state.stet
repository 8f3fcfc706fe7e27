// The stored data, and the rules that every change has to follow.
part access, state_proofs

import error
import uuid
import server/http { SignedIn }
import server/saved_state { Tx }
import server/store
import ./deals { Correction, Deal, Details }
import ./drafts { Draft, latest_match, standing }
import ./playbook { Clause, Playbook }
import ./roles { Role }

pub data Bar { set_by: Text, set_at: Moment }

// The key isn't unique, since old data, a resumed deal or a bar can each leave duplicates.
data DealIndexes { open: store.Index<(Text, Text)> }

DealIndexes is store.Indexes<Text, Deal> {
  fn add_keys(edit self, _id: Text, deal: Deal) {
    if deal.status is :open { @open.add(deal.details.duplicate_key()) }
  }
}

pub type State {
  pub clauses: store.Table<Text, Clause> = store.Table(),
  deals: store.Table<Text, Deal, store.InMemory, DealIndexes> = store.Table(),
  bars: store.Table<(Text, Text), Bar> = store.Table(),   // by deal and member
  pub inviters: store.Table<Text, Text> = store.Table(),  // who issued each member's newest code
}

pub State is store.Tables

pub const database = saved_state.Database<State>.new()

pub fn State.playbook(self) -> Playbook {
  claim every id: Text { result.has(id) == @clauses.has(id) }
  claim every id, ranks in result { @clauses.row(id) is some(clause) and ranks == clause.ranks() }

  var playbook = Playbook()
  for id in @clauses.all().keys() {
    playbook[id] = @clauses.read(id, clause => clause.ranks()) else panic("the key was just found")
  }

  playbook
}

// A clause that a saved draft names. Unlike `playbook`, this has its grades and wording.
pub fn State.raised_clause(self, id: Str) -> Clause {
  @clauses.get(id) else panic("no clause is ever dropped")
}

// Every position in a saved draft is in the playbook. The reports rely on that.
pub spec fn State.is_valid(self) -> Bool {
  every id: Text {
    if @deals.row(id) is some(deal) {
      every draft in deal.drafts { @knows_positions(draft) }
    }
  }
}

spec fn State.knows_positions(self, draft: Draft) -> Bool {
  every id, position in draft.positions {
    @clauses.row(id) is some(clause) and clause.lists(position)
  }
}

fn is_one_longer(longer: [Draft], shorter: [Draft]) -> Bool {
  longer.size == shorter.size + 1 and longer[..shorter.size] == shorter
}

fn is_all_settled(posted: [Draft]) -> Bool {
  claim result
    == (posted.last() is some(last) and every id, _ in last.positions { latest_match(posted, id) })

  last = posted.last() else return false
  every id, _ in last.positions { standing(posted, id).is_settled() }
}

pub State is saved_state.Stored {
  keeps_members = true

  // Routes refuse these things themselves. If one forgets, its change isn't saved.
  fn rules(before: State, after: State, edit tx: Tx) {
    // A new table won't compile until it's listed here.
    State { clauses, deals, bars, inviters } = after
    is_partner = tx.role >= Role.partner.level

    by_partner = clauses.all_changes(before.clauses, (_, _, _) => is_partner)
    tx.guard_rule("only a partner changes the playbook", by_partner)

    keeps_positions = clauses.all_changes(before.clauses, (_, old_clause, new_clause) => {
      earlier = old_clause else return true
      new_clause is some(clause) and clause.keeps_positions_of(earlier)
    })

    kept_positions = tx.keeps_rule("no clause or position is ever dropped", keeps_positions)
    proved require kept_positions

    // The number is the owner's, so that a slip in `max_clauses` isn't proved too. Data from before
    // there was a limit may already be past it.
    has_room = clauses.size() <= max(500, before.clauses.size())
    kept_room = tx.keeps_rule("the playbook never grows past its limit", has_room)
    proved require kept_room

    keeps_drafts = deals.all_changes(before.deals, (_, old_deal, new_deal) => {
      earlier = old_deal else return true
      deal = new_deal else return false
      if earlier.status is not :open { return deal.drafts == earlier.drafts }
      deal.drafts == earlier.drafts
        or is_one_longer(deal.drafts, earlier.drafts)
        or is_one_longer(earlier.drafts, deal.drafts)
    })

    kept_drafts =
      tx.keeps_rule("only an open deal's last draft is added or withdrawn", keeps_drafts)
    proved require kept_drafts

    signs_settled = deals.all_changes(before.deals, (_, old_deal, new_deal) => {
      deal = new_deal else return true
      deal.status is not :signed or old_deal?.status is some(:signed) or is_all_settled(deal.drafts)
    })

    kept_settled = tx.keeps_rule("a deal is signed only with every clause settled", signs_settled)
    proved require kept_settled

    closed_is_fixed = deals.all_changes(before.deals, (_, old_deal, new_deal) => {
      earlier = old_deal else return true
      deal = new_deal else return false
      earlier.status is :open
        or (deal.drafts == earlier.drafts and (deal.status == earlier.status or is_partner))
    })

    tx.guard_rule("a closed deal stays as it is until a partner resumes it", closed_is_fixed)

    // A deal that keeps its key may be a duplicate already, or become one by being resumed.
    has_no_copy = deals.all_changes(before.deals, (id, old_deal, new_deal) => {
      deal = new_deal else return true
      deal.status is not :open
        or (old_deal is some(earlier)
          and earlier.details.duplicate_key() == deal.details.duplicate_key())
        or after.open_copies(tx.user_id, deal.details).all(other => other == id)
    })

    kept_single =
      tx.keeps_rule("nobody opens or corrects a deal to duplicate one they see", has_no_copy)
    proved require kept_single

    is_unbarred =
      deals.all_changes(before.deals, (id, _, _) => not before.is_barred(tx.user_id, id))
    kept_unbarred = tx.keeps_rule("nobody changes a deal that they're barred from", is_unbarred)
    proved require kept_unbarred

    may_set_bars = bars.all_changes(before.bars, ((deal, _), _, _) => {
      (is_partner or not before.deals.has(deal)) and not before.is_barred(tx.user_id, deal)
    })

    tx.guard_rule(
      "only a partner who can see a deal changes its bars, once it's open",
      may_set_bars,
    )

    bars_others = bars.all_changes(before.bars, ((_, member), _, _) => member != tx.user_id)
    kept_others = tx.keeps_rule("nobody sets or lifts their own bar", bars_others)
    proved require kept_others

    names_issuer = inviters.all_changes(before.inviters, (_, _, issuer) => issuer == tx.user_id)
    kept_issuer = tx.keeps_rule("a code is recorded under whoever issued it", names_issuer)
    proved require kept_issuer

    if not tx.skips_proof {
      proved require if before.is_valid() { after.is_valid() }
    }
  }
}
