// The stored data. The rules that every change has to follow are in state_rules.stet.
part access, state_proofs, state_rules

import error
import uuid
import server/http { SignedIn }
import server/saved_state { Tx }
import server/store
import ./deals { Correction, Deal, Details }
import ./drafts { Draft, latest_match, standing }
import ./playbook { Clause, Playbook }
import ./roles { Role }

pub data Bar { set_by: Text, set_at: Moment }

// The key isn't unique, since old data, a resumed deal or a bar can each leave duplicates.
data DealIndexes { open: store.Index<(Text, Text)> }

DealIndexes is store.Indexes<Text, Deal> {
  fn add_keys(edit self, _id: Text, deal: Deal) {
    if deal.status is :open { @open.add(deal.details.duplicate_key()) }
  }
}

pub type State {
  pub clauses: store.Table<Text, Clause> = store.Table(),
  deals: store.Table<Text, Deal, store.InMemory, DealIndexes> = store.Table(),
  bars: store.Table<(Text, Text), Bar> = store.Table(),   // by deal and member
  pub inviters: store.Table<Text, Text> = store.Table(),  // who issued each member's newest code
}

pub State is store.Tables

pub const database = saved_state.Database<State>.new()

pub fn State.playbook(self) -> Playbook {
  claim every id: Text { result.has(id) == @clauses.has(id) }
  claim every id, ranks in result { @clauses.row(id) is some(clause) and ranks == clause.ranks() }

  var playbook = Playbook()
  for id in @clauses.all().keys() {
    playbook[id] = @clauses.read(id, clause => clause.ranks()) else panic("the key was just found")
  }

  playbook
}

// A clause that a saved draft names. Unlike `playbook`, this has its grades and wording. It's
// inline so that privacy.stet's proof can see that a briefing reads only the clauses through it.
pub inline fn State.raised_clause(self, id: Str) -> Clause {
  @clauses.get(id) else panic("no clause is ever dropped")
}

// Every position in a saved draft is in the playbook. The reports rely on that.
pub spec fn State.is_valid(self) -> Bool {
  every id: Text {
    if @deals.row(id) is some(deal) {
      every draft in deal.drafts { @knows_positions(draft) }
    }
  }
}

spec fn State.knows_positions(self, draft: Draft) -> Bool {
  every id, position in draft.positions {
    @clauses.row(id) is some(clause) and clause.lists(position)
  }
}

pub State is saved_state.Stored {
  keeps_members = true

  // Routes refuse these things themselves. If one forgets, its change isn't saved.
  fn rules(before: State, after: State, edit tx: Tx) {
    // A new table won't compile until it's listed here.
    State { clauses: _, deals: _, bars: _, inviters: _ } = after

    playbook_rules(before, after, edit tx)
    deal_rules(before, after, edit tx)
    bar_rules(before, after, edit tx)
    invitation_rules(before, after, edit tx)

    if not tx.skips_proof {
      proved require if before.is_valid() { after.is_valid() }
    }
  }
}
