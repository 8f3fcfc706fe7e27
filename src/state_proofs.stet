// What other modules' proofs need to know about the private tables. None of this runs.
part of state

pub proof fn agreed_positions_are_listed(state: State, member: Str, id: Str, clause: Clause) {
  require state.is_valid() and identical(state.clauses.row(id), some(clause))
  claim every (_, deal) in state.seen_by(member) {
    deal.ending(id) is not :agreed(position) or clause.lists(position)
  }
}

pub proof fn new_state_is_valid() { claim State {}.is_valid() }

// Whether two states differ only in deals that the member is barred from: in what those hold, in
// who else is barred from them, or in whether they exist at all.
pub spec fn State.looks_like(self, other: State, member: Str) -> Bool {
  identical(@clauses, other.clauses)
    and every id: Text { identical(@deal_for(member, id), other.deal_for(member, id)) }
    and every id: Text {
      every barred: Text {
        @deal_for(member, id) is none
          or identical(@bars.row((id, barred)), other.bars.row((id, barred)))
      }
    }
}

// Shows that `looks_like` doesn't ask too much: it holds whatever is done to a barred deal, and
// when one is opened. Nothing calls this.
pub fn barred_deal_is_unseen(
  state: State,
  member: Str,
  id: Str,
  deal: Deal?,
  bar: Bar,
) -> ProofOnly<Bool> {
  claim result

  if state.deals.has(id) and not state.bars.has((id, member)) { return proof_only(true) }
  var changed = copy state

  // allow(lost-edit): the copy is only compared
  changed.bars.put((id, member), bar)
  if deal is some(any_deal) { changed.deals.put(id, any_deal) } else { changed.deals.remove(id) }
  proof_only(state.looks_like(changed, member))
}

pub proof fn same_deals_are_seen(a: State, b: State, member: Str) {
  require a.looks_like(b, member)
  claim identical(a.seen_by(member), b.seen_by(member))

  prove every row in a.seen_by(member) { identical(b.deal_for(member, row.0), some(row.1)) }
  prove every row in b.seen_by(member) { identical(a.deal_for(member, row.0), some(row.1)) }

  same_members_sorted(a.seen_by(member), b.seen_by(member), (x, y) => x.0 < y.0)
}

pub proof fn same_bars_are_seen(a: State, b: State, member: Str, deal_id: Str) {
  require a.looks_like(b, member)
  claim if a.deal_for(member, deal_id) is not none
      and a.bar_rows(deal_id) returns on_a
      and b.bar_rows(deal_id) returns on_b {
    identical(on_a, on_b)
  }

  if a.deal_for(member, deal_id) is not none
      and a.bar_rows(deal_id) returns on_a
      and b.bar_rows(deal_id) returns on_b {
    prove every row in on_a { on_b.has(row) }
    prove every row in on_b { on_a.has(row) }
    same_members_sorted(on_a, on_b, (x, y) => x.0 < y.0)
  }
}
