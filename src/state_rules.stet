// The rules that every change has to follow, by table. Each is checked as a change is saved.
part of state

fn is_by_partner(tx: Tx) -> Bool { tx.role >= Role.partner.level }

// ## The playbook

fn playbook_rules(before: State, after: State, edit tx: Tx) {
  tx.guard_rule(
    "only a partner changes the playbook",
    after.clauses.all_changes(before.clauses, (_, _, _) => is_by_partner(tx)),
  )

  keeps_positions = tx.keeps_rule(
    "no clause or position is ever dropped",
    after.clauses.all_changes(before.clauses, (_, old_clause, new_clause) => {
      earlier = old_clause else return true
      new_clause is some(clause) and clause.keeps_positions_of(earlier)
    }),
  )

  proved require keeps_positions

  // The number is the owner's, so that a slip in `max_clauses` isn't proved too. Data from before
  // there was a limit may already be past it.
  has_room = tx.keeps_rule(
    "the playbook never grows past its limit",
    after.clauses.size() <= max(500, before.clauses.size()),
  )

  proved require has_room
}

// ## Deals

fn deal_rules(before: State, after: State, edit tx: Tx) {
  keeps_drafts = tx.keeps_rule(
    "only an open deal's last draft is added or withdrawn",
    after.deals.all_changes(before.deals, (_, old_deal, new_deal) => {
      earlier = old_deal else return true
      deal = new_deal else return false
      if earlier.status is not :open { return deal.drafts == earlier.drafts }
      deal.drafts == earlier.drafts
        or is_one_longer(deal.drafts, earlier.drafts)
        or is_one_longer(earlier.drafts, deal.drafts)
    }),
  )

  proved require keeps_drafts

  signs_settled = tx.keeps_rule(
    "a deal is signed only with every clause settled",
    after.deals.all_changes(before.deals, (_, old_deal, new_deal) => {
      deal = new_deal else return true
      deal.status is not :signed or old_deal?.status is some(:signed) or is_all_settled(deal.drafts)
    }),
  )

  proved require signs_settled

  tx.guard_rule(
    "a closed deal stays as it is until a partner resumes it",
    after.deals.all_changes(before.deals, (_, old_deal, new_deal) => {
      earlier = old_deal else return true
      deal = new_deal else return false
      earlier.status is :open
        or (deal.drafts == earlier.drafts and (deal.status == earlier.status or is_by_partner(tx)))
    }),
  )

  // A deal that keeps its key may be a duplicate already, or become one by being resumed.
  has_no_copy = tx.keeps_rule(
    "nobody opens or corrects a deal to duplicate one they see",
    after.deals.all_changes(before.deals, (id, old_deal, new_deal) => {
      deal = new_deal else return true
      deal.status is not :open
        or (old_deal is some(earlier)
          and earlier.details.duplicate_key() == deal.details.duplicate_key())
        or after.open_copies(tx.user_id, deal.details).all(other => other == id)
    }),
  )

  proved require has_no_copy
}

fn is_one_longer(longer: [Draft], shorter: [Draft]) -> Bool {
  longer.size == shorter.size + 1 and longer[..shorter.size] == shorter
}

fn is_all_settled(posted: [Draft]) -> Bool {
  claim result
    == (posted.last() is some(last) and every id, _ in last.positions { latest_match(posted, id) })

  last = posted.last() else return false
  every id, _ in last.positions { standing(posted, id).is_settled() }
}

// ## Bars

fn bar_rules(before: State, after: State, edit tx: Tx) {
  is_unbarred = tx.keeps_rule(
    "nobody changes a deal that they're barred from",
    after.deals.all_changes(before.deals, (id, _, _) => not before.is_barred(tx.user_id, id)),
  )

  proved require is_unbarred

  tx.guard_rule(
    "only a partner who can see a deal changes its bars, once it's open",
    after.bars.all_changes(before.bars, ((deal_id, _), _, _) => {
      (is_by_partner(tx) or not before.deals.has(deal_id))
        and not before.is_barred(tx.user_id, deal_id)
    }),
  )

  bars_others = tx.keeps_rule(
    "nobody sets or lifts their own bar",
    after.bars.all_changes(before.bars, ((_, member), _, _) => member != tx.user_id),
  )

  proved require bars_others
}

// ## Invitations

fn invitation_rules(before: State, after: State, edit tx: Tx) {
  names_issuer = tx.keeps_rule(
    "a code is recorded under whoever issued it",
    after.inviters.all_changes(before.inviters, (_, _, issuer) => issuer == tx.user_id),
  )

  proved require names_issuer
}
