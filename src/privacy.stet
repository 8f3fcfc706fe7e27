// Proves that no GET's reply or refusal, and no search for duplicates, depends on a deal that its
// caller is barred from. Nothing calls this code. Each function asks the same thing of two states
// that look alike to the caller.
import server/http { SignedIn }
import ./bar_routes
import ./briefing_routes
import ./deal_routes
import ./deals { Details }
import ./draft_routes
import ./history_routes
import ./outcome_routes
import ./precedent_routes
import ./similar { Similar }
import ./state { same_bars_are_seen, same_deals_are_seen, State }
import ./trade_routes
import ./trades { comes_before }

type Answer<T, E> = replied(T) | refused(E)

fn answer<T, E>(reply: fn() -> T fails E) -> Answer<T, E> {
  :replied(reply() catch failure { return :refused(failure) })
}

pub fn deal_list_is_same(
  a: State,
  b: State,
  viewer: SignedIn<Text>,
  wanted: deal_routes.Wanted,
) -> ProofOnly<Bool> fails nothing {
  proved require a.looks_like(b, viewer.id)
  claim result

  proof same_deals_are_seen(a, b, viewer.id)
  in_a = answer(() => deal_routes.page(a, viewer, wanted))
  in_b = answer(() => deal_routes.page(b, viewer, wanted))
  proof_only(identical(in_a, in_b))
}

pub fn summary_is_same(a: State, b: State, viewer: SignedIn<Text>, deal_id: Str) -> ProofOnly<Bool>
    fails nothing {
  proved require a.looks_like(b, viewer.id)
  claim result

  in_a = answer(() => deal_routes.visible_summary(a, viewer, deal_id))
  in_b = answer(() => deal_routes.visible_summary(b, viewer, deal_id))
  proof_only(identical(in_a, in_b))
}

pub fn drafts_are_same(a: State, b: State, viewer: SignedIn<Text>, deal_id: Str) -> ProofOnly<Bool>
    fails nothing {
  proved require a.looks_like(b, viewer.id)
  claim result

  in_a = answer(() => draft_routes.visible_drafts(a, viewer, deal_id))
  in_b = answer(() => draft_routes.visible_drafts(b, viewer, deal_id))
  proof_only(identical(in_a, in_b))
}

pub fn history_is_same(a: State, b: State, viewer: SignedIn<Text>, deal_id: Str) -> ProofOnly<Bool>
    fails nothing {
  proved require a.looks_like(b, viewer.id)
  claim result

  in_a = answer(() => history_routes.history(a, viewer, deal_id))
  in_b = answer(() => history_routes.history(b, viewer, deal_id))
  proof_only(identical(in_a, in_b))
}

pub fn bars_are_same(a: State, b: State, viewer: SignedIn<Text>, deal_id: Str) -> ProofOnly<Bool>
    fails nothing {
  proved require a.looks_like(b, viewer.id)
  claim result

  proof same_bars_are_seen(a, b, viewer.id, deal_id)
  in_a = answer(() => bar_routes.bar_list(a, viewer, deal_id))
  in_b = answer(() => bar_routes.bar_list(b, viewer, deal_id))
  proof_only(identical(in_a, in_b))
}

pub fn outcomes_are_same(
  a: State,
  b: State,
  viewer: SignedIn<Text>,
  clause_id: Str,
  similar: Similar,
) -> ProofOnly<Bool> fails nothing {
  proved require a.looks_like(b, viewer.id)
  claim result

  proof same_deals_are_seen(a, b, viewer.id)
  in_a = answer(() => outcome_routes.outcomes(a, viewer, clause_id, similar))
  in_b = answer(() => outcome_routes.outcomes(b, viewer, clause_id, similar))
  proof_only(identical(in_a, in_b))
}

pub fn precedents_are_same(
  a: State,
  b: State,
  viewer: SignedIn<Text>,
  deal_id: Str,
  clause_id: Str,
  similar: Similar,
) -> ProofOnly<Bool> fails nothing {
  proved require a.looks_like(b, viewer.id)
  claim result

  proof same_deals_are_seen(a, b, viewer.id)
  in_a = answer(() => precedent_routes.precedents(a, viewer, deal_id, clause_id, similar))
  in_b = answer(() => precedent_routes.precedents(b, viewer, deal_id, clause_id, similar))
  proof_only(identical(in_a, in_b))
}

pub fn briefing_is_same(
  a: State,
  b: State,
  viewer: SignedIn<Text>,
  deal_id: Str,
  similar: Similar,
) -> ProofOnly<Bool> fails nothing {
  proved require a.looks_like(b, viewer.id)
  claim result

  proof same_deals_are_seen(a, b, viewer.id)
  in_a = answer(() => briefing_routes.briefing(a, viewer, deal_id, similar))
  in_b = answer(() => briefing_routes.briefing(b, viewer, deal_id, similar))
  proof_only(identical(in_a, in_b))
}

pub fn trades_are_same(
  a: State,
  b: State,
  viewer: SignedIn<Text>,
  similar: Similar,
  wanted: trade_routes.Wanted,
) -> ProofOnly<Bool> fails nothing {
  proved require a.looks_like(b, viewer.id)
  claim result

  proof same_deals_are_seen(a, b, viewer.id)

  playbook = a.playbook()
  (_, made_in_a) = trade_routes.visible_trades(a, viewer, similar, playbook) catch _ {
    return proof_only(false)
  }

  (_, made_in_b) = trade_routes.visible_trades(b, viewer, similar, playbook) catch _ {
    return proof_only(false)
  }

  // Both states have the same trades, and there's only one way to order them.
  prove every trade in made_in_a { made_in_b.has(trade) }
  prove every trade in made_in_b { made_in_a.has(trade) }  // and the other way
  proof same_members_sorted(made_in_a, made_in_b, comes_before)

  in_a = answer(() => trade_routes.trades(a, viewer, similar, wanted))
  in_b = answer(() => trade_routes.trades(b, viewer, similar, wanted))
  proof_only(identical(in_a, in_b))
}

pub fn copies_are_same(a: State, b: State, member: Str, details: Details) -> ProofOnly<Bool>
    fails nothing {
  proved require a.looks_like(b, member)
  claim result

  (in_a, in_b) = (a.open_copies(member, details), b.open_copies(member, details))
  prove every id in in_a { in_b.has(id) }
  prove every id in in_b { in_a.has(id) }
  proof same_members_sorted(in_a, in_b, (x, y) => x < y)
  proof_only(identical(in_a, in_b))
}
