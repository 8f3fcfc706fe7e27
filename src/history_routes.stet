// The route that tells one deal's story: its moves on each clause, and what was swapped.
import json { Json }
import server/http { Request, SignedIn }
import server/verbs { Verbs }
import ./deals { Deal, Outcome }
import ./drafts { standing }
import ./moves { moves_on }
import ./playbook { Ranks, ranks_of }
import ./state { database, State }
import ./swaps { Swap, swaps_in }
import ./views { MoveView, Summary }

pub fn add_routes(edit router: http.Router<Text>) { router.read("GET /deals/:deal/history", show) }

table outcome_name(outcome: Outcome) -> Str {
  :agreed(_)  => "agreed"
  :unfinished => "unfinished"
  :abandoned  => "abandoned"
}

pub data ClauseHistory {
  clause: Text,
  ours: Text?,
  theirs: Text?,
  is_settled: Bool,
  outcome: Text,
  moves: List<MoveView>,
}

ClauseHistory is Json { writes_null = true }

fn clause_history(deal: Deal, clause_id: Str, ranks: Ranks) -> ClauseHistory {
  today = standing(deal.drafts, clause_id)
  ClauseHistory {
    clause: clause_id,
    ours: today.ours,
    theirs: today.theirs,
    is_settled: today.is_settled(),
    outcome: outcome_name(deal.outcome(clause_id)),
    moves: moves_on(deal.drafts, clause_id).map(move => MoveView(ranks, move)),
  }
}

pub data History is Json { deal: Summary, clauses: List<ClauseHistory>, swaps: List<Swap> }

fn show(caller: SignedIn<Text>, request: Request, deal: Str) -> History {
  database.read(request, state => history(state, caller, deal))
}

pub fn history(state: State, viewer: SignedIn<Text>, deal_id: Str) -> History {
  (deal, playbook) = (state.deal(viewer, deal_id), state.playbook())
  History {
    deal: Summary(deal_id, deal),
    clauses: deal.clause_ids().map(id => clause_history(deal, id, ranks_of(playbook, id))),
    swaps: swaps_in(deal.drafts, playbook),
  }
}
