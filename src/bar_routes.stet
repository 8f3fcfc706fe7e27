// The routes with which partners bar members from a deal.
import backoff
import error
import json { Json }
import tasks
import server/http { Request, Response, SignedIn }
import server/verbs { Verbs }
import ./roles { Partner }
import ./state { database, State }

pub fn add_routes(edit router: http.Router<Text>) {
  router.read("GET /deals/:deal/bars", list)
  router.write("PUT /deals/:deal/bars/:member", add)
  router.write("DELETE /deals/:deal/bars/:member", lift)
}

pub data BarView is Json { member: Text, set_by: Text, set_at: Moment }
pub data BarList is Json { bars: List<BarView> }

fn list(partner: Partner, deal: Str) -> BarList {
  bar_list(database.state().value, partner.caller, deal)
}

pub fn bar_list(state: State, viewer: SignedIn<Text>, deal_id: Str) -> BarList {
  bars = state.bars_on(viewer, deal_id)
  BarList {
    bars: bars.map(((member, bar)) => BarView { member, set_by: bar.set_by, set_at: bar.set_at }),
  }
}

// On a full store, other work can briefly take the memory that a bar needs: a large read, or the
// store's rewrite of its journal, which the next write has to help with. So a bar is tried again.
fn add(partner: Partner, request: Request, deal: Str, member: Str) -> Response {
  contained(() => database.write(request, partner.caller, (state, tx) => {
    state.add_bar(edit tx, deal, member)
    http.empty(204)
  })) catch error.Error { status: 507, .. } {
    // A request has only one `write`. If that saved the bar after all, this changes nothing.
    backoff.retry(should_retry: failure => failure.status == 507, max_attempts: 7, attempt: () => {
      contained(() => database.change(partner.caller, (state, tx) => {
        state.add_bar(edit tx, deal, member)
        http.empty(204)
      }))
    })
  }
}

// Fails with 507 if `save` runs out of memory, which would otherwise end the request.
fn contained(save: concurrent fn() -> Response fails error.Error) -> Response {
  tasks.isolated(() => save()) catch tasks.StopReport(stop) {
    if stop.reason is not :memory { fail error.new(500, "the bar's change was stopped") }
    fail error.new(507, "memory is full", code: "memory")
  }
}

fn lift(partner: Partner, request: Request, deal: Str, member: Str) -> Response {
  database.write(request, partner.caller, (state, tx) => {
    state.lift_bar(tx, deal, member)
    http.empty(204)
  })
}
