// The routes with which partners bar members from a deal.
import backoff
import error
import json { Json }
import tasks
import server/http { Request, Response, SignedIn }
import server/saved_state { Tx }
import server/verbs { Verbs }
import ./roles { Partner }
import ./state { database, State }

pub fn add_routes(edit router: http.Router<Text>) {
  router.read("GET /deals/:deal/bars", list)
  router.write("PUT /deals/:deal/bars/:member", add)
  router.write("DELETE /deals/:deal/bars/:member", lift)
}

pub data BarView is Json { member: Text, set_by: Text, set_at: Moment }
pub data BarList is Json { bars: List<BarView> }

fn list(partner: Partner, deal: Str) -> BarList {
  bar_list(database.state().value, partner.caller, deal)
}

pub fn bar_list(state: State, viewer: SignedIn<Text>, deal_id: Str) -> BarList {
  bars = state.bars_on(viewer, deal_id)
  BarList {
    bars: bars.map(((member, bar)) => BarView { member, set_by: bar.set_by, set_at: bar.set_at }),
  }
}

// On a full store, other work can briefly take the memory that a bar needs: a large read, or the
// store's rewrite of its journal, which the next write has to help with. So a bar is tried again,
// for about as long as README.md says.
const retry_time = 6s
const first_delay = 100ms

// Just enough attempts for the delays between them, which double, to add up to `retry_time`.
fn max_attempts() -> Int {
  var attempts = 1, waited = 0s
  while waited < retry_time {
    waited += backoff.delay_after(attempts, first_delay, retry_time)
    attempts += 1
  }

  attempts
}

fn add(partner: Partner, request: Request, deal: Str, member: Str) -> Response {
  first_try(partner.caller, request, deal, member) catch error.Error { status: 507, .. } {
    backoff.retry(
      attempt: () => later_try(partner.caller, deal, member),
      should_retry: failure => failure.status == 507,
      max_attempts: max_attempts(),
      first_delay: first_delay,
    )
  }
}

fn first_try(caller: SignedIn<Text>, request: Request, deal_id: Str, member: Str) -> Response {
  contained(() => {
    database.write(request, caller, (state, tx) => bar(edit state, edit tx, deal_id, member))
  })
}

// A request has only one `write`. If that saved the bar after all, this changes nothing.
fn later_try(caller: SignedIn<Text>, deal_id: Str, member: Str) -> Response {
  contained(() => {
    database.change(caller, (state, tx) => bar(edit state, edit tx, deal_id, member))
  })
}

fn bar(edit state: State, edit tx: Tx, deal_id: Str, member: Str) -> Response {
  state.add_bar(edit tx, deal_id, member)
  http.empty(204)
}

// Fails with 507 if `save` runs out of memory, which would otherwise end the request.
fn contained(save: concurrent fn() -> Response fails error.Error) -> Response {
  tasks.isolated(() => save()) catch tasks.StopReport(stop) {
    if stop.reason is not :memory { fail error.new(500, "the bar's change was stopped") }
    fail error.new(507, "memory is full", code: "memory")
  }
}

fn lift(partner: Partner, request: Request, deal: Str, member: Str) -> Response {
  database.write(request, partner.caller, (state, tx) => {
    state.lift_bar(tx, deal, member)
    http.empty(204)
  })
}
