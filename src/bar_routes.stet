// The routes with which partners bar members from a deal.
import json { Json }
import server/http { Request, Response, SignedIn }
import server/verbs { Verbs }
import ./roles { Partner }
import ./state { database, State }

pub fn add_routes(edit router: http.Router<Text>) {
  router.read("GET /deals/:deal/bars", list)
  router.write("PUT /deals/:deal/bars/:member", add)
  router.write("DELETE /deals/:deal/bars/:member", lift)
}

pub data BarView is Json { member: Text, set_by: Text, set_at: Moment }
pub data BarList is Json { bars: List<BarView> }

fn list(partner: Partner, deal: Str) -> BarList {
  bar_list(database.state().value, partner.caller, deal)
}

pub fn bar_list(state: State, viewer: SignedIn<Text>, deal: Str) -> BarList {
  bars = state.bars_on(viewer, deal)
  BarList {
    bars: bars.map(((member, bar)) => BarView { member, set_by: bar.set_by, set_at: bar.set_at }),
  }
}

fn add(partner: Partner, request: Request, deal: Str, member: Str) -> Response {
  database.write(request, partner.caller, (state, tx) => {
    state.add_bar(edit tx, deal, member)
    http.empty(204)
  })
}

fn lift(partner: Partner, request: Request, deal: Str, member: Str) -> Response {
  database.write(request, partner.caller, (state, tx) => {
    state.lift_bar(tx, deal, member)
    http.empty(204)
  })
}
