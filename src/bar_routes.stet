// The routes with which partners bar members from a deal.
import json { Json }
import server/http { Request, Response }
import server/verbs { Verbs }
import ./roles { Partner }
import ./state { database }

pub fn add_routes(edit router: http.Router<Text>) {
  router.read("GET /deals/:deal/bars", list)
  router.write("PUT /deals/:deal/bars/:member", add)
  router.write("DELETE /deals/:deal/bars/:member", lift)
}

data BarView is Json { member: Text, set_by: Text, set_at: Moment }
data BarList is Json { bars: List<BarView> }

fn list(partner: Partner, deal: Str) -> BarList {
  bars = database.state().bars_on(partner.caller, deal)
  BarList {
    bars: bars.map(((member, bar)) => BarView { member, set_by: bar.set_by, set_at: bar.set_at }),
  }
}

fn add(partner: Partner, request: Request, deal: Str, member: Str) -> Response {
  database.write(request, partner.caller, (state, tx) => {
    state.add_bar(edit tx, deal, member)
    http.empty(204)
  })
}

fn lift(partner: Partner, request: Request, deal: Str, member: Str) -> Response {
  database.write(request, partner.caller, (state, tx) => {
    state.lift_bar(tx, deal, member)
    http.empty(204)
  })
}
