// The routes that open, list and describe deals.
import format
import json { Json }
import server/http { Request, Response, SignedIn }
import server/verbs { Verbs }
import ./deals { Correction, Deal, Details }
import ./state { database, State }
import ./views { Summary }

pub fn add_routes(edit router: http.Router<Text>) {
  router.read("GET /deals", list)
  router.write("POST /deals", open)
  router.read("GET /deals/:deal", show)
  router.write("PUT /deals/:deal", correct)
}

pub type PageSize = Int where 1 <= it <= 200
pub data Wanted is http.Query { before: Text? = none, limit: PageSize = 50 }

pub data DealList { deals: List<Summary>, next: Text? }
DealList is Json { writes_null = true }

fn list(caller: SignedIn<Text>, request: Request, wanted: Wanted) -> DealList {
  database.read(request, state => page(state, caller, wanted))
}

pub fn page(state: State, viewer: SignedIn<Text>, wanted: Wanted) -> DealList {
  ids = state.visible_ids(viewer)
    .filter(id => wanted.before is not some(cursor) or id < cursor)
    .reversed()
  DealList {
    deals: ids.first_items(wanted.limit).map(id => Summary(id, state.deal(viewer, id))),
    next: if ids.size > wanted.limit { ids[wanted.limit - 1] } else { none },
  }
}

// A deal can have bars from the start, so that there's no moment when those members could see it.
data NewDeal is Json { details: format.Flat<Details>, barred: List<Text> = [] }

fn open(caller: SignedIn<Text>, request: Request, form: NewDeal) -> Response {
  database.write(request, caller, (state, tx) => {
    id = state.add_deal(tx, form.details.value, form.barred)
    http.json_of(201, Summary(id, Deal(form.details.value)))
  })
}

fn show(caller: SignedIn<Text>, deal: Str) -> Summary {
  visible_summary(database.state().value, caller, deal)
}

pub fn visible_summary(state: State, viewer: SignedIn<Text>, deal_id: Str) -> Summary {
  Summary(deal_id, state.deal(viewer, deal_id))
}

fn correct(caller: SignedIn<Text>, request: Request, deal: Str, form: Correction) -> Response {
  database.write(request, caller, (state, tx) => {
    corrected = state.correct_deal(tx, deal, form)
    http.json_of(200, Summary(deal, corrected))
  })
}
