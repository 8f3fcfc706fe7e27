// The routes that move a negotiation along: posting its drafts, and ending it.
import json { Json }
import server/http { Request, Response, SignedIn }
import server/verbs { Verbs }
import ./deals { Deal, Refusal }
import ./drafts { Draft, Positions, Side, rounds }
import ./refusals { to_error }
import ./roles { Partner }
import ./state { database, State }
import ./views { Summary }

pub fn add_routes(edit router: http.Router<Text>) {
  router.read("GET /deals/:deal/drafts", list)
  router.write("POST /deals/:deal/drafts", post)
  router.write("DELETE /deals/:deal/drafts/:number", withdraw)
  router.write("POST /deals/:deal/sign", sign)
  router.write("POST /deals/:deal/abandon", abandon)
  router.write("POST /deals/:deal/resume", resume)
}

pub data DraftView is Json {
  number: Int,
  version: Int,
  round: Int,
  side: Side,
  positions: Positions,
  posted_by: Text,
  posted_at: Moment,
}

// What the next post has to name.
pub data NextDraft { number: Int, version: Int }

pub data DraftList is Json { drafts: List<DraftView>, next: NextDraft }

fn list(caller: SignedIn<Text>, request: Request, deal: Str) -> DraftList {
  database.read(request, state => visible_drafts(state, caller, deal))
}

pub fn visible_drafts(state: State, viewer: SignedIn<Text>, deal_id: Str) -> DraftList {
  DraftList(state.deal(viewer, deal_id))
}

fn DraftList.new(deal: Deal) -> DraftList {
  var views = List<DraftView>()
  for at, round in rounds(deal.drafts) {
    Draft { side, positions, posted_by, posted_at } = deal.drafts[at]
    (number, version) = (at + 1, deal.version_of(at + 1))
    views.push(DraftView { number, version, round, side, positions, posted_by, posted_at })
  }

  next = deal.drafts.size + 1
  DraftList { drafts: views, next: NextDraft { number: next, version: deal.version_of(next) } }
}

data DraftForm is Json { number: Int, version: Int = 1, side: Side, positions: Positions }

fn post(caller: SignedIn<Text>, request: Request, deal: Str, form: DraftForm) -> Response {
  database.write(request, caller, (state, tx) => {
    playbook = state.playbook()
    draft = Draft {
      side: form.side,
      positions: form.positions,
      posted_by: tx.user_id,
      posted_at: tx.now,
    }

    changed = state.change_deal(tx, deal, stored => {
      stored.add_draft(form.number, form.version, draft, playbook) catch refusal {
        fail to_error(refusal)
      }
    })

    http.json_of(201, Summary(deal, changed))
  })
}

data Withdrawal is http.Query { version: Int = 1 }

fn withdraw(
  caller: SignedIn<Text>,
  request: Request,
  deal: Str,
  number: Int,
  wanted: Withdrawal,
) -> Response {
  apply(caller, request, deal, stored => stored.withdraw_draft(number, wanted.version))
}

fn sign(caller: SignedIn<Text>, request: Request, deal: Str) -> Response {
  apply(caller, request, deal, stored => stored.sign())
}

fn abandon(caller: SignedIn<Text>, request: Request, deal: Str) -> Response {
  apply(caller, request, deal, stored => stored.abandon())
}

fn resume(partner: Partner, request: Request, deal: Str) -> Response {
  apply(partner.caller, request, deal, stored => stored.resume())
}

inline fn apply(
  caller: SignedIn<Text>,
  request: Request,
  deal_id: Str,
  change: pure fn(edit Deal) fails Refusal,
) -> Response {
  database.write(request, caller, (state, tx) => {
    changed = state.change_deal(tx, deal_id, stored => {
      change(edit stored) catch refusal { fail to_error(refusal) }
    })

    http.json_of(200, Summary(deal_id, changed))
  })
}
