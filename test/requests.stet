// The requests that scripts send to the built server. Each fails if it's refused, apart from `send`
// and `try_to_save_clause`.
import json { Json }
import web
import ./bodies { PositionBody, clause_body, deal_body, draft_body }

pub fn send(api: web.Client, method: Str, path: Url, body: Str? = none) -> web.Response {
  request = web.Request { method, body: if body is some(text) { :json(text) } else { :empty } }
  :response(response) = api.send(path, request) else panic("the server didn't answer")
  response
}

pub fn put(api: web.Client, path: Url, body: Str) {
  _ = api.request(path, web.Request { method: "PUT", body: :json(body) })
}

// ## The playbook

pub const most_positions = 50

// A clause's id, or a position's.
pub fn longest_id(number: Int) -> Text { number.zero_pad(40) }

pub fn longest_ids(count: Size) -> List<Text> { List.filled_by(count, longest_id) }

pub fn save_clause(api: web.Client, clause_id: Str, position_ids: [Text], wording: Text? = none) {
  positions = position_ids.map(id => PositionBody { id, wording })
  put(api, "/clauses/{clause_id}", clause_body("Any", positions))
}

// Saves a clause that has the most positions allowed. Returns false if it's refused with 409.
pub fn try_to_save_clause(api: web.Client, clause_id: Str) -> Bool {
  save_clause(api, clause_id, longest_ids(most_positions)) catch failure {
    if failure.code != "409" { fail failure }
    return false
  }

  true
}

// ## Deals

pub fn unused_name() -> Text { "Deal {Random.below(1 << 50)}" }

data Opened is Json { id: Text }

// Returns the new deal's id.
pub fn open_deal(api: web.Client) -> Text {
  api.post_json<Opened>("/deals", deal_body(unused_name())).id
}

// The side puts all of these clauses at one position.
pub fn post_draft(
  api: web.Client,
  deal: Str,
  number: Int,
  side: Str,
  clause_ids: [Text],
  position: Str,
) {
  positions = Map.of(clause_ids, id => (id, "{position}"))
  _ = api.post("/deals/{deal}/drafts", :json(draft_body(number, side, positions)))
}

// The sides take turns, from ours, and each draft puts all of these clauses at the next of `ranks`.
// The positions are named by `longest_id`. Returns the new deal's id.
pub fn negotiate(api: web.Client, clause_ids: [Text], ranks: [Int]) -> Text {
  deal = open_deal(api)
  for at, rank in ranks {
    side = if at % 2 == 0 { "ours" } else { "theirs" }
    post_draft(api, deal, at + 1, side, clause_ids, longest_id(rank))
  }

  deal
}
