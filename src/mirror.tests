// Takes the same steps on the server and on the plain model, so that their replies can be compared.
import json
import server/scenarios { TestClient, kill, start }
import /test/bodies { deal_body, draft_body }
import ./firm { Person, hire, put_clause }
import ./model { Matter, Paper, Rankings, clause_ids }

// Everything comes from a few values, so that deals often match each other and the filters.
pub type Pick = Int where 0 <= it <= 2

const position_ids: List<Text> = ["a", "b", "c"]
const kinds: List<Text> = ["saas", "saas", "nda"]
pub const counterparties: List<Text> = ["O'Neil Ltd", "O’NEIL \u{200b} LTD", "Bolt"]
const values: List<Int?> = [none, 100, 200]

// A side's next draft. Where it picks nothing, it holds its position, or doesn't raise the clause.
pub data Edit { is_ours: Bool, picks: [Pick?; 3] }

fn Edit.paper(self, earlier: [Paper]) -> Paper {
  side = if @is_ours { "ours" } else { "theirs" }
  var positions = Map<Text, Text>()
  for at, clause in clause_ids {
    held = model.last_word(earlier, side, clause) else earlier.last()?.positions.get(clause)
    if (@picks[at].map(pick => position_ids[pick]) else held) is some(position) {
      positions[clause] = position
    }
  }

  if positions.is_empty() { positions["cap"] = "b" }
  Paper { side, positions }
}

// Two clients of the server, and what the model says that it holds. Only Pat is ever barred.
pub data Mirror {
  root: TestClient,
  pat: Person,
  rankings: Rankings = Map.of(clause_ids, id => (id, position_ids + ["d"])),
  matters: List<Matter> = [],
  barred: Set<Text> = Set(),
}

pub fn Mirror.new(root: TestClient) -> Mirror { Mirror { root, pat: hire(root, "pat", "partner") } }

// Each of these expects the server to refuse just what the model does.
fn Mirror.post(edit self, at: Int, paper: Paper) {
  edit matter = @matters[at]
  number = matter.papers.size + 1
  version = matter.version_of(number)
  expect @root.get("/deals/{matter.id}/drafts").json_at("next")
    == json.object().put("number", number).put("version", version).finish()

  body = draft_body(number, paper.side, paper.positions, version)
  reply = @root.post("/deals/{matter.id}/drafts", body)
  expect reply.status() == if matter.status == "open" { 201 } else { 409 }
  if matter.status == "open" { matter.papers.push(paper) }
}

fn Mirror.withdraw(edit self, at: Int) {
  edit matter = @matters[at]
  is_allowed = matter.status == "open" and not matter.papers.is_empty()
  number = matter.papers.size
  version = matter.version_of(number)
  reply = @root.delete("/deals/{matter.id}/drafts/{number}?version={version}")
  expect reply.status() == if is_allowed { 200 } else { 409 }
  if not is_allowed { return }
  _ = matter.papers.pop()
  matter.withdrawn.push(number)
}

fn Mirror.set_status(edit self, at: Int, action: Str, status: Str) {
  edit matter = @matters[at]
  is_ready = not matter.papers.is_empty()
    and matter.raised().all(clause => model.is_settled(matter.papers, clause))
  is_allowed = status == "open" or (matter.status == "open" and (status != "signed" or is_ready))
  expect @root.post("/deals/{matter.id}/{action}", "").status()
    == if is_allowed { 200 } else { 409 }
  if is_allowed { matter.status = status }
}

// Gives the matter these details, and returns the body that sends them.
pub fn describe(edit matter: Matter, picks: [Pick; 3], sends_value: Bool = true) -> Text {
  matter.kind = kinds[picks[0]]
  matter.counterparty = counterparties[picks[1]]
  if not sends_value {
    return deal_body(matter.name, matter.counterparty, matter.kind)
  }

  matter.value = values[picks[2]]
  deal_body(matter.name, matter.counterparty, matter.kind, some(matter.value))
}

pub type Step =
  | post(Edit)
  | withdraw
  | sign
  | settle_and_sign
  | abandon
  | resume
  | correct(picks: [Pick; 3], sends_value: Bool)
  | bar
  | lift
  | promote(clause: Pick, rank: Pick)  // moves the position after this rank to the top
  | crash

pub fn Mirror.apply(edit self, at: Int, step: Step) {
  id = copy @matters[at].id
  match step {
    :post(next) => @post(at, next.paper(@matters[at].papers))
    :withdraw => @withdraw(at)
    :sign => @set_status(at, "sign", "signed")
    :settle_and_sign => {
      last = Edit { is_ours: true, picks: [none; 3] }.paper(@matters[at].papers)
      @post(at, last)
      @post(at, Paper { ..last, side: "theirs" })
      @set_status(at, "sign", "signed")
    }
    :abandon => @set_status(at, "abandon", "abandoned")
    :resume => @set_status(at, "resume", "open")
    :correct(picks, sends_value) => {
      details = describe(edit @matters[at], picks, sends_value)
      expect @root.put("/deals/{id}", details).status() == 200
    }
    :bar => {
      expect @root.put("/deals/{id}/bars/{@pat.id}", "").status() == 204
      @barred.add(id)
    }
    :lift => {
      expect @root.delete("/deals/{id}/bars/{@pat.id}").status() == 204
      _ = @barred.swap_remove(id)
    }
    :promote(clause, rank) => {
      edit ranking = @rankings[clause_ids[clause]]
      promoted = ranking.remove(rank + 1)
      ranking.insert(0, promoted)
      expect put_clause(@root, clause_ids[clause], ranking.map(one => one[..])).status() == 200
    }
    :crash => {
      kill()
      start([])
    }
  }
}
