// Plays the same negotiations on the server and on the plain model, and compares whole replies.
import arrays
import json
import random
import server/scenarios { TestClient, wait }
import ./firm { Person, hire, with_firm }
import ./model { Filter, Matter, Paper, Rankings, clause_ids }

// Everything comes from a few values, so that deals often match each other and the filters.
type Pick = Int where 0 <= it <= 2

const position_ids: List<Text> = ["a", "b", "c"]
const kinds: List<Text> = ["saas", "saas", "nda"]
const counterparties: List<Text> = ["Acme", "ACME", "Bolt"]
const values: List<Int?> = [none, 100, 200]

const filters: List<Filter> = [
  Filter {},
  Filter { kind: "nda" },
  Filter { counterparty: "acme" },
  Filter { min_value: 200 },
  Filter { max_value: 100 },
  Filter { kind: "saas", counterparty: "Bolt", min_value: 100, max_value: 200 },
]

// A side's next draft. Where it picks nothing, it holds its position, or doesn't raise the clause.
data Edit { is_ours: Bool, picks: [Pick?; 3] }

// Well under the limit on a deal's drafts, which deals.tests covers.
type Edits = List<Edit> where it.size <= 12

type Ending = goes_on | walks_away | they_sign
data Story { details: [Pick; 3], edits: Edits, ending: Ending, is_barred: Bool }

fn Edit.paper(self, earlier: [Paper]) -> Paper {
  side = if @is_ours { "ours" } else { "theirs" }
  var positions = Map<Text, Text>()
  for at, clause in clause_ids {
    held = model.last_word(earlier, side, clause) else earlier.last()?.positions.get(clause)
    if (@picks[at].map(pick => position_ids[pick]) else held) is some(position) {
      positions[clause] = position
    }
  }

  if positions.is_empty() { positions["cap"] = "b" }
  Paper { side, positions }
}

// Two clients of the server, and what the model says that it holds. Only Pat is ever barred.
type Firm {
  root: TestClient,
  pat: Person,
  rankings: Rankings = Map.of(clause_ids, id => (id, position_ids + ["d"])),
  matters: List<Matter> = [],
  barred: Set<Text> = Set(),
}

fn Firm.post(edit self, at: Int, paper: Paper) {
  edit matter = @matters[at]
  form = json.object().put("number", matter.papers.size + 1).put("side", paper.side)
  reply = @root.post("/deals/{matter.id}/drafts", form.put("positions", paper.positions).finish())
  expect reply.status() == 201
  matter.papers.push(paper)
}

fn Firm.close(edit self, at: Int, action: Str, status: Str) {
  expect @root.post("/deals/{@matters[at].id}/{action}", "").status() == 200
  @matters[at].status = status
}

fn Firm.play(edit self, story: Story) {
  [kind, counterparty, value] = story.details
  var matter = Matter {
    id: "",
    kind: kinds[kind],
    counterparty: counterparties[counterparty],
    value: values[value],
  }

  form = json.object()
    .put("name", "Hosting")
    .put("kind", matter.kind)
    .put("counterparty", matter.counterparty)
    .put("value", matter.value)
  wait(1ms)  // so that it's plain which deal is newer
  matter.id = @root.post("/deals", form.finish()).text_at("id")
  if story.is_barred {
    expect @root.put("/deals/{matter.id}/bars/{@pat.id}", "").status() == 204
    @barred.add(matter.id)
  }

  at = @matters.size
  @matters.push(matter)
  for next in story.edits { @post(at, next.paper(@matters[at].papers)) }
  match story.ending {
    :goes_on => {}
    :walks_away => @close(at, "abandon", "abandoned")
    :they_sign => {
      last = Edit { is_ours: true, picks: [none; 3] }.paper(@matters[at].papers)
      @post(at, last)
      @post(at, Paper { ..last, side: "theirs" })
      @close(at, "sign", "signed")
    }
  }
}

fn query_of(filter: Filter) -> Text {
  "kind={filter.kind else ""}&counterparty={filter.counterparty else ""}"
    + (if filter.min_value is some(value) { "&min_value={value}" } else { "" })
    + (if filter.max_value is some(value) { "&max_value={value}" } else { "" })
}

fn expect_reports(client: TestClient, seen: [Matter], rankings: Rankings, filter: Filter) {
  query = query_of(filter)
  expect client.get("/trades?{query}").body == model.trades(seen, rankings, filter, none, 50)
  for clause in clause_ids {
    expect client.get("/trades?{query}&clause={clause}&limit=3").body
      == model.trades(seen, rankings, filter, clause, 3)
    expect client.get("/clauses/{clause}/outcomes?{query}").body
      == model.outcomes(seen, rankings, filter, clause)
    for own in seen.filter(one => one.raised().has(clause)).last_items(5) {
      expect client.get("/deals/{own.id}/clauses/{clause}/precedents?{query}").body
        == model.precedents(seen, rankings, filter, own, clause)
    }
  }
}

fn Firm.expect_same(self) {
  for matter in @matters {
    expect @root.get("/deals/{matter.id}/history").body == model.history(matter, @rankings)
  }

  expect_reports(@root, @matters, @rankings, Filter {})
  unbarred = @matters.filter(matter => not @barred.has(matter.id))
  for filter in filters { expect_reports(@pat.client, unbarred, @rankings, filter) }
}

fn compare(stories: [Story]) {
  with_firm(root => {
    var both = Firm { root, pat: hire(root, "pat", "partner") }
    for story in stories { both.play(story) }
    both.expect_same()
  })
}

test "the reports agree with the model" (stories: [Story; 5]) with scenarios {
  set_time_limit(5m)
  compare(stories)
}

fn random_edit(edit rng: random.Rng) -> Edit {
  Edit { is_ours: rng.below(2) == 0, picks: arrays.map([0; 3], _ => Pick.of(rng.below(4))) }
}

fn random_stories(edit rng: random.Rng, count: Int) -> List<Story> {
  List.filled_by(count, i => Story {
    details: [rng.below(3), rng.below(3), rng.below(3)],
    edits: List.filled_by(i % 13, _ => random_edit(edit rng)),
    ending: Ending.all[i % 3],
    is_barred: i % 4 == 0,
  })
}

// Few generated deals have a trade, so this has enough deals for the rarer sequences to turn up.
test "the reports agree with the model over 200 deals" with scenarios {
  set_time_limit(5m)
  var rng = random.new(1)
  compare(random_stories(edit rng, 200))
}
