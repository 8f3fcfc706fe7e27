// Plays the same negotiations on the server and on the plain model, and compares whole replies.
import json
import random
import server/scenarios { TestClient, kill, start, wait }
import /test/bodies { deal_body, draft_body }
import ./firm { Person, expect_duplicate, hire, put_clause, with_firm }
import ./model { Filter, Matter, Paper, Rankings, clause_ids }

// Everything comes from a few values, so that deals often match each other and the filters.
type Pick = Int where 0 <= it <= 2

const position_ids: List<Text> = ["a", "b", "c"]
const kinds: List<Text> = ["saas", "saas", "nda"]
const counterparties: List<Text> = ["O'Neil Ltd", "O’NEIL \u{200b} LTD", "Bolt"]
const values: List<Int?> = [none, 100, 200]

const filters: List<Filter> = [
  Filter {},
  Filter { kind: "nda" },
  Filter { counterparty: "o‘neil\u{a0}ltd" },
  Filter { min_value: 200 },
  Filter { max_value: 100 },
  Filter { kind: "saas", counterparty: "Bolt", min_value: 100, max_value: 200 },
]

// A side's next draft. Where it picks nothing, it holds its position, or doesn't raise the clause.
data Edit { is_ours: Bool, picks: [Pick?; 3] }

// Well under the limit on a deal's drafts, which deals.tests covers.
type Edits = List<Edit> where it.size <= 12

type Ending = goes_on | walks_away | they_sign
data Story { details: [Pick; 3], edits: Edits, ending: Ending, is_barred: Bool }

fn Edit.paper(self, earlier: [Paper]) -> Paper {
  side = if @is_ours { "ours" } else { "theirs" }
  var positions = Map<Text, Text>()
  for at, clause in clause_ids {
    held = model.last_word(earlier, side, clause) else earlier.last()?.positions.get(clause)
    if (@picks[at].map(pick => position_ids[pick]) else held) is some(position) {
      positions[clause] = position
    }
  }

  if positions.is_empty() { positions["cap"] = "b" }
  Paper { side, positions }
}

// Two clients of the server, and what the model says that it holds. Only Pat is ever barred.
type Firm {
  root: TestClient,
  pat: Person,
  rankings: Rankings = Map.of(clause_ids, id => (id, position_ids + ["d"])),
  matters: List<Matter> = [],
  barred: Set<Text> = Set(),
}

// Each of these expects the server to refuse just what the model does.
fn Firm.post(edit self, at: Int, paper: Paper) {
  edit matter = @matters[at]
  number = matter.papers.size + 1
  version = matter.version_of(number)
  expect @root.get("/deals/{matter.id}/drafts").json_at("next")
    == json.object().put("number", number).put("version", version).finish()

  body = draft_body(number, paper.side, paper.positions, version)
  reply = @root.post("/deals/{matter.id}/drafts", body)
  expect reply.status() == if matter.status == "open" { 201 } else { 409 }
  if matter.status == "open" { matter.papers.push(paper) }
}

fn Firm.withdraw(edit self, at: Int) {
  edit matter = @matters[at]
  is_allowed = matter.status == "open" and not matter.papers.is_empty()
  number = matter.papers.size
  version = matter.version_of(number)
  reply = @root.delete("/deals/{matter.id}/drafts/{number}?version={version}")
  expect reply.status() == if is_allowed { 200 } else { 409 }
  if not is_allowed { return }
  _ = matter.papers.pop()
  matter.withdrawn.push(number)
}

fn Firm.set_status(edit self, at: Int, action: Str, status: Str) {
  edit matter = @matters[at]
  is_ready = not matter.papers.is_empty()
    and matter.raised().all(clause => model.is_settled(matter.papers, clause))
  is_allowed = status == "open" or (matter.status == "open" and (status != "signed" or is_ready))
  expect @root.post("/deals/{matter.id}/{action}", "").status()
    == if is_allowed { 200 } else { 409 }
  if is_allowed { matter.status = status }
}

fn Matter.describe(edit self, picks: [Pick; 3], sends_value: Bool = true) -> Text {
  @kind = kinds[picks[0]]
  @counterparty = counterparties[picks[1]]
  if not sends_value { return deal_body(@name, @counterparty, @kind) }
  @value = values[picks[2]]
  deal_body(@name, @counterparty, @kind, some(@value))
}

type Step =
  | post(Edit)
  | withdraw
  | sign
  | settle_and_sign
  | abandon
  | resume
  | correct(picks: [Pick; 3], sends_value: Bool)
  | bar
  | lift
  | promote(clause: Pick, rank: Pick)  // moves the position after this rank to the top
  | crash

fn Firm.apply(edit self, at: Int, step: Step) {
  id = copy @matters[at].id
  match step {
    :post(next) => @post(at, next.paper(@matters[at].papers))
    :withdraw => @withdraw(at)
    :sign => @set_status(at, "sign", "signed")
    :settle_and_sign => {
      last = Edit { is_ours: true, picks: [none; 3] }.paper(@matters[at].papers)
      @post(at, last)
      @post(at, Paper { ..last, side: "theirs" })
      @set_status(at, "sign", "signed")
    }
    :abandon => @set_status(at, "abandon", "abandoned")
    :resume => @set_status(at, "resume", "open")
    :correct(picks, sends_value) => {
      details = @matters[at].describe(picks, sends_value)
      expect @root.put("/deals/{id}", details).status() == 200
    }
    :bar => {
      expect @root.put("/deals/{id}/bars/{@pat.id}", "").status() == 204
      @barred.add(id)
    }
    :lift => {
      expect @root.delete("/deals/{id}/bars/{@pat.id}").status() == 204
      _ = @barred.swap_remove(id)
    }
    :promote(clause, rank) => {
      edit ranking = @rankings[clause_ids[clause]]
      promoted = ranking.remove(rank + 1)
      ranking.insert(0, promoted)
      expect put_clause(@root, clause_ids[clause], ranking.map(one => one[..])).status() == 200
    }
    :crash => {
      kill()
      start([])
    }
  }
}

fn Firm.play(edit self, story: Story) {
  var matter = Matter { name: "Hosting {@matters.size}" }
  wait(1ms)  // so that it's plain which deal is newer
  details = matter.describe(story.details)
  matter.id = @root.post("/deals", details).text_at("id")
  at = @matters.size
  @matters.push(matter)

  if story.is_barred { @apply(at, :bar) }
  for next in story.edits { @apply(at, :post(next)) }
  match story.ending {
    :goes_on => {}
    :walks_away => @apply(at, :abandon)
    :they_sign => @apply(at, :settle_and_sign)
  }
}

fn query_of(filter: Filter) -> Text {
  "kind={filter.kind else ""}&counterparty={(filter.counterparty else "").percent_encode()}"
    + (if filter.min_value is some(value) { "&min_value={value}" } else { "" })
    + (if filter.max_value is some(value) { "&max_value={value}" } else { "" })
}

fn expect_reports(client: TestClient, seen: [Matter], rankings: Rankings, filter: Filter) {
  query = query_of(filter)
  expect client.get("/trades?{query}").body == model.trades(seen, rankings, filter, none, 50)
  for clause in clause_ids {
    expect client.get("/trades?{query}&clause={clause}&limit=3").body
      == model.trades(seen, rankings, filter, clause, 3)
    expect client.get("/clauses/{clause}/outcomes?{query}").body
      == model.outcomes(seen, rankings, filter, clause)
    for own in seen.filter(one => one.raised().has(clause)).last_items(5) {
      expect client.get("/deals/{own.id}/clauses/{clause}/precedents?{query}").body
        == model.precedents(seen, rankings, filter, own, clause)
    }
  }

  for own in seen.filter(one => one.status == "open").last_items(10) {
    expect client.get("/deals/{own.id}/briefing?{query}").body
      == model.briefing(seen, rankings, filter, own)
  }
}

fn Firm.expect_same(self) {
  for matter in @matters {
    expect @root.get("/deals/{matter.id}/history").body == model.history(matter, @rankings)
  }

  expect_reports(@root, @matters, @rankings, Filter {})
  unbarred = @matters.filter(matter => not @barred.has(matter.id))
  for filter in filters { expect_reports(@pat.client, unbarred, @rankings, filter) }
}

// The later steps go back to the stories' deals, which they name by number.
fn compare(stories: [Story], later: [(u8, Step)]) {
  with_firm(root => {
    var both = Firm { root, pat: hire(root, "pat", "partner") }
    for story in stories { both.play(story) }
    both.expect_same()

    for (number, step) in later { both.apply(Int(number) % stories.size, step) }
    both.expect_same()
  })
}

type LaterSteps = List<(u8, Step)> where it.size <= 30

test "the reports agree with the model" (stories: [Story; 5], later: LaterSteps) with scenarios {
  set_time_limit(5m)
  compare(stories, later)
}

fn random_edit(edit rng: random.Rng) -> Edit {
  Edit {
    is_ours: rng.below(2) == 0,
    picks: [Pick.of(rng.below(4)), Pick.of(rng.below(4)), Pick.of(rng.below(4))],
  }
}

fn random_stories(edit rng: random.Rng, count: Int) -> List<Story> {
  List.filled_by(count, i => Story {
    details: [rng.below(3), rng.below(3), rng.below(3)],
    edits: List.filled_by(i % 13, _ => random_edit(edit rng)),
    ending: Ending.all[i % 3],
    is_barred: i % 4 == 0,
  })
}

fn random_step(edit rng: random.Rng) -> Step {
  steps: List<Step> = [
    :post(random_edit(edit rng)),
    :withdraw,
    :withdraw,
    :sign,
    :settle_and_sign,
    :abandon,
    :resume,
    :resume,
    :correct([rng.below(3), rng.below(3), rng.below(3)], rng.below(2) == 0),
    :bar,
    :lift,
    :promote(rng.below(3), rng.below(3)),
  ]
  steps[rng.below(steps.size)]
}

// Few generated deals have a trade, so this has enough deals for the rarer sequences to turn up.
test "the reports agree with the model over 200 deals" with scenarios {
  set_time_limit(5m)
  var rng = random.new(1)
  stories = random_stories(edit rng, 200)
  compare(
    stories,
    List.filled_by(800, i => (u8(i / 4), if i == 400 { :crash } else { random_step(edit rng) })),
  )
}

// ## Duplicates

const names: List<Text> = ["Web hosting", " WEB  HOST\u{ad}ING ", "Support"]

// Only an opening can bar Kim.
data Naming { is_by_pat: Bool, name: Pick, counterparty: Pick, bars_kim: Bool = false }

// Opens a deal, or corrects the one at `at`.
fn Firm.save(edit self, at: Int?, naming: Naming, kim: Person) {
  client = if naming.is_by_pat { copy @pat.client } else { copy @root }
  seen = @matters.filter(one => not (naming.is_by_pat and @barred.has(one.id)))
  was = at.map(index => copy @matters[index])
  (name, counterparty) = (names[naming.name], counterparties[naming.counterparty])
  wanted = Matter { ..(was else Matter { kind: "saas" }), name, counterparty }

  wait(1ms)  // so that it's plain which deal is newer
  (method, path) = if was is none { ("POST", "/deals") } else { ("PUT", "/deals/{wanted.id}") }
  has_bars = was is none and naming.bars_kim
  barred: List<Text>? = if has_bars { [kim.id] } else { none }
  reply = client.call(method, path, deal_body(name, counterparty, barred: barred))

  if naming.is_by_pat and @barred.has(wanted.id) {
    expect reply.status() == 404
  } else if model.duplicated(seen, was, wanted) is some(original) {
    expect_duplicate(reply, original, has_bars)
  } else if at is some(index) {
    expect reply.status() == 200
    @matters[index] = wanted
  } else {
    expect reply.status() == 201
    expect kim.client.get("/deals/{reply.text_at("id")}").status()
      == if has_bars { 404 } else { 200 }
    @matters.push(Matter { ..wanted, id: reply.text_at("id") })
  }
}

type NamingStep = open(Naming) | correct(Naming) | sign | abandon | resume | bar | lift | crash

// Each step names a deal by number, though an opening and a crash don't use it.
fn compare_duplicates(steps: [(u8, NamingStep)]) {
  with_firm(root => {
    var both = Firm { root, pat: hire(root, "pat", "partner") }
    kim = hire(root, "kim")
    both.save(none, Naming { is_by_pat: false, name: 0, counterparty: 0 }, kim)
    for (number, step) in steps {
      at = Int(number) % both.matters.size
      match step {
        :open(naming) => both.save(none, naming, kim)
        :correct(naming) => both.save(at, naming, kim)
        :sign => both.apply(at, :settle_and_sign)
        :abandon => both.apply(at, :abandon)
        :resume => both.apply(at, :resume)
        :bar => both.apply(at, :bar)
        :lift => both.apply(at, :lift)
        :crash => both.apply(at, :crash)
      }

      expect root.get("/deals?limit=200").json_at("deals")
        == json.encode(both.matters.reversed().map(one => one.summary()))
    }
  })
}

type NamingSteps = List<(u8, NamingStep)> where it.size <= 40

test "duplicates are refused just as the model says" (steps: NamingSteps) with scenarios {
  set_time_limit(5m)
  compare_duplicates(steps)
}

// A short run seldom has several copies of a deal, with only the oldest of them barred.
test "duplicates are refused just as the model says over 600 steps" with scenarios {
  set_time_limit(5m)
  var rng = random.new(1)
  compare_duplicates(List.filled_by(600, _ => {
    naming = Naming {
      is_by_pat: rng.below(2) == 0,
      name: rng.below(3),
      counterparty: rng.below(3),
      bars_kim: rng.below(2) == 0,
    }

    steps: List<NamingStep> = [
      :open(naming),
      :open(naming),
      :correct(naming),
      :correct(naming),
      :sign,
      :abandon,
      :abandon,
      :resume,
      :bar,
      :lift,
    ]
    (u8(rng.below(256)), steps[rng.below(steps.size)])
  }))
}
