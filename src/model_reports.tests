// Compares each deal's history and all four reports, whole, with the plain model's.
import random
import server/scenarios { TestClient, wait }
import ./firm { with_firm }
import ./mirror { Edit, Mirror, Pick, Step, describe }
import ./model { Filter, Matter, Rankings, clause_ids }

const filters: List<Filter> = [
  Filter {},
  Filter { kind: "nda" },
  Filter { counterparty: "o‘neil\u{a0}ltd" },
  Filter { min_value: 200 },
  Filter { max_value: 100 },
  Filter { kind: "saas", counterparty: "Bolt", min_value: 100, max_value: 200 },
]

// Well under the limit on a deal's drafts, which deals.tests covers.
type Edits = List<Edit> where it.size <= 12

type Ending = goes_on | walks_away | they_sign
data Story { details: [Pick; 3], edits: Edits, ending: Ending, is_barred: Bool }

fn Mirror.play(edit self, story: Story) {
  var matter = Matter { name: "Hosting {@matters.size}" }
  wait(1ms)  // so that it's plain which deal is newer
  details = describe(edit matter, story.details)
  matter.id = @root.post("/deals", details).text_at("id")
  at = @matters.size
  @matters.push(matter)

  if story.is_barred { @apply(at, :bar) }
  for next in story.edits { @apply(at, :post(next)) }
  match story.ending {
    :goes_on => {}
    :walks_away => @apply(at, :abandon)
    :they_sign => @apply(at, :settle_and_sign)
  }
}

fn query_of(filter: Filter) -> Text {
  "kind={filter.kind else ""}&counterparty={(filter.counterparty else "").percent_encode()}"
    + (if filter.min_value is some(value) { "&min_value={value}" } else { "" })
    + (if filter.max_value is some(value) { "&max_value={value}" } else { "" })
}

fn expect_reports(client: TestClient, seen: [Matter], rankings: Rankings, filter: Filter) {
  query = query_of(filter)
  expect client.get("/trades?{query}").body == model.trades(seen, rankings, filter, none, 50)
  for clause in clause_ids {
    expect client.get("/trades?{query}&clause={clause}&limit=3").body
      == model.trades(seen, rankings, filter, clause, 3)
    expect client.get("/clauses/{clause}/outcomes?{query}").body
      == model.outcomes(seen, rankings, filter, clause)
    for own in seen.filter(one => one.raised().has(clause)).last_items(5) {
      expect client.get("/deals/{own.id}/clauses/{clause}/precedents?{query}").body
        == model.precedents(seen, rankings, filter, own, clause)
    }
  }

  for own in seen.filter(one => one.status == "open").last_items(10) {
    expect client.get("/deals/{own.id}/briefing?{query}").body
      == model.briefing(seen, rankings, filter, own)
  }
}

fn Mirror.expect_same(self) {
  for matter in @matters {
    expect @root.get("/deals/{matter.id}/history").body == model.history(matter, @rankings)
  }

  expect_reports(@root, @matters, @rankings, Filter {})
  unbarred = @matters.filter(matter => not @barred.has(matter.id))
  for filter in filters { expect_reports(@pat.client, unbarred, @rankings, filter) }
}

// The later steps go back to the stories' deals, which they name by number.
fn compare(stories: [Story], later: [(u8, Step)]) {
  with_firm(root => {
    var both = Mirror(root)
    for story in stories { both.play(story) }
    both.expect_same()

    for (number, step) in later { both.apply(Int(number) % stories.size, step) }
    both.expect_same()
  })
}

type LaterSteps = List<(u8, Step)> where it.size <= 30

test "the reports agree with the model" (stories: [Story; 5], later: LaterSteps) with scenarios {
  set_time_limit(5m)
  compare(stories, later)
}

fn random_edit(edit rng: random.Rng) -> Edit {
  Edit {
    is_ours: rng.below(2) == 0,
    picks: [Pick.of(rng.below(4)), Pick.of(rng.below(4)), Pick.of(rng.below(4))],
  }
}

fn random_stories(edit rng: random.Rng, count: Int) -> List<Story> {
  List.filled_by(count, i => Story {
    details: [rng.below(3), rng.below(3), rng.below(3)],
    edits: List.filled_by(i % 13, _ => random_edit(edit rng)),
    ending: Ending.all[i % 3],
    is_barred: i % 4 == 0,
  })
}

fn random_step(edit rng: random.Rng) -> Step {
  steps: List<Step> = [
    :post(random_edit(edit rng)),
    :withdraw,
    :withdraw,
    :sign,
    :settle_and_sign,
    :abandon,
    :resume,
    :resume,
    :correct([rng.below(3), rng.below(3), rng.below(3)], rng.below(2) == 0),
    :bar,
    :lift,
    :promote(rng.below(3), rng.below(3)),
  ]
  steps[rng.below(steps.size)]
}

// Few generated deals have a trade, so this has enough deals for the rarer sequences to turn up.
test "the reports agree with the model over 200 deals" with scenarios {
  set_time_limit(5m)
  var rng = random.new(1)
  stories = random_stories(edit rng, 200)
  compare(
    stories,
    List.filled_by(800, i => (u8(i / 4), if i == 400 { :crash } else { random_step(edit rng) })),
  )
}
