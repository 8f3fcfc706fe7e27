// Checks the server's reports against a plain model, which calls none of the server's code.
import random
import server/scenarios { TestClient }
import ./firm { hire, negotiate, with_firm }

// The model has two clauses, and a position is its rank.
const clause_ids: [Str] = ["cap", "law"]
const position_ids: [Str] = ["a", "b", "c"]

type Rank = Int where 0 <= it <= 2
data Paper { is_ours: Bool, ranks: [Rank; 2] }
type Ending = goes_on | walks_away | they_sign

// Well under the limit on a deal's drafts, which deals.tests covers.
type Papers = List<Paper> where it.size <= 12

data Story { papers: Papers, ending: Ending, is_barred: Bool }

// Before they sign, we send a draft and they copy it.
fn Story.all_papers(self) -> List<Paper> {
  if @ending is not :they_sign { return @papers }
  ranks = @papers.last()?.ranks else [1, 1]
  @papers + [Paper { is_ours: true, ranks }, Paper { is_ours: false, ranks }]
}

fn play(lawyer: TestClient, story: Story) -> Text {
  lines = story.all_papers().map(paper => {
    side = if paper.is_ours { "ours" } else { "theirs" }
    "{side} cap={position_ids[paper.ranks[0]]} law={position_ids[paper.ranks[1]]}"
  })

  ending: Str? = match story.ending {
    :goes_on => none
    :walks_away => "abandon"
    :they_sign => "sign"
  }

  negotiate(lawyer, lines.map(line => line[..]), ending)
}

fn last_word(papers: [Paper], is_ours: Bool, clause: Int) -> Int? {
  paper = try papers.last_where(one => one.is_ours == is_ours)
  paper.ranks[clause]
}

fn stands(papers: [Paper], clause: Int) -> (Int?, Int?) {
  (last_word(papers, true, clause), last_word(papers, false, clause))
}

fn turn_of(papers: [Paper], at: Int) -> Int {
  var turn = 0
  for i in 0..at {
    if papers[i].is_ours != papers[i + 1].is_ours { turn += 1 }
  }

  turn
}

// The round from which the cap stood as it did at the end.
fn final_round(papers: [Paper]) -> Int {
  var at = papers.size - 1
  while stands(papers[..at], 0) == stands(papers, 0) { at -= 1 }
  turn_of(papers, at) / 2 + 1
}

// The rounds in which a side ended its turn worse off than it began it, on a disputed clause.
fn conceding_rounds(papers: [Paper], is_ours: Bool, clause: Int) -> Set<Int> {
  var found = Set<Int>(), start = 0
  for end in 1..=papers.size {
    if end < papers.size and papers[end].is_ours == papers[start].is_ours { continue }
    if last_word(papers[..start], is_ours, clause) is some(was)
        and papers[start].is_ours == is_ours {
      now = papers[end - 1].ranks[clause]
      is_disputed = last_word(papers[..start], not is_ours, clause) != was
      if is_disputed and (if is_ours { now > was } else { now < was }) {
        found.add(turn_of(papers, start) / 2)
      }
    }

    start = end
  }

  found
}

fn expect_totals(reply: scenarios.Reply, stories: [Story]) {
  expect reply.int_at("totals.deals") == stories.size
  expect reply.int_at("totals.unfinished") == stories.count(story => story.ending is :goes_on)
  expect reply.int_at("totals.abandoned") == stories.count(story => story.ending is :walks_away)

  var row = 0
  for rank, id in position_ids {
    count = stories.count(story => {
      story.ending is :they_sign and last_word(story.all_papers(), true, 0) == rank
    })

    if count == 0 { continue }
    expect reply.text_at("totals.agreed_at.{row}.position") == id
    expect reply.int_at("totals.agreed_at.{row}.deals") == count
    row += 1
  }

  expect reply.int_at("totals.agreed_at.size") == row
}

fn expect_outcomes(partner: TestClient, stories: [Story]) {
  reply = partner.get("/clauses/cap/outcomes")
  expect_totals(reply, stories.filter(story => not story.all_papers().is_empty()))

  signed = stories.filter(story => story.ending is :they_sign).map(story => story.all_papers())
  if signed.is_empty() { return }
  expect reply.int_at("totals.rounds_to_settle.fewest") == signed.map(one => final_round(one)).min()
  expect reply.int_at("totals.rounds_to_settle.most") == signed.map(one => final_round(one)).max()

  var held = 0
  for row in 0..reply.int_at("our_openings.size") {
    held += reply.int_at("our_openings.{row}.held")
  }

  expect held == signed.count(papers => {
    papers.first_where(paper => paper.is_ours)?.ranks[0] == papers[papers.size - 1].ranks[0]
  })
}

fn expect_trades(lawyer: TestClient, stories: [Story]) {
  reply = lawyer.get("/trades")
  for given, id in clause_ids {
    var reported = 0
    for row in 0..reply.int_at("trades.size") {
      if reply.text_at("trades.{row}.we_conceded") == id {
        reported += reply.int_at("trades.{row}.deals")
      }
    }

    expect reported == stories.count(story => {
      papers = story.all_papers()
      conceding_rounds(papers, true, given).has_any(conceding_rounds(papers, false, 1 - given))
    })
  }
}

fn expect_precedents(lawyer: TestClient, stories: [Story], today: List<Paper>) {
  own = play(lawyer, Story { papers: today, ending: :goes_on, is_barred: false })
  passed_through = stories.filter(story => {
    papers = story.all_papers()
    List.filled_by(papers.size, at => stands(papers[..at + 1], 0)).has(stands(today, 0))
  })

  expect_totals(lawyer.get("/deals/{own}/clauses/cap/precedents"), passed_through)
}

fn expect_reports(stories: [Story], today: [Paper]) {
  with_firm(root => {
    pat = hire(root, "pat", "partner")
    for story in stories {
      id = play(root, story)
      if story.is_barred {
        expect root.put("/deals/{id}/bars/{pat.id}", "").status() == 204
      }
    }

    visible = stories.filter(story => not story.is_barred)
    expect_outcomes(root, stories)
    expect_outcomes(pat.client, visible)
    expect_trades(root, stories)
    expect_trades(pat.client, visible)
    expect_precedents(pat.client, visible, copy today)
  })
}

test "the reports agree with the model" (stories: [Story; 4], today: [Paper; 2]) with scenarios {
  set_time_limit(5m)
  expect_reports(stories, today)
}

fn random_papers(edit rng: random.Rng, count: Int) -> List<Paper> {
  List.filled_by(count, _ => Paper {
    is_ours: rng.below(2) == 0,
    ranks: [rng.below(3), rng.below(3)],
  })
}

// Few generated deals have a trade, so this has enough deals for the rarer sequences to turn up.
test "the reports agree with the model over 200 deals" with scenarios {
  set_time_limit(5m)
  var rng = random.new(1)
  stories = List.filled_by(200, i => Story {
    papers: random_papers(edit rng, i % 13),
    ending: Ending.all[i % 3],
    is_barred: i % 4 == 0,
  })

  expect_reports(stories, random_papers(edit rng, 3))
}
