// A plain model of what the server should reply, written from README.md and NOTES.md. It calls none
// of the server's code. model_reports.tests and model_duplicates.tests compare the two.
import json { Json }

pub const clause_ids: List<Text> = ["audit", "cap", "law"]

pub data Paper { side: Text, positions: Map<Text, Text> }

pub data Matter {
  id: Text = "",
  name: Text = "",
  kind: Text = "",
  counterparty: Text = "",
  value: Int? = none,
  status: Text = "open",
  papers: List<Paper> = [],
  withdrawn: List<Int> = [],  // the number of each paper that was taken back
}

// Each clause's positions, best first.
pub type Rankings = Map<Text, List<Text>>

// It knows the case of ASCII letters, and just the odd characters that the tests use.
fn plain(name: Str) -> Text {
  var text = name.lower_ascii()
  for invisible in ["\u{ad}", "\u{200b}", "\u{feff}"] { text = text.replace(invisible, "") }
  for quote in ["‘", "’"] { text = text.replace(quote, "'") }
  for space in ["\t", "\u{a0}", "\u{3000}"] { text = text.replace(space, " ") }
  while text.contains("  ") { text = text.replace("  ", " ") }
  text.trim()
}

pub fn is_alike(a: Str, b: Str) -> Bool { plain(a) == plain(b) }

// ## One deal

pub fn last_word(papers: [Paper], side: Str, clause: Str) -> Text? {
  papers.last_where(paper => paper.side == side)?.positions.get(clause)
}

fn stands(papers: [Paper], clause: Str) -> (Text?, Text?) {
  (last_word(papers, "ours", clause), last_word(papers, "theirs", clause))
}

pub fn is_settled(papers: [Paper], clause: Str) -> Bool {
  stands(papers, clause) is (some(ours), some(theirs)) and ours == theirs
}

pub fn Matter.raised(self) -> List<Text> {
  clause_ids.filter(clause => @papers.any(paper => paper.positions.has(clause)))
}

pub fn Matter.version_of(self, number: Int) -> Int {
  @withdrawn.count(earlier => earlier == number) + 1
}

fn indexes(papers: [Paper]) -> List<Int> { List.filled_by(papers.size, at => at) }

// Turns are numbered from 0.
fn turn_of(papers: [Paper], at: Int) -> Int {
  indexes(papers[..at]).count(i => papers[i].side != papers[i + 1].side)
}

fn round_of(papers: [Paper], at: Int) -> Int { turn_of(papers, at) / 2 + 1 }

// The indexes of the papers that changed how the clause stood.
fn changes(papers: [Paper], clause: Str) -> List<Int> {
  indexes(papers).filter(at => stands(papers[..at], clause) != stands(papers[..at + 1], clause))
}

// Whether a side is worse off after `later` than after `earlier`, on a clause that was in dispute.
fn concedes(earlier: [Paper], later: [Paper], side: Str, clause: Str, rankings: Rankings) -> Bool {
  was = rankings[clause].find(last_word(earlier, side, clause) else return false) else panic("rank")
  now = rankings[clause].find(last_word(later, side, clause) else return false) else panic("rank")
  not is_settled(earlier, clause) and (if side == "ours" { now > was } else { now < was })
}

data Move { draft: Int, round: Int, side: Text, kind: Text, from: Text?, to: Text?, settles: Bool }
Move is Json { writes_null = true }

fn moves(papers: [Paper], clause: Str, rankings: Rankings) -> List<Move> {
  changes(papers, clause).map(at => {
    (earlier, later, side) = (papers[..at], papers[..at + 1], papers[at].side)
    (from, settles) = (last_word(earlier, side, clause), is_settled(later, clause))
    kind = match (is_settled(earlier, clause), concedes(earlier, later, side, clause, rankings)) {
      (true, _) => "reopening"
      (_, true) => "concession"
      else => if settles { "acceptance" } else if from is none { "offer" } else { "hardening" }
    }

    to = last_word(later, side, clause)
    Move { draft: at + 1, round: round_of(papers, at), side, kind, from, to, settles }
  })
}

// How many papers had been sent by the end of this turn.
fn sent_by(papers: [Paper], turn: Int) -> Int {
  indexes(papers).count(at => turn_of(papers, at) <= turn)
}

// What a side conceded in this turn or the next, whichever was its own.
fn conceded_in(papers: [Paper], turn: Int, side: Str, rankings: Rankings) -> List<Text> {
  own = if papers[sent_by(papers, turn) - 1].side == side { turn } else { turn + 1 }
  (earlier, later) = (papers[..sent_by(papers, own - 1)], papers[..sent_by(papers, own)])
  clause_ids.filter(clause => concedes(earlier, later, side, clause, rankings))
}

data Swap is Json {
  round: Int,
  drafts: List<Int>,
  we_conceded: List<Text>,
  they_conceded: List<Text>,
}

fn Swap.trades(self, given: Str, gained: Str) -> Bool {
  given != gained and @we_conceded.has(given) and @they_conceded.has(gained)
}

fn swaps(papers: [Paper], rankings: Rankings) -> List<Swap> {
  if papers.is_empty() { return [] }
  List
    .filled_by(turn_of(papers, papers.size - 1), turn => Swap {
      round: round_of(papers, sent_by(papers, turn + 1) - 1),
      drafts: [sent_by(papers, turn), sent_by(papers, turn + 1)],
      we_conceded: conceded_in(papers, turn, "ours", rankings),
      they_conceded: conceded_in(papers, turn, "theirs", rankings),
    })
    .filter(swap => clause_ids.any(given => clause_ids.any(gained => swap.trades(given, gained))))
}

pub fn Matter.summary(self) -> json.RawJson {
  json.object()
    .put("id", @id)
    .put("name", @name)
    .put("kind", @kind)
    .put("counterparty", @counterparty)
    .put("value", @value)
    .put("status", @status)
    .put("drafts", @papers.size)
    .finish_raw()
}

table outcome_of(status: Str) -> Str {
  "signed"    => "agreed"
  "abandoned" => "abandoned"
  else        => "unfinished"
}

pub fn history(matter: Matter, rankings: Rankings) -> Text {
  clauses = matter.raised().map(clause => {
    (ours, theirs) = stands(matter.papers, clause)
    json.object()
      .put("clause", clause)
      .put("ours", ours)
      .put("theirs", theirs)
      .put("is_settled", is_settled(matter.papers, clause))
      .text("outcome", outcome_of(matter.status))
      .put("moves", moves(matter.papers, clause, rankings))
      .finish_raw()
  })

  json.object()
    .put("deal", matter.summary())
    .put("clauses", clauses)
    .put("swaps", swaps(matter.papers, rankings))
    .finish()
}

// ## Many deals

pub data Filter is Json {
  kind: Text? = none,
  counterparty: Text? = none,
  min_value: Int? = none,
  max_value: Int? = none,
}

fn Filter.passes(self, matter: Matter) -> Bool {
  (@kind is none or @kind == matter.kind)
    and (@counterparty is not some(name) or is_alike(name, matter.counterparty))
    and (@min_value is not some(least) or (matter.value is some(value) and value >= least))
    and (@max_value is not some(most) or (matter.value is some(value) and value <= most))
}

data Spread is Json { fewest: Int, median: F64, most: Int }

fn spread(matters: [Matter], rounds: fn([Paper]) -> Int) -> Spread? {
  counts = matters.filter(one => one.status == "signed").map(one => rounds(one.papers))
  var middle = counts.sorted()
  while middle.size > 2 { middle = copy middle[1..middle.size - 1] }
  Spread {
    fewest: try counts.min(),
    median: F64(middle.sum()) / F64(middle.size),
    most: try counts.max(),
  }
}

// The rounds from the paper at `start` to the clause's last change, or 0 if that came earlier.
fn rounds_from(start: Int, papers: [Paper], clause: Str) -> Int {
  last = changes(papers, clause).last() else panic("the clause was raised")
  if last < start { 0 } else { round_of(papers, last) - round_of(papers, start) + 1 }
}

fn signed_at(matters: [Matter], clause: Str, position: Str) -> Int {
  matters.count(
    one => one.status == "signed" and last_word(one.papers, "theirs", clause) == position
  )
}

fn totals(
  matters: [Matter],
  clause: Str,
  ranking: [Text],
  rounds: fn([Paper]) -> Int,
) -> json.RawJson {
  agreed = ranking.filter(position => signed_at(matters, clause, position) > 0)
  agreed_at = agreed.map(position => {
    is_last = ranking.last() == position
    grade = if ranking[0] == position {
      "preferred"
    } else if is_last {
      "unacceptable"
    } else {
      "acceptable"
    }

    json.object()
      .put("position", position)
      .text("grade", grade)
      .put("deals", signed_at(matters, clause, position))
      .finish_raw()
  })

  typical = agreed.filter(position => {
    ranking.all(other => signed_at(matters, clause, other) <= signed_at(matters, clause, position))
  })

  json.object()
    .put("deals", matters.size)
    .put("agreed", matters.count(one => one.status == "signed"))
    .put("unfinished", matters.count(one => one.status == "open"))
    .put("abandoned", matters.count(one => one.status == "abandoned"))
    .put("agreed_at", agreed_at)
    .put("typical", typical)
    .put("rounds_to_settle", spread(matters, rounds))
    .finish_raw()
}

fn whole_totals(matters: [Matter], clause: Str, ranking: [Text]) -> json.RawJson {
  totals(
    matters,
    clause,
    ranking,
    papers => rounds_from(changes(papers, clause)[0], papers, clause),
  )
}

fn openings(matters: [Matter], side: Str, clause: Str, ranking: [Text]) -> List<json.RawJson> {
  ranking.filter_map(position => {
    opened = matters.filter(one => {
      first = one.papers.first_where(paper => paper.side == side and paper.positions.has(clause))
      first?.positions.get(clause) == position
    })

    if opened.is_empty() { return none }
    json.object()
      .put("position", position)
      .put("held", signed_at(opened, clause, position))
      .put("totals", whole_totals(opened, clause, ranking))
      .finish_raw()
  })
}

pub fn outcomes(seen: [Matter], rankings: Rankings, filter: Filter, clause: Str) -> Text {
  matters = seen.filter(one => filter.passes(one) and one.raised().has(clause))
  json.object()
    .put("similar", filter)
    .put("totals", whole_totals(matters, clause, rankings[clause]))
    .put("rounds_to_sign", spread(matters, papers => round_of(papers, papers.size - 1)))
    .put("our_openings", openings(matters, "ours", clause, rankings[clause]))
    .put("their_openings", openings(matters, "theirs", clause, rankings[clause]))
    .finish()
}

// How many papers had been sent when the clause first stood as it does today.
fn arrival(papers: [Paper], clause: Str, today: (Text?, Text?)) -> Int? {
  indexes(papers).map(at => at + 1).first_where(sent => stands(papers[..sent], clause) == today)
}

pub fn precedents(
  seen: [Matter],
  rankings: Rankings,
  filter: Filter,
  own: Matter,
  clause: Str,
) -> Text {
  today = stands(own.papers, clause)
  matters = seen.filter(one => {
    one.id != own.id and filter.passes(one) and arrival(one.papers, clause, today) is not none
  })

  tally = totals(matters, clause, rankings[clause], papers => {
    rounds_from(arrival(papers, clause, today) else panic("it's a precedent"), papers, clause)
  })

  examples = matters.last_items(20).reversed().map(one => {
    sent = arrival(one.papers, clause, today) else panic("it's a precedent")
    later = moves(one.papers, clause, rankings).filter(move => move.draft > sent)
    json.object().put("deal", one.summary()).put("later_moves", later).finish_raw()
  })

  json.object()
    .put("similar", filter)
    .put("ours", today.0)
    .put("theirs", today.1)
    .put("totals", tally)
    .put("examples", examples)
    .finish()
}

data Trade is Json { we_conceded: Text, they_conceded: Text, deals: Int, signed: Int }

pub fn trades(
  seen: [Matter],
  rankings: Rankings,
  filter: Filter,
  clause: Str?,
  limit: Int,
) -> Text {
  swapped =
    seen.filter(one => filter.passes(one)).map(one => (one.status, swaps(one.papers, rankings)))
  var rows = List<Trade>()
  for given in clause_ids {
    for gained in clause_ids {
      traded = swapped.filter(((_, found)) => found.any(swap => swap.trades(given, gained)))
      if traded.is_empty() or (clause is some(id) and id != given and id != gained) { continue }
      signed = traded.count(((status, _)) => status == "signed")
      rows.push(Trade { we_conceded: given, they_conceded: gained, deals: traded.size, signed })
    }
  }

  rows.sort_by(row => (-row.deals, -row.signed))
  rows.truncate(limit)
  json.object().put("similar", filter).put("deals", swapped.size).put("trades", rows).finish()
}

// ## Duplicates

fn Matter.duplicates(self, other: Matter) -> Bool {
  @id != other.id
    and @status == "open"
    and other.status == "open"
    and is_alike(@name, other.name)
    and is_alike(@counterparty, other.counterparty)
}

// The id that's given in refusing to save `wanted`, if it's refused. `seen` is oldest first, and
// `was` is none for a new deal.
pub fn duplicated(seen: [Matter], was: Matter?, wanted: Matter) -> Text? {
  seen.first_where(other => {
    wanted.duplicates(other) and not (was is some(earlier) and earlier.duplicates(other))
  })?.id
}

// ## A briefing

// A turn of ours, as how many papers had been sent when it began, ended and had been answered.
data Turn { began: Int, ended: Int, answered: Int? }

fn our_turns(papers: [Paper]) -> List<Turn> {
  if papers.is_empty() { return [] }
  last = turn_of(papers, papers.size - 1)
  List
    .filled_by(last + 1, turn => Turn {
      began: sent_by(papers, turn - 1),
      ended: sent_by(papers, turn),
      answered: if turn < last { sent_by(papers, turn + 1) } else { none },
    })
    .filter(turn => papers[turn.began].side == "ours")
}

fn first_turn_from(papers: [Paper], clause: Str, today: (Text?, Text?)) -> Turn? {
  our_turns(papers).first_where(turn => stands(papers[..turn.began], clause) == today)
}

// What it would be for us to go from today's position to this one.
fn move_to(position: Str, today: (Text?, Text?), ranking: [Text]) -> Str {
  ours = today.0 else return if today.1 == position { "acceptance" } else { "offer" }
  if ours == position { return "hold" }
  if (ranking.find(position) else panic("rank")) > (ranking.find(ours) else panic("rank")) {
    return "concession"
  }

  if today.1 == position { "acceptance" } else { "hardening" }
}

fn clause_briefing(others: [Matter], own: Matter, clause: Str, ranking: [Text]) -> json.RawJson {
  today = stands(own.papers, clause)
  matters = others.filter(one => arrival(one.papers, clause, today) is not none)
  tally = totals(matters, clause, ranking, papers => {
    rounds_from(arrival(papers, clause, today) else panic("it's a precedent"), papers, clause)
  })

  options = ranking.filter_map(position => {
    taken = matters.filter(one => {
      first_turn_from(one.papers, clause, today) is some(turn)
        and last_word(one.papers[..turn.ended], "ours", clause) == position
    })

    if taken.is_empty() { return none }
    since_turn = totals(taken, clause, ranking, papers => {
      turn = first_turn_from(papers, clause, today) else panic("it took an option")
      rounds_from(turn.began, papers, clause)
    })

    json.object()
      .put("position", position)
      .text("move", move_to(position, today, ranking))
      .put("totals", since_turn)
      .finish_raw()
  })

  json.object()
    .text("clause", clause)
    .put("ours", today.0)
    .put("theirs", today.1)
    .put("totals", tally)
    .put("options", options)
    .put("no_turn", matters.count(one => first_turn_from(one.papers, clause, today) is none))
    .finish_raw()
}

fn is_in_dispute(papers: [Paper], clause: Str) -> Bool {
  stands(papers, clause) is (some(ours), some(theirs)) and ours != theirs
}

data Chance { gave: Bool, won: Bool }

fn chances(papers: [Paper], give: Str, get: Str, rankings: Rankings) -> List<Chance> {
  our_turns(papers).filter_map(turn => {
    (began, ended) = (papers[..turn.began], papers[..turn.ended])
    answered = papers[..try turn.answered]
    if not is_in_dispute(began, give) or not is_in_dispute(ended, get) { return none }
    Chance {
      gave: concedes(began, ended, "ours", give, rankings),
      won: concedes(ended, answered, "theirs", get, rankings),
    }
  })
}

data Score is Json { turns: Int, won: Int }
data Offer is Json { give: Text, get: Text, gave: Score, held: Score, extra: Int }

fn score(found: [Chance]) -> Score {
  Score { turns: found.size, won: found.count(one => one.won) }
}

fn offers(others: [Matter], own: Matter, rankings: Rankings) -> List<Offer> {
  disputed = clause_ids.filter(clause => is_in_dispute(own.papers, clause))
  var rows = List<Offer>()
  for give in disputed {
    for get in disputed.filter(clause => clause != give) {
      found = others.flat_map(one => chances(one.papers, give, get, rankings))
      gave = score(found.filter(one => one.gave))
      held = score(found.filter(one => not one.gave))
      if held.turns < 1 { continue }

      var anyway = 0
      while anyway * held.turns < gave.turns * held.won { anyway += 1 }
      rows.push(Offer { give, get, gave, held, extra: gave.won - anyway })
    }
  }

  copy rows.filter(row => row.extra >= 1).sorted_by(row => -row.extra).first_items(20)
}

pub fn briefing(seen: [Matter], rankings: Rankings, filter: Filter, own: Matter) -> Text {
  others = seen.filter(one => one.id != own.id and filter.passes(one))
  clauses = own.raised()
    .filter(clause => not is_settled(own.papers, clause))
    .map(clause => clause_briefing(others, own, clause, rankings[clause]))
  json.object()
    .put("deal", own.summary())
    .put("similar", filter)
    .put("clauses", clauses)
    .put("offers", offers(others, own, rankings))
    .finish()
}
