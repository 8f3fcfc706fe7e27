import ./drafts { Side }
import ./samples { exchange, three_clauses }

// The swaps, when these drafts follow a first round in which the sides are far apart.
fn swaps_after_opening(lines: List<Str>) -> List<Swap> {
  opening: List<Str> = ["ours cap=a law=a", "theirs cap=d law=d"]
  swaps_in(exchange(opening + lines), three_clauses())
}

fn cap_for_law(round: Int, drafts: [Int; 2]) -> List<Swap> {
  [Swap { round, drafts, we_conceded: ["cap"], they_conceded: ["law"] }]
}

test "concessions on different clauses in one round are a swap, whichever side begins" {
  expect swaps_after_opening(["ours cap=b law=a", "theirs cap=d law=a"]) == cap_for_law(2, [3, 4])

  they_begin = ["theirs cap=d law=d", "ours cap=a law=a", "theirs cap=d law=a", "ours cap=b law=a"]
  expect swaps_in(exchange(they_begin), three_clauses()) == cap_for_law(2, [3, 4])
}

test "a concession that's answered as the next round begins is a swap" {
  expect swaps_after_opening(["ours cap=a law=a", "theirs cap=d law=a", "ours cap=b law=a"])
    == cap_for_law(3, [4, 5])
}

test "a concession that's unanswered in the next turn isn't a swap" {
  expect swaps_in([], three_clauses()).is_empty()
  expect swaps_after_opening(["ours cap=b law=a"]).is_empty()
  expect swaps_after_opening([
    "ours cap=b law=a", "theirs cap=d law=d", "ours cap=b law=a", "theirs cap=d law=c",
  ]).is_empty()
}

test "meeting in the middle on one clause isn't a swap" {
  expect swaps_after_opening(["ours cap=b law=a", "theirs cap=c law=d"]).is_empty()
  expect swaps_after_opening(["ours cap=a law=a", "theirs cap=c law=d", "ours cap=b law=a"])
    .is_empty()
}

test "only what a side still concedes at the end of its turn is swapped" {
  expect swaps_after_opening(["ours cap=b law=a", "ours cap=a law=a", "theirs cap=d law=a"])
    .is_empty()
  expect swaps_after_opening(["ours cap=c law=a", "ours cap=b law=a", "theirs cap=d law=a"])
    == cap_for_law(2, [4, 5])

  offer: List<Str> = ["ours cap=a law=a", "theirs cap=d law=c", "ours cap=b law=a"]
  expect swaps_after_opening(offer + ["ours cap=c law=a"]) == cap_for_law(3, [4, 6])
  expect swaps_after_opening(offer + ["ours cap=a law=a"]).is_empty()
}

test "reopening a settled clause isn't swapped for anything" {
  expect swaps_after_opening(["ours cap=d law=a", "theirs cap=c law=d"]).is_empty()
  expect swaps_after_opening(["ours cap=b law=d", "theirs cap=d law=c"]).is_empty()
}

type Rank = Int where 0 <= it <= 3

// A draft, which is from the other side unless it `continues` the turn.
data Sent { continues: Bool, ranks: [Rank; 3] }

fn Side.other(self) -> Side {
  if self is :ours { :theirs } else { :ours }
}

fn drafts_from(opener: Side, all_sent: [Sent]) -> List<Draft> {
  var side = opener, made = List<Draft>()
  for sent in all_sent {
    if not made.is_empty() and not sent.continues { side = side.other() }
    ids = sent.ranks.map(rank => ["a", "b", "c", "d"][rank])
    made.push(samples.draft("{side.name} audit={ids[0]} cap={ids[1]} law={ids[2]}"))
  }

  made
}

fn exchanged(posted: [Draft]) -> List<(List<Text>, List<Text>)> {
  swaps_in(posted, three_clauses()).map(swap => (swap.we_conceded, swap.they_conceded))
}

// If the other side had sent its opening first, it would concede nothing by repeating it, and every
// round would begin one turn earlier.
test "the swaps are the same whichever side sent the first draft" (opener: Side, sent: [Sent; 12]) {
  posted = drafts_from(opener, sent)
  for at, opening in posted {
    if opening.side == opener or posted.get(at + 1)?.side == opening.side { continue }
    expect exchanged([opening] + posted) == exchanged(posted)
    return
  }
}
