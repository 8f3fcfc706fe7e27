// Finds the concessions that the two sides swapped in each round.
import ./drafts { Draft, Standing }
import ./moves { kind_of }
import ./playbook { Playbook }

// A round in which we conceded on one clause and they conceded on another.
pub data Swap { round: Int, we_conceded: List<Text>, they_conceded: List<Text> }

// Every draft has to state each clause of the one before it, as a Deal's do.
pub fn swaps_in(drafts: [Draft], playbook: Playbook) -> List<Swap> {
  // A turn counts as its last draft, so what a side takes back before it's answered isn't traded.
  var turns = List<Size>()
  for at, draft in drafts {
    if drafts.get(at + 1)?.side != draft.side { turns.push(at) }
  }

  // In the first round neither side has an earlier turn to concede from.
  var swaps = List<Swap>()
  for round in 2..=turns.size / 2 {
    first = 2 * (round - 1)
    (opening, answer) = (drafts[turns[first]], drafts[turns[first + 1]])
    (earlier_opening, earlier_answer) = (drafts[turns[first - 2]], drafts[turns[first - 1]])
    by_opener = conceded(opening, earlier_opening, earlier_answer, playbook)
    by_answerer = conceded(answer, earlier_answer, opening, playbook)

    // Meeting in the middle on one clause is a compromise, and not a trade.
    if not by_opener.any(given => by_answerer.any(gained => gained != given)) { continue }
    swaps.push(match opening.side {
      :ours => Swap { round, we_conceded: by_opener, they_conceded: by_answerer }
      :theirs => Swap { round, we_conceded: by_answerer, they_conceded: by_opener }
    })
  }

  swaps
}

// The clauses on which `draft` gives ground, given each side's turn before it.
fn conceded(draft: Draft, own_last: Draft, other_last: Draft, playbook: Playbook) -> List<Text> {
  var clause_ids = List<Text>()
  for id, earlier in own_last.positions {
    position = draft.positions.get(id) else panic("a draft states every clause that's been raised")
    if position == earlier { continue }

    other =
      other_last.positions.get(id) else panic("a draft states every clause that's been raised")
    before = Standing {}.after(draft.side, earlier).after(other_last.side, other)
    ranks = playbook.get(id) else panic("the playbook keeps every clause that a draft names")
    if kind_of(ranks, before, draft.side, position) is :concession { clause_ids.push(id) }
  }

  clause_ids.sorted()
}
