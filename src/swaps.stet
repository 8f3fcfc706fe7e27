// Finds the concessions that the two sides swapped.
import ./drafts { Draft, Standing, turn_ends }
import ./moves { kind_of }
import ./playbook { Playbook, ranks_of }

// A turn and the very next, in which we conceded on one clause and they conceded on another.
pub data Swap {
  round: Int,        // the later turn's
  drafts: [Int; 2],  // the number of each turn's last draft
  we_conceded: List<Text>,
  they_conceded: List<Text>,
}

// Earliest first. Every draft has to state each clause of the one before it, as a Deal's do.
pub fn swaps_in(drafts: [Draft], playbook: Playbook) -> List<Swap> {
  // A turn counts as its last draft, so what a side takes back before it's answered isn't traded.
  turns = turn_ends(drafts)

  // In the first round neither side has an earlier turn to concede from.
  var swaps = List<Swap>(), offered = List<Text>()  // what the previous turn conceded
  for turn in 2..turns.size {
    (previous, last) = (turns[turn - 1], turns[turn])
    answered = conceded(drafts[last], drafts[turns[turn - 2]], drafts[previous], playbook)

    // Meeting in the middle on one clause is a compromise, and not a trade.
    if offered.any(given => answered.any(gained => gained != given)) {
      (we_conceded, they_conceded) = match drafts[last].side {
        :ours => (answered, offered)
        :theirs => (offered, answered)
      }

      swaps.push(Swap {
        round: turn / 2 + 1,
        drafts: [previous + 1, last + 1],
        we_conceded,
        they_conceded,
      })
    }

    offered = answered
  }

  swaps
}

// The clauses on which `draft` gives ground, given each side's turn before it.
fn conceded(draft: Draft, own_last: Draft, other_last: Draft, playbook: Playbook) -> List<Text> {
  var clause_ids = List<Text>()
  for id, earlier in own_last.positions {
    position = draft.position_on(id)
    if position == earlier { continue }

    other = other_last.position_on(id)
    before = Standing {}.after(draft.side, earlier).after(other_last.side, other)
    ranks = ranks_of(playbook, id)
    if kind_of(ranks, before, draft.side, position) is :concession { clause_ids.push(id) }
  }

  clause_ids.sorted()
}
