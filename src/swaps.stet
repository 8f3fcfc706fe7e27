// Finds the concessions that the two sides swapped.
import ./drafts { Draft }
import ./playbook { Playbook }
import ./turns { later_turns }

// A turn and the very next, in which we conceded on one clause and they conceded on another.
pub data Swap {
  round: Int,        // the later turn's
  drafts: [Int; 2],  // the number of each turn's last draft
  we_conceded: List<Text>,
  they_conceded: List<Text>,
}

// Earliest first. Every draft has to state each clause of the one before it, as a Deal's do.
pub fn swaps_in(drafts: [Draft], playbook: Playbook) -> List<Swap> {
  turns = later_turns(drafts)
  var swaps = List<Swap>(), offered = List<Text>()  // what the previous turn conceded
  for at, turn in turns {
    answered = turn.conceded(playbook)

    // Meeting in the middle on one clause is a compromise, and not a trade.
    if offered.any(given => answered.any(gained => gained != given)) {
      (we_conceded, they_conceded) = match turn.side() {
        :ours => (answered, offered)
        :theirs => (offered, answered)
      }

      swaps.push(Swap {
        round: turn.round,
        drafts: [turns[at - 1].draft_number, turn.draft_number],
        we_conceded,
        they_conceded,
      })
    }

    offered = answered
  }

  swaps
}
