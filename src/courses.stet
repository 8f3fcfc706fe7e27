// One clause's precedents, at a few bytes each. A briefing holds those of all its clauses at once,
// and with their positions as text, a million wouldn't fit in one request's memory.
import ./deals { Outcome }
import ./options { Choice, Course }
import ./playbook { Ranks }
import ./totals { Case }

// A clause has up to 50 positions, and a deal up to 100 rounds.
type Rank = u8
type Rounds = u8

type PackedOutcome = agreed(Rank) | unfinished | abandoned

data PackedChoice { rank: Rank, rounds_to_settle: Rounds }

data Packed {
  outcome: PackedOutcome,
  our_opening: Rank?,
  their_opening: Rank?,
  rounds_to_settle: Rounds,
  rounds_in_deal: Rounds,
  choice: PackedChoice?,
}

pub type Courses { pub readonly ranks: Ranks, packed: List<Packed> = [] }

pub fn Courses.new(ranks: Ranks) -> Courses { Courses { ranks } }

pub fn Courses.push(edit self, course: Course) { @packed.push(pack(course, @ranks)) }

pub fn Courses.list(self) -> List<Course> { @packed.map(one => unpack(one, @ranks)) }

fn rank_of(position: Str, ranks: Ranks) -> Rank {
  u8(ranks.find(position) else panic("the playbook keeps every position that a draft names"))
}

fn pack(course: Course, ranks: Ranks) -> Packed {
  Case { outcome, our_opening, their_opening, rounds_to_settle, rounds_in_deal } = course.case
  Packed {
    outcome: match outcome {
      :agreed(position) => :agreed(rank_of(position, ranks))
      :unfinished => :unfinished
      :abandoned => :abandoned
    },
    our_opening: our_opening.map(position => rank_of(position, ranks)),
    their_opening: their_opening.map(position => rank_of(position, ranks)),
    rounds_to_settle: u8(rounds_to_settle),
    rounds_in_deal: u8(rounds_in_deal),
    choice: course.choice.map(choice => PackedChoice {
      rank: rank_of(choice.position, ranks),
      rounds_to_settle: u8(choice.rounds_to_settle),
    }),
  }
}

fn unpack(packed: Packed, ranks: Ranks) -> Course {
  outcome: Outcome = match packed.outcome {
    :agreed(rank) => :agreed(ranks[rank])
    :unfinished => :unfinished
    :abandoned => :abandoned
  }

  Course {
    case: Case {
      outcome,
      our_opening: packed.our_opening.map(rank => ranks[rank]),
      their_opening: packed.their_opening.map(rank => ranks[rank]),
      rounds_to_settle: packed.rounds_to_settle,
      rounds_in_deal: packed.rounds_in_deal,
    },
    choice: packed.choice.map(choice => Choice {
      position: ranks[choice.rank],
      rounds_to_settle: choice.rounds_to_settle,
    }),
  }
}
