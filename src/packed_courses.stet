// One clause's courses, at a few bytes each. A briefing holds those of all its clauses at once,
// and with their positions as text, a million wouldn't fit in one request's memory.
import ./courses { Choice, Course }
import ./deals { Outcome }
import ./playbook { Ranks, rank_of }
import ./totals { Case }

// A clause has up to 50 positions, and a deal up to 100 rounds.
type Rank = u8
type Rounds = u8

type PackedOutcome = agreed(Rank) | unfinished | abandoned

data PackedChoice { rank: Rank, rounds_to_settle: Rounds }

data PackedCourse {
  outcome: PackedOutcome,
  our_opening: Rank?,
  their_opening: Rank?,
  rounds_to_settle: Rounds,
  rounds_in_deal: Rounds,
  choice: PackedChoice?,
}

spec fn PackedCourse.is_within(self, ranks: Ranks) -> Bool {
  (@outcome is not :agreed(agreed) or agreed < ranks.size)
    and (@our_opening is not some(ours) or ours < ranks.size)
    and (@their_opening is not some(theirs) or theirs < ranks.size)
    and (@choice is not some(choice) or choice.rank < ranks.size)
}

pub type PackedCourses { pub readonly ranks: Ranks, packed: List<PackedCourse> = [] }
  claim every one in @packed { one.is_within(@ranks) }

pub fn PackedCourses.new(ranks: Ranks) -> PackedCourses { PackedCourses { ranks } }

pub spec fn PackedCourses.items(self) -> [Course] { @packed.map(one => unpack(one, @ranks)) }

pub fn PackedCourses.push(edit self, course: Course) {
  claim @items() == (old self).items() + [course] and @ranks == old @ranks

  @packed.push(pack(course, @ranks))
}

pub fn PackedCourses.list(self) -> List<Course> {
  claim result == @items()
  claim every course in result {
    course.choice is not some(choice) or @ranks.has(choice.position)
  }

  @packed.map(one => unpack(one, @ranks))
}

fn pack(course: Course, ranks: Ranks) -> PackedCourse {
  claim result.is_within(ranks) and unpack(result, ranks) == course

  Case { outcome, our_opening, their_opening, rounds_to_settle, rounds_in_deal } = course.case
  PackedCourse {
    outcome: match outcome {
      :agreed(position) => :agreed(u8(rank_of(ranks, position)))
      :unfinished => :unfinished
      :abandoned => :abandoned
    },
    our_opening: our_opening.map(position => u8(rank_of(ranks, position))),
    their_opening: their_opening.map(position => u8(rank_of(ranks, position))),
    rounds_to_settle: u8(rounds_to_settle),
    rounds_in_deal: u8(rounds_in_deal),
    choice: course.choice.map(choice => PackedChoice {
      rank: u8(rank_of(ranks, choice.position)),
      rounds_to_settle: u8(choice.rounds_to_settle),
    }),
  }
}

fn unpack(packed: PackedCourse, ranks: Ranks) -> Course {
  outcome: Outcome = match packed.outcome {
    :agreed(rank) => :agreed(ranks[rank])
    :unfinished => :unfinished
    :abandoned => :abandoned
  }

  Course {
    case: Case {
      outcome,
      our_opening: packed.our_opening.map(rank => ranks[rank]),
      their_opening: packed.their_opening.map(rank => ranks[rank]),
      rounds_to_settle: packed.rounds_to_settle,
      rounds_in_deal: packed.rounds_in_deal,
    },
    choice: packed.choice.map(choice => Choice {
      position: ranks[choice.rank],
      rounds_to_settle: choice.rounds_to_settle,
    }),
  }
}
