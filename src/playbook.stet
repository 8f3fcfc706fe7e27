// The firm's playbook: for each clause, its positions from most preferred to least.
import json { Json }

// The trades report keeps a total for each pair of clauses, and those have to fit in one request.
pub const max_clauses = 500

fn is_slug(text: Str) -> Bool {
  1 <= text.size <= 40 and text.bytes.all(byte => byte is 'a'..='z' | '0'..='9' | '-')
}

// A name that has only one spelling, so that totals aren't split by case or spacing.
pub type Slug = Text where is_slug(it), "must be 1 to 40 lower-case letters, digits or hyphens"
pub type ClauseId = Slug
pub type PositionId = Slug

pub type Title = Text
  where not it.is_blank() and it.char_count() <= 200, "must have 1 to 200 characters"

pub type Wording = Text where it.char_count() <= 2_000, "must have at most 2,000 characters"

pub type Grade = preferred | acceptable | unacceptable

pub data Position { id: PositionId, grade: Grade, wording: Wording = "" }

fn is_ranked(positions: [Position]) -> Bool {
  every i in 1..positions.size { Int(positions[i - 1].grade) <= Int(positions[i].grade) }
}

fn has_distinct_ids(positions: [Position]) -> Bool {
  Set.of(positions.map(position => position.id)).size == positions.size
}

pub type Ranking = List<Position>
  where 1 <= it.size <= 50 and has_distinct_ids(it) and is_ranked(it)

pub data Clause { title: Title, positions: Ranking }

pub spec fn Clause.lists(self, id: Str) -> Bool { @positions.any(position => position.id == id) }

// A clause's positions, from the one that the firm likes best. A position's rank is its index.
pub type Ranks = List<Text>

pub fn Clause.ranks(self) -> Ranks {
  claim result.size == @positions.size and every at, id in result { id == @positions[at].id }
  claim every id: Text { result.has(id) == @lists(id) }

  @positions.map(position => "{position.id}")
}

// Drafts name positions by id, so a revision may add, reword and reorder them, but not drop one.
// Dropping only the unused ones would reveal what's used in deals that the caller can't see.
pub fn Clause.keeps_positions_of(self, earlier: Clause) -> Bool {
  // The rule on saved data calls this too, so only this claim would notice a mistake in it.
  claim result == every position in earlier.positions { @lists(position.id) }

  ranks = @ranks()
  earlier.positions.all(position => ranks.has(position.id))
}

// A position as it's sent, which may leave out its wording.
pub data SentPosition { id: PositionId, grade: Grade, wording: Wording? = none }
pub SentPosition is Json { null_is_none = false }

fn SentPosition.applied_to(self, earlier: [Position]) -> Position {
  wording = @wording else earlier.first_where(position => position.id == @id)?.wording else ""
  Position { id: @id, grade: @grade, wording }
}

// Whether a list is a Ranking doesn't depend on its wording. So this can be checked as the request
// is read, before the earlier wording has been looked up.
fn makes_ranking(sent: [SentPosition]) -> Bool {
  Ranking.of(sent.map(position => Position { id: position.id, grade: position.grade })) is not none
}

// Every Ranking is first sent as one of these, so only this needs a message.
pub type SentRanking = List<SentPosition>
  where makes_ranking(it),
    "must be 1 to 50 positions with different ids, in order from preferred to unacceptable"

pub data Revision is Json { title: Title, positions: SentRanking }

// `earlier` is the clause's positions so far, of which a new clause has none.
pub fn Revision.applied_to(self, earlier: [Position]) -> Clause {
  claim result.title == @title and result.positions.size == @positions.size

  // What's sent is saved. Wording that's left out is the position's own, or "" for a new one.
  claim every at, sent in @positions {
    saved = result.positions[at]
    saved.id == sent.id
      and saved.grade == sent.grade
      and if sent.wording is some(wording) {
        saved.wording == wording
      } else if earlier.any(was => was.id == sent.id) {
        earlier.any(was => was.id == sent.id and was.wording == saved.wording)
      } else {
        saved.wording == ""
      }
  }

  Clause { title: @title, positions: @positions.map(sent => sent.applied_to(earlier)) }
}

// Every clause's ranks, by its id. It leaves out their wording, which may not fit in one request.
pub type Playbook = Map<Text, Ranks>

// ## Looking up what a saved draft names
// No clause or position is ever dropped, so only a bug could make these panic.

// It returns a place, since a `read Ranks` would be copied each time that it's passed on.
pub fn ranks_of(playbook: Playbook, clause_id: Str) -> edit Ranks {
  playbook.get(clause_id) else panic("the playbook keeps every clause that a draft names")
}

pub fn rank_of(ranks: Ranks, position: Str) -> Size {
  ranks.find(position) else panic("the playbook keeps every position that a draft names")
}
