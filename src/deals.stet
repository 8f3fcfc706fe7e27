// One negotiation: its drafts, whether it has ended, and its outcome on each clause.
import json { Json }
import server/store
import ./drafts { Draft, latest, latest_match, standing }
import ./names
import ./playbook { Playbook, Slug, Title }

const max_drafts = 200

// A deal's worth, in whole units of the currency that the firm reports in.
pub type Value = Int where 0 <= it

pub data Details { name: Title, kind: Slug, counterparty: Title, value: Value? = none }
pub Details is Json

// Two open deals are duplicates if they have the same key.
pub fn Details.duplicate_key(self) -> (Text, Text) { (names.key(@name), names.key(@counterparty)) }

// Its value is none if it's left out, and `some(none)` if it's to be cleared.
pub data Correction { name: Title, kind: Slug, counterparty: Title, value: Value?? = none }
pub Correction is Json

pub fn Correction.applied_to(self, earlier: Details) -> Details {
  Details {
    name: @name,
    kind: @kind,
    counterparty: @counterparty,
    value: @value else earlier.value,
  }
}

pub type Status = open | signed | abandoned

pub type Deal {
  pub details: Details,
  pub readonly status: Status = :open,
  pub readonly drafts: List<Draft> = [],
  versions: Map<Int, Int> = Map(),  // by draft number, once that number has been withdrawn
}
  // Nothing but a withdrawal loses or alters a draft.
  claim every method except [withdraw_draft] { (old @drafts).is_prefix_of(@drafts) }

  // No version comes back, so a withdrawal that has been done can't take another draft.
  claim every method {
    every number: Int {
      ((old @versions).get(number) else 1) <= (@versions.get(number) else 1)
    }
  }

  // No post is forgotten, so a repeat of it can't bring back a draft that was withdrawn.
  claim every method {
    every number: Int {
      every version: Int {
        if was_posted(old @drafts, old @versions, number, version) {
          was_posted(@drafts, @versions, number, version)
        }
      }
    }
  }

pub Deal is store.Row
pub Deal is Equal

pub type Refusal =
  | closed
  | not_next_draft(Int)  // the number that the next draft has to have
  | not_last_draft
  | other_version
  | too_many_drafts
  | no_drafts
  | unknown_position(Text)  // This and the rest hold a clause's id.
  | missing_clause(Text)
  | unsettled(Text)

pub fn Deal.new(details: Details) -> Deal { Deal { details } }

// Whether another open deal with these details would be a duplicate of this one.
pub spec fn Deal.is_open_as(self, details: Details) -> Bool {
  @status is :open
    and names.key(@details.name) == names.key(details.name)
    and names.key(@details.counterparty) == names.key(details.counterparty)
}

// Tells a draft from the withdrawn ones that had its number.
pub fn Deal.version_of(self, number: Int) -> Int { @versions.get(number) else 1 }

// Whether this draft has been posted. It may have been withdrawn since.
spec fn was_posted(drafts: [Draft], versions: Map<Int, Int>, number: Int, version: Int) -> Bool {
  current = versions.get(number) else 1
  version < current or (version == current and number <= drafts.size)
}

// The clauses that have been raised. The last draft has them all.
pub fn Deal.clause_ids(self) -> List<Text> {
  claim every id: Text {
    result.has(id) == (@drafts.last() is some(last) and last.positions.has(id))
  }

  last = @drafts.last() else return []
  last.positions.map((id, _) => "{id}").sorted()
}

pub fn Deal.has_raised(self, clause_id: Str) -> Bool {
  // The reports' claims call this too, so only this claim would notice a mistake in it.
  claim result
    == (latest(@drafts, :ours, clause_id) is not none
      or latest(@drafts, :theirs, clause_id) is not none)

  @drafts.any(draft => draft.positions.has(clause_id))
}

// The poster says which number and version the draft is, so the same post is never added twice.
pub fn Deal.add_draft(edit self, number: Int, version: Int, draft: Draft, playbook: Playbook) {
  claim succeeds
    == (old @status is :open
      and number == (old @drafts).size + 1
      and version == (old self).version_of(number)
      and number <= 200
      and (every id, position in draft.positions {
        playbook.get(id) is some(ranks) and ranks.has(position)
      })
      and ((old @drafts).last() is not some(last)
        or every id, _ in last.positions { draft.positions.has(id) }))
  claim if was_posted(old @drafts, old @versions, number, version) { fails }
  claim if succeeds { was_posted(@drafts, @versions, number, version) }
  claim identical(@drafts, if succeeds { old @drafts + [draft] } else { old @drafts })
  claim @status == old @status

  if @status is not :open { fail Refusal.closed }
  if number != @drafts.size + 1 { fail Refusal.not_next_draft(@drafts.size + 1) }
  if version != @version_of(number) { fail Refusal.other_version }
  if number > max_drafts { fail Refusal.too_many_drafts }
  for id, position in draft.positions {
    if playbook.get(id)?.find(position) is none { fail Refusal.unknown_position(id) }
  }

  // Guessing at a clause that was left out could make it look settled.
  if @clause_ids().first_where(id => not draft.positions.has(id)) is some(missing) {
    fail Refusal.missing_clause(missing)
  }

  @drafts.push(draft)
}

// Takes back the last draft, so that a mistake can be corrected.
pub fn Deal.withdraw_draft(edit self, number: Int, version: Int) {
  claim succeeds
    == (old @status is :open
      and 1 <= number == (old @drafts).size
      and version == (old self).version_of(number))
  claim if succeeds { @version_of(number) > version }
  claim identical(@drafts, if succeeds { (old @drafts)[..number - 1] } else { old @drafts })
  claim @status == old @status

  if @status is not :open { fail Refusal.closed }
  if @drafts.is_empty() or number != @drafts.size { fail Refusal.not_last_draft }
  if version != @version_of(number) { fail Refusal.other_version }
  @versions[number] = version + 1
  _ = @drafts.pop()
}

pub fn Deal.sign(edit self) {
  claim succeeds
    == (old @status is :open
      and @drafts.last() is some(last)
      and every id, _ in last.positions { latest_match(@drafts, id) })
  claim @status == if succeeds { :signed } else { old @status }
  claim identical(@drafts, old @drafts)

  if @status is not :open { fail Refusal.closed }
  if @drafts.is_empty() { fail Refusal.no_drafts }
  for id in @clause_ids() {
    if not standing(@drafts, id).is_settled() { fail Refusal.unsettled(id) }
  }

  @status = :signed
}

pub fn Deal.abandon(edit self) {
  claim succeeds == (old @status is :open)
  claim @status == if succeeds { :abandoned } else { old @status }
  claim identical(@drafts, old @drafts)

  if @status is not :open { fail Refusal.closed }
  @status = :abandoned
}

pub fn Deal.resume(edit self) {
  claim @status is :open and identical(@drafts, old @drafts)

  @status = :open
}

pub type Outcome = agreed(Text) | unfinished | abandoned

pub spec fn Deal.ending(self, clause_id: Str) -> Outcome {
  if @status is :signed
      and latest_match(@drafts, clause_id)
      and latest(@drafts, :theirs, clause_id) is some(position) {
    return :agreed(position)
  }

  if @status is :abandoned { :abandoned } else { :unfinished }
}

pub fn Deal.outcome(self, clause_id: Str) -> Outcome {
  claim result == @ending(clause_id)
  claim (result is :agreed(_)) == (@status is :signed and latest_match(@drafts, clause_id))
  claim (result is :abandoned) == (@status is :abandoned)

  // Nothing is reported as agreed that either side's last word didn't say.
  claim if result is :agreed(position) {
    latest(@drafts, :ours, clause_id) == position
      and latest(@drafts, :theirs, clause_id) == position
  }

  if @status is :abandoned { return :abandoned }
  last = standing(@drafts, clause_id)
  if @status is :signed and last.is_settled() and last.ours is some(position) {
    return :agreed(position)
  }

  :unfinished
}
