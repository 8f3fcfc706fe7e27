// Reconstructs what each side did from the positions in its drafts.
import ./drafts { Draft, Side, Standing, earliest, latest, round_of, rounds }
import ./playbook { Ranks, rank_of }

pub type Kind =
  | offer       // a side's first position on the clause
  | acceptance  // takes the other side's position, without giving ground
  | concession  // gives ground
  | hardening   // asks for more, on a clause that's in dispute
  | reopening   // leaves a settled position, in either direction

// A draft's change to one clause. Repeating a position isn't a move.
pub data Move { draft: Int, round: Int, side: Side, before: Standing, position: Text }

pub fn Move.after(self) -> Standing { @before.after(@side, @position) }

// Both sides' latest positions, once this many drafts had been sent.
pub spec fn stood_after(drafts: [Draft], sent: Int, clause_id: Str) -> Standing {
  if not (0 <= sent <= drafts.size) { return Standing {} }
  Standing {
    ours: latest(drafts[..sent], :ours, clause_id),
    theirs: latest(drafts[..sent], :theirs, clause_id),
  }
}

// The numbers of the drafts that changed how the clause stood, among the first `sent`.
pub spec fn changes(drafts: [Draft], sent: Int, clause_id: Str) -> [Int] {
  decreases sent
  claim every number in result { 1 <= number <= sent }
  claim every j in 0..result.size {
    every i in 0..j { result[i] < result[j] }
  }

  if sent <= 0 { return [] }
  is_change = stood_after(drafts, sent, clause_id) != stood_after(drafts, sent - 1, clause_id)
  changes(drafts, sent - 1, clause_id) + if is_change { [sent] } else { [] }
}

pub spec fn Move.is_in(self, drafts: [Draft], clause_id: Str) -> Bool {
  1 <= @draft <= drafts.size
    and @side == drafts[@draft - 1].side
    and @round == round_of(drafts, @draft)
    and @before == stood_after(drafts, @draft - 1, clause_id)
    and @after() == stood_after(drafts, @draft, clause_id)
}

// The moves on one clause, in order. Drafts are numbered from 1.
pub fn moves_on(drafts: [Draft], clause_id: Str) -> List<Move> {
  claim result.map(move => move.draft) == changes(drafts, drafts.size, clause_id)
  claim every move in result { move.is_in(drafts, clause_id) }
  claim every side: Side {
    result.first_where(move => move.side == side)?.position == earliest(drafts, side, clause_id)
  }

  var moves = List<Move>(), before = Standing {}
  for at, round in rounds(drafts) {
    invariant before == stood_after(drafts, at, clause_id)
    invariant moves.map(move => move.draft) == changes(drafts, at, clause_id)
    invariant every move in moves { move.is_in(drafts, clause_id) }
    invariant every one: Side {
      moves.first_where(move => move.side == one)?.position
        == earliest(drafts[..at], one, clause_id)
    }

    invariant every one: Side {
      (before.of_side(one) is none) == (earliest(drafts[..at], one, clause_id) is none)
    }

    side = drafts[at].side
    position = drafts[at].positions.get(clause_id) else continue
    if before.of_side(side) == position { continue }
    moves.push(Move { draft: at + 1, round, side, before, position })
    before = before.after(side, position)
  }

  moves
}

// What it means for `side` to change to `position`.
pub fn kind_of(ranks: Ranks, before: Standing, side: Side, position: Str) -> Kind {
  claim (result is :reopening) == before.is_settled()

  // Nobody is said to concede when they've gained, or when they had no position to give up.
  claim if result is :concession {
    before.of_side(side) is some(earlier)
      and ranks.find(earlier) is some(from)
      and ranks.find(position) is some(to)
      and (if side is :ours { from < to } else { to < from })
  }

  if before.is_settled() { return :reopening }
  earlier = before.of_side(side)
  if earlier is some(from) and gives_ground(ranks, side, from, position) { return :concession }
  if before.after(side, position).is_settled() { return :acceptance }
  if earlier is none { :offer } else { :hardening }
}

// The list is ranked from the firm's side, so we give ground by going down it, and they by going
// up.
pub fn gives_ground(ranks: Ranks, side: Side, from: Str, to: Str) -> Bool {
  (from_rank, to_rank) = (rank_of(ranks, from), rank_of(ranks, to))
  match side {
    :ours => to_rank > from_rank
    :theirs => to_rank < from_rank
  }
}
