// Reconstructs what each side did from the positions in its drafts.
import ./drafts { Draft, Side, Standing, rounds }
import ./playbook { Clause }

pub type Kind =
  | offer       // a side's first position on the clause
  | acceptance  // takes the other side's position, without giving ground
  | concession  // gives ground
  | hardening   // asks for more, on a clause that's in dispute
  | reopening   // leaves a settled position, in either direction

// A draft's change to one clause. Repeating a position isn't a move.
pub data Move { draft: Int, round: Int, side: Side, before: Standing, position: Text }

pub fn Move.after(self) -> Standing { @before.after(@side, @position) }

// The moves on one clause, in order. Drafts are numbered from 1.
pub fn moves_on(drafts: [Draft], clause: Str) -> List<Move> {
  var moves = List<Move>(), before = Standing {}
  for at, round in rounds(drafts) {
    side = drafts[at].side
    position = drafts[at].positions.get(clause) else continue
    if before.of_side(side) == position { continue }
    moves.push(Move { draft: at + 1, round, side, before, position })
    before = before.after(side, position)
  }

  moves
}

// What it means for `side` to change to `position`.
pub fn kind_of(clause: Clause, before: Standing, side: Side, position: Str) -> Kind {
  claim (result is :reopening) == before.is_settled()

  // Nobody is said to concede when they've gained, or when they had no position to give up.
  claim if result is :concession {
    before.of_side(side) is some(earlier)
      and clause.rank(earlier) is some(from)
      and clause.rank(position) is some(to)
      and (if side is :ours { from < to } else { to < from })
  }

  if before.is_settled() { return :reopening }
  earlier = before.of_side(side)
  if earlier is some(from) and gives_ground(clause, side, from, position) { return :concession }
  if before.after(side, position).is_settled() { return :acceptance }
  if earlier is none { :offer } else { :hardening }
}

// The list is ranked from the firm's side, so we give ground by going down it, and they by going
// up.
fn gives_ground(clause: Clause, side: Side, from: Str, to: Str) -> Bool {
  from_rank = clause.rank(from) else panic("the playbook keeps every position that a draft names")
  to_rank = clause.rank(to) else panic("the playbook keeps every position that a draft names")
  match side {
    :ours => to_rank > from_rank
    :theirs => to_rank < from_rank
  }
}
