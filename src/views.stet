// How a deal and a move are shown, in every reply that has one.
import json { Json }
import ./deals { Deal, Details, Status }
import ./drafts { Side }
import ./moves { Kind, Move, kind_of }
import ./playbook { Ranks }

pub data Summary {
  id: Text,
  name: Text,
  kind: Text,
  counterparty: Text,
  value: Int?,
  status: Status,
  drafts: Int,
}

pub Summary is Json { writes_null = true }

pub fn Summary.new(id: Str, deal: Deal) -> Summary {
  Details { name, kind, counterparty, value } = deal.details
  Summary { id, name, kind, counterparty, value, status: deal.status, drafts: deal.drafts.size }
}

pub data MoveView {
  draft: Int,
  round: Int,
  side: Side,
  kind: Kind,
  from: Text?,
  to: Text,
  settles: Bool,
}

pub MoveView is Json { writes_null = true }

pub fn MoveView.new(ranks: Ranks, move: Move) -> MoveView {
  MoveView {
    draft: move.draft,
    round: move.round,
    side: move.side,
    kind: kind_of(ranks, move.before, move.side, move.position),
    from: move.before.of_side(move.side),
    to: move.position,
    settles: move.after().is_settled(),
  }
}
