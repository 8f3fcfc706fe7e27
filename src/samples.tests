// A short way to write drafts in tests.
import ./deals { Deal, Details, Status }
import ./drafts { Draft, Positions, Side }
import ./playbook { Clause, ClauseId, Playbook, Position, PositionId, Slug }

fn slug(text: Str) -> Slug { Slug.of("{text}") else panic("that isn't a slug") }

// Reads a line such as "ours cap=1x law=ny".
pub fn draft(line: Str) -> Draft {
  words = line.words().list()
  var positions = Map<ClauseId, PositionId>()
  for word in words[1..] {
    (clause, position) = word.cut('=')
    positions[slug(clause)] = slug(position else "")
  }

  Draft {
    side: Side.from_name(words[0]) else panic("that isn't a side"),
    positions: Positions.of(positions) else panic("a draft needs a clause"),
    posted_by: "lee",
    posted_at: Moment.epoch(),
  }
}

pub fn exchange(lines: [Str]) -> List<Draft> { lines.map(line => draft(line)) }

// The positions are a, b, c and d, where a is the firm's favorite.
pub fn four_positions() -> Clause {
  ids: List<PositionId> = ["a", "b", "c", "d"]
  Clause { title: "Any", positions: ids.map(id => Position { id, grade: :acceptable }) }
}

pub fn three_clauses() -> Playbook {
  Map.of(["audit", "cap", "law"], id => ("{id}", four_positions().ranks()))
}

pub fn deal(lines: [Str], status: Status = :open) -> Deal {
  var made = Deal(Details { name: "Hosting", kind: "saas", counterparty: "Acme", value: 100 })
  for at, line in lines { made.add_draft(at + 1, 1, draft(line), three_clauses()) }
  match status {
    :open => {}
    :signed => made.sign()
    :abandoned => made.abandon()
  }

  made
}
