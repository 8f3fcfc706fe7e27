// Writes clauses and deals straight to the store, before the server starts. Posting that many
// drafts would take minutes, and some of this is data that only an older build would have saved.
import server/rules
import server/saved_state
import server/store
import /src/deals { Deal, Details }
import /src/drafts { Draft, Positions, Side }
import /src/playbook { Clause, Playbook, Position, Slug, Title, Wording }
import ./requests { most_positions }

pub type State {
  clauses: store.Table<Text, Clause> = store.Table(),
  deals: store.Table<Text, Deal> = store.Table(),
}

pub State is store.Tables

pub State is saved_state.Stored {
  fn rules(_before: State, _after: State, edit _tx: saved_state.Tx) {}
}

const database = saved_state.Database<State>.new()

// A clause's id, or a position's.
fn slug(number: Int, size: Size) -> Slug {
  Slug.of(number.zero_pad(size)) else panic("digits make a slug")
}

// The sides take turns, from ours, and each draft puts every clause at the next of `ranks`.
pub data Batch {
  name: Text,
  deals: Size,
  ranks: List<Int>,
  is_signed: Bool = false,
  counterparty: Title = "Acme",
}

fn Batch.deal(self, playbook: Playbook, id_size: Size) -> Deal {
  var deal = Deal(Details { name: "Made up", kind: "saas", counterparty: @counterparty })
  for at, rank in @ranks {
    side: Side = if at % 2 == 0 { :ours } else { :theirs }
    stated = Map.of_pairs(
      List.filled_by(playbook.size, clause => (slug(clause, id_size), slug(rank, id_size)))
    )
    positions = Positions.of(stated) else panic("that's too many clauses")
    draft = Draft { side, positions, posted_by: "root", posted_at: Moment.epoch() }
    deal.add_draft(at + 1, 1, draft, playbook)
  }

  if @is_signed { deal.sign() }
  deal
}

// Each clause has the most positions allowed. Both are named by their numbers, padded with zeros to
// `id_size`. A deal's id is its batch's name and a number, as in "mine-0".
pub fn seed(clauses: Size, batches: [Batch], id_size: Size = 3, wording: Wording = "") {
  positions = List.filled_by(most_positions, rank => {
    Position { id: slug(rank, id_size), grade: :acceptable, wording }
  })

  clause = Clause { title: "Any", positions }
  playbook = Map.of_pairs(List.filled_by(clauses, at => ("{slug(at, id_size)}", clause.ranks())))
  with saved_state.Store = database.open() {
    for clause_id, _ in playbook {
      database.change(rules.no_caller(), (state, _) => state.clauses.put(clause_id, clause))
    }

    for batch in batches {
      deal = batch.deal(playbook, id_size)
      for at in 0..batch.deals {
        database.change(rules.no_caller(), (state, _) => state.deals.put("{batch.name}-{at}", deal))
      }
    }

    database.close()
  }
}
