// Fills the built server's memory with drafts, for the scripts that then set bars.
import exec
import web
import ./bodies { deal_body }
import ./built_server { hire, log_in }
import ./requests { post_draft, save_clause, send, unused_name }

// Each test has a data folder of its own.
pub fn start_with_memory(folder: Str, memory: Str) -> exec.Child {
  built_server.start([
    exec.Variable { name: "DATA", value: folder },
    exec.Variable { name: "STET_MEMORY", value: memory },
  ])
}

// The lawyer Lee posts drafts, each with every clause at `position`, and the partner Pat bars Lee.
pub data BarTrial {
  pat: web.Client,
  lee: web.Client,
  lee_id: Text,
  clause_ids: List<Text>,
  position: Text,
}

// Saves 200 clauses, `c0` to `c199`, with the positions `a` and `b`. Ids are padded to `id_size`.
pub fn BarTrial.new(id_size: Size) -> BarTrial {
  root = log_in("root")
  clause_ids = List.filled_by(200, at => "c{at}".pad_start(id_size, '0'))
  position_ids = ["a", "b"].map(id => id.pad_start(id_size, '0'))
  for id in clause_ids { save_clause(root, id, position_ids) }

  (_, lee_id) = (hire(root, "pat", "partner"), hire(root, "lee", "lawyer"))
  BarTrial { pat: log_in("pat"), lee: log_in("lee"), lee_id, clause_ids, position: position_ids[0] }
}

// Returns the new deal's id.
pub fn BarTrial.open_deal(self, drafts: Size) -> Text {
  deal = requests.open_deal(@lee)
  for number in 1..=drafts {
    post_draft(@lee, deal, number, "ours", @clause_ids, @position)
  }

  deal
}

// Posts drafts until there's no room even for an empty deal.
pub fn BarTrial.fill_store(self) {
  for _ in 0..20_000 {
    _ = @open_deal(1) catch failure {
      status = send(@lee, "POST", "/deals", deal_body(unused_name())).status
      if status == 507 { return }

      // An opening gets 500 if it has to help rewrite the journal just as the store fills.
      if status is not 201 | 500 { fail failure }
    }
  }

  panic("the store never filled")
}

pub fn BarTrial.bar_lee(self, deal: Str) {
  status = send(@pat, "PUT", "/deals/{deal}/bars/{@lee_id}").status
  if status != 204 { panic("the bar got {status}") }
}

pub fn BarTrial.check_barred(self, deal: Str) {
  if send(@lee, "GET", "/deals/{deal}").status != 404 { panic("the bar isn't in force") }
}
