// Fills the built server's memory with drafts, and then has a partner bar a lawyer from a deal.
import ./built_server { stop }
import ./full_memory { BarTrial, start_with_memory }

fn check_bar(memory: Str, drafts: Size, id_size: Size) {
  folder = "{drafts}-drafts"
  var server = start_with_memory(folder, memory)
  trial = BarTrial(id_size)
  deal = trial.open_deal(drafts)
  trial.fill_store()
  trial.bar_lee(deal)
  trial.check_barred(deal)

  stop(server)
  server = start_with_memory(folder, "1G")
  trial.check_barred(deal)
  stop(server)
}

fn main() {
  check_bar("96M", drafts: 0, id_size: 40)
  check_bar("96M", drafts: 100, id_size: 1)
  check_bar("256M", drafts: 200, id_size: 1)
}
