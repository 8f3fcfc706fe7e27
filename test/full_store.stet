// Fills the built server's memory with drafts, and then has a partner bar a lawyer from a deal.
import ./built
import ./filled { Firm }

fn check_bar(memory: Str, drafts: Size, id_size: Size) {
  folder = "{drafts}-drafts"
  var server = filled.start(folder, memory)
  firm = Firm(id_size)
  deal = firm.open_deal(drafts)
  firm.fill_store()
  firm.bar_lee(deal)
  firm.check_barred(deal)

  built.stop(server)
  server = filled.start(folder, "1G")
  firm.check_barred(deal)
  built.stop(server)
}

fn main() {
  check_bar("96M", drafts: 0, id_size: 40)
  check_bar("96M", drafts: 100, id_size: 1)
  check_bar("256M", drafts: 200, id_size: 1)
}
