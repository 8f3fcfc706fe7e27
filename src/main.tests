// Tests of the whole server, which find each route by themselves.
import server/access_test { Customer }
import server/request_search
import server/scenarios
import ./firm { hire, log_in, put_clause, with_server }

with scenarios

fn set_up_firm(name: Str) -> Customer {
  root = log_in("root")
  (partner, lawyer) = (hire(root, "{name}-partner", "partner"), hire(root, "{name}-lawyer"))
  _ = put_clause(partner.client, "cap-{name}", ["1x", "2x", "none"])
  Customer { people: [root, partner.client, lawyer.client] }
}

// This fails if a generated request breaks a rule in state.stet, causes a panic or gets a 500.
test "no sequence of requests breaks a rule" (seed: request_search.Seed) {
  request_search.run(with_server, seed, set_up_firm)
}
