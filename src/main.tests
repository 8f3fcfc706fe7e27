// Tests of the whole server, which find each route by themselves.
import server/access_test { Customer }
import server/request_search
import server/scenarios
import ./firm { hire, log_in, negotiate, with_firm }

with scenarios

fn set_up_firm(name: Str) -> Customer {
  root = log_in("root")
  (partner, lawyer) = (hire(root, "{name}-partner", "partner"), hire(root, "{name}-lawyer"))
  _ = negotiate(lawyer.client, ["ours cap=a", "theirs cap=a"], "sign")
  id = negotiate(lawyer.client, ["ours cap=a law=a", "theirs cap=d law=d", "ours cap=b law=a"])
  _ = lawyer.client.delete("/deals/{id}/drafts/3")
  _ = partner.client.put("/deals/{id}/bars/{lawyer.id}", "")
  Customer { people: [root, partner.client, lawyer.client] }
}

// This fails if a generated request breaks a rule in state.stet, causes a panic or gets a 500.
test "no sequence of requests breaks a rule" (seed: request_search.Seed) {
  request_search.run(scene => with_firm(_ => scene()), seed, set_up_firm)
}
