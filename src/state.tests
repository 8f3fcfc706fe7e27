// These tests break each rule in `State.rules` on purpose. The routes never do, so nothing else
// would notice if a rule were weakened or removed.
import ./deals { Status }
import ./playbook { Position, PositionId, Title }
import ./samples

fn cap(ids: [PositionId]) -> Clause {
  Clause { title: "Cap", positions: ids.map(id => Position { id, grade: :acceptable }) }
}

fn bar() -> Bar { Bar { set_by: "pat", set_at: Moment.epoch() } }

const haggle: [Str] = ["ours cap=a", "theirs cap=d", "ours cap=d"]

fn starting_state() -> State {
  var state = State {}
  state.clauses.put("cap", cap(["low", "high"]))
  state.deals.put("open", samples.deal(["ours cap=a"]))
  state.deals.put("closed", samples.deal(["ours cap=a"], :abandoned))
  state.deals.put("long", samples.deal(haggle))
  state.bars.put(("open", "kim"), bar())
  state
}

fn is_allowed(member_id: Str, role: Role, make_edit: fn(edit State)) -> Bool {
  is_allowed_from(starting_state(), member_id, role, make_edit)
}

fn is_allowed_from(before: State, member_id: Str, role: Role, make_edit: fn(edit State)) -> Bool {
  var after = copy before, tx = saved_state.fake_tx(member_id, Moment.epoch(), role.level)
  make_edit(edit after)
  saved_state.run_rules(before, after, edit tx)
  tx.broken_rule is none
}

test "only a partner changes the playbook" {
  expect is_allowed("pat", :partner, state => state.clauses.put("law", cap(["ours"])))
  expect not is_allowed("lee", :lawyer, state => state.clauses.put("law", cap(["ours"])))
}

test "no clause or position is ever dropped" {
  expect is_allowed("pat", :partner, state => state.clauses.put("cap", cap(["high", "low"])))
  expect not is_allowed("pat", :partner, state => state.clauses.put("cap", cap(["low"])))
  expect not is_allowed("pat", :partner, state => state.clauses.remove("cap"))
}

fn with_clauses(count: Size) -> State {
  var state = State {}
  for at in 0..count { state.clauses.put("clause-{at}", cap(["low"])) }
  state
}

test "the playbook never grows past its limit" {
  count = each(499, 500, 501)
  before = with_clauses(count)
  expect is_allowed_from(before, "pat", :partner, state => state.clauses.put("law", cap(["ours"])))
    == (count == 499)
  expect is_allowed_from(before, "pat", :partner, state => state.clauses.put("clause-0", cap([
    "low", "high",
  ])))
}

fn may_become(id: Str, lines: [Str], status: Status = :open) -> Bool {
  is_allowed("pat", :partner, state => state.deals.put(id, samples.deal(lines, status)))
}

test "only an open deal's last draft is added or withdrawn" {
  expect may_become("long", haggle + ["theirs cap=c"])
  expect may_become("long", haggle[..2])

  expect not may_become("long", haggle[..1])
  expect not may_become("long", haggle[1..])
  expect not may_become("long", haggle + ["theirs cap=c", "theirs cap=c"])
  expect not may_become("long", ["ours cap=b", "theirs cap=d", "ours cap=d"])
  expect not may_become("long", ["ours cap=a", "theirs cap=d", "ours cap=c"])
  expect not may_become("long", ["ours cap=b", "theirs cap=d", "ours cap=d", "theirs cap=c"])
  expect not may_become("closed", haggle[..2], each(Status.open, Status.abandoned))
  expect not is_allowed("pat", :partner, state => state.deals.remove("long"))
}

// No other module can make a Deal that's wrongly signed, so the refusals try the rule's own test.
test "a deal is signed only with every clause settled" {
  expect may_become("long", haggle, :signed)
  expect not is_all_settled([])
  expect not is_all_settled(samples.exchange(haggle[..2]))
  expect not is_all_settled(samples.exchange(haggle + ["theirs cap=d law=a"]))
}

test "a closed deal stays as it is until a partner resumes it" {
  (resumed, rewritten) = (samples.deal(["ours cap=a"]), samples.deal(["ours cap=b"], :abandoned))
  abandoned = samples.deal(["ours cap=a"], :abandoned)
  expect is_allowed("lee", :lawyer, state => state.deals.put("open", abandoned))
  expect is_allowed("pat", :partner, state => state.deals.put("closed", resumed))
  expect not is_allowed("lee", :lawyer, state => state.deals.put("closed", resumed))
  expect not is_allowed("pat", :partner, state => state.deals.put("closed", rewritten))
  expect not is_allowed("pat", :partner, state => state.deals.remove("closed"))
}

fn named(name: Title, status: Status = :open) -> Deal {
  var deal = samples.deal(["ours cap=a"], status)
  deal.details.name = name
  deal
}

// The deals "open" and "long" start out as duplicates, named Hosting.
test "nobody opens or corrects a deal to duplicate one they see" {
  expect is_allowed("lee", :lawyer, state => state.deals.put("new", named("Support")))
  expect not is_allowed("lee", :lawyer, state => state.deals.put("new", named("hosting")))
  expect not is_allowed("lee", :lawyer, state => {
    for id in ["new", "newer"] { state.deals.put(id, named("Support")) }
  })

  expect is_allowed("lee", :lawyer, state => state.deals.put("open", named("HOSTING")))
  expect is_allowed("pat", :partner, state => state.deals.put("closed", named("Hosting")))

  var before = starting_state()
  before.deals.put("support", named("Support"))
  before.bars.put(("support", "kim"), bar())
  expect not is_allowed_from(
    before,
    "lee",
    :lawyer,
    state => state.deals.put("open", named("Support")),
  )
  expect is_allowed_from(
    before,
    "lee",
    :lawyer,
    state => state.deals.put("closed", named("Support", :abandoned)),
  )
  expect is_allowed_from(before, "kim", :lawyer, state => state.deals.put("new", named("Support")))
}

test "nobody changes a deal that they're barred from" {
  expect is_allowed("pat", :partner, state => state.deals.put("open", samples.deal([])))
  expect not is_allowed("kim", :partner, state => state.deals.put("open", samples.deal([])))
}

test "only a partner who can see a deal changes its bars, once it's open" {
  expect is_allowed("pat", :partner, state => state.bars.remove(("open", "kim")))
  expect not is_allowed("kim", :partner, state => state.bars.remove(("open", "kim")))
  expect not is_allowed("lee", :lawyer, state => state.bars.put(("open", "pat"), bar()))
  expect is_allowed("lee", :lawyer, state => {
    state.deals.put("new", named("Support"))
    state.bars.put(("new", "pat"), bar())
  })
}

test "nobody sets or lifts their own bar" {
  expect is_allowed("pat", :partner, state => state.bars.put(("open", "lee"), bar()))
  expect not is_allowed("pat", :partner, state => state.bars.put(("open", "pat"), bar()))
}

test "a code is recorded under whoever issued it" {
  expect is_allowed("ada", :admin, state => state.inviters.put("lee", "ada"))
  expect not is_allowed("ada", :admin, state => state.inviters.put("lee", "root"))
}
