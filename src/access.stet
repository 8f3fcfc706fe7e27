// The only way to the stored deals, whose table is private. Each function is told who is asking.
part of state

pub fn State.deal(self, _viewer: SignedIn<Text>, id: Str) -> Deal { error.found(@deals.get(id)) }

// Up to `limit` deals, newest first, that are older than the deal `before`.
pub fn State.deal_ids(self, _viewer: SignedIn<Text>, before: Text?, limit: Int) -> List<Text> {
  var walk = @deals.all()
  if before is some(id) { walk = walk.before(id) }
  walk.reversed().limit(limit).keys()
}

// Returns the new deal's id. Ids sort by time, and have no counter that would reveal other deals.
pub fn State.add_deal(edit self, tx: Tx, details: Details) -> Text {
  id = "{uuid.v7(tx.now, Random.bytes(16))}"
  @deals.insert(id, Deal(details))
  id
}

// Returns the deal as `change` left it.
pub fn State.change_deal<E>(edit self, _tx: Tx, id: Str, change: fn(edit Deal) fails E) -> Deal {
  var deal = error.found(@deals.get(id))
  change(edit deal)
  @deals.put(id, deal)
  deal
}
