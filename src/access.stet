// The only way to the stored deals and bars, whose tables are private. Each function is told who is
// asking, and to someone who is barred from a deal, it's as if that deal didn't exist.
part of state

fn State.is_barred(self, member: Str, deal_id: Str) -> Bool {
  // The rules and the claims call this too, so only this claim would notice a mistake in it.
  claim result == (@bars.row((deal_id, member)) is not none)

  @bars.has((deal_id, member))
}

// Unlike `visible_deal`, this doesn't copy the deal, which a full store may have no memory for.
fn State.check_visible(self, member: Str, id: Str) {
  claim succeeds == (@deals.has(id) and not @is_barred(member, id))

  if @is_barred(member, id) or not @deals.has(id) { fail error.not_found() }
}

fn State.visible_deal(self, member: Str, id: Str) -> Deal {
  claim succeeds == (@deals.has(id) and not @is_barred(member, id))

  @check_visible(member, id)
  @deals.get(id) else panic("the deal was just found")
}

// ## Reading

// The deal, unless there's none or the member is barred from it.
pub spec fn State.deal_for(self, member: Str, id: Str) -> Deal? {
  if @bars.row((id, member)) is none { @deals.row(id) } else { none }
}

pub fn State.deal(self, viewer: SignedIn<Text>, id: Str) -> Deal {
  claim succeeds == (@deals.has(id) and not @is_barred(viewer.id, id))
  claim if succeeds { identical(@deals.row(id), some(result)) }

  @visible_deal(viewer.id, id)
}

// Every deal that a member isn't barred from, once each, with its id.
pub spec fn State.seen_by(self, member: Str) -> [(Text, Deal)] {
  @deals.entries().filter(((id, _)) => @bars.row((id, member)) is none)
}

// The deals that lists and reports cover, oldest first. Those fetch one at a time, since a firm's
// whole history may not fit in one request's memory.
pub fn State.visible_ids(self, viewer: SignedIn<Text>) -> List<Text> {
  claim result == @seen_by(viewer.id).map(((id, _)) => id)

  spec rows = @deals.entries()
  var ids = List<Text>()
  for done, id in @deals.all().keys() {
    invariant ids == rows[..done]
      .filter(((key, _)) => @bars.row((key, viewer.id)) is none)
      .map(((key, _)) => key)

    if not @is_barred(viewer.id, id) { ids.push(id) }
  }

  ids
}

// Each barred member's id, with their bar.
pub fn State.bars_on(self, viewer: SignedIn<Text>, deal_id: Str) -> List<(Text, Bar)> {
  @check_visible(viewer.id, deal_id)
  @bar_rows(deal_id)
}

fn State.bar_rows(self, deal_id: Str) -> List<(Text, Bar)> {
  claim result.strictly_sorted((a, b) => a.0 < b.0)
  claim every member: Text {
    every bar: Bar {
      result.has((member, bar)) == (@bars.row((deal_id, member)) == bar)
    }
  }

  keys = @bars.keys_in(:under(deal_id))
  prove every key in keys { key.0 == deal_id }

  keys.map(key => (key.1, @bars.get(key) else panic("the key was just found")))
}

// The open deals that these details would duplicate, oldest first. A barred one doesn't count,
// since a refusal would reveal it.
pub fn State.open_copies(self, member: Str, details: Details) -> List<Text> {
  claim result.strictly_sorted((a, b) => a < b)
  claim every id: Text {
    result.has(id) == (@deal_for(member, id) is some(deal) and deal.is_open_as(details))
  }

  ids = @deals.all_with_key(it => it.open, details.duplicate_key()).keys()
  ids.filter(id => not @is_barred(member, id))
}

// ## Changing

fn duplicate_of(id: Str, had_bars: Bool = false) -> error.Error {
  // A lawyer can't list that deal's bars, so might suppose that theirs had been set.
  message: LogLine = if had_bars {
    "This deal is already open, as {id}. No bars were set, so ask a partner to set them."
  } else {
    "This deal is already open, as {id}."
  }

  // The server made the id, so no text from outside can reach a log this way.
  error.conflict(error.any_text(message), code: "duplicate")
}

// Whether every bar is as it was, apart from this member's on this deal.
spec fn State.has_other_bars_of(self, earlier: State, deal_id: Str, member: Str) -> Bool {
  every key: (Text, Text) {
    (key.0 == deal_id and key.1 == member) or @bars.row(key) == earlier.bars.row(key)
  }
}

// Returns the new deal's id. Ids sort by time, and have no counter that would reveal other deals.
pub fn State.add_deal(edit self, tx: Tx, details: Details, barred: [Text]) -> Text {
  claim if succeeds {
    every member in barred { @bars.row((result, member)) is not none }
  }

  claim every key: (Text, Text) { (old @bars).row(key) is none or @bars.row(key) is not none }

  // Nobody opens a deal that they can see is open already.
  claim if succeeds {
    every other: Text {
      (old self).deal_for(tx.user_id, other) is not some(deal) or not deal.is_open_as(details)
    }
  }

  for member in barred { check_can_bar(tx, member) }

  // Otherwise nobody could resume the deal, or change its bars.
  if not leaves_a_partner(tx, Set.of(barred)) {
    fail error.conflict("A partner or an admin has to be able to see the deal.", code: "no_partner")
  }

  if @open_copies(tx.user_id, details).first() is some(original) {
    fail duplicate_of(original, had_bars: not barred.is_empty())
  }

  id = "{uuid.v7(tx.now, Random.bytes(16))}"
  if @is_barred(tx.user_id, id) { panic("a new id has no bars") }
  @deals.insert(id, Deal(details))
  for member in barred { @insert_bar(tx, id, member) }
  id
}

fn leaves_a_partner(tx: Tx, barred: Set<Text>) -> Bool {
  tx.members.list().items.any(member => {
    member.role >= Role.partner.level and not member.disabled and not barred.has(member.id)
  })
}

// Returns the deal as `change` left it.
pub fn State.change_deal<E>(edit self, tx: Tx, id: Str, change: fn(edit Deal) fails E) -> Deal {
  var deal = @visible_deal(tx.user_id, id)
  change(edit deal)
  @deals.put(id, deal)
  deal
}

// Returns the corrected deal. It may stay a duplicate of those that it already duplicates.
pub fn State.correct_deal(edit self, tx: Tx, id: Str, correction: Correction) -> Deal {
  claim succeeds
    == ((old self).deal_for(tx.user_id, id) is some(was)
      and (was.status is not :open or every other: Text {
        other == id
          or (old self).deal_for(tx.user_id, other) is not some(rival)
          or not rival.is_open_as(correction.applied_to(was.details))
          or rival.is_open_as(was.details)
      }))

  // What's sent is saved, and a value that's left out stays.
  claim if succeeds {
    (old @deals).row(id) is some(was)
      and @deals.row(id) is some(saved)
      and saved.status == was.status
      and saved.details.name == correction.name
      and saved.details.kind == correction.kind
      and saved.details.counterparty == correction.counterparty
      and saved.details.value
        == if correction.value is some(sent) { sent } else { was.details.value }
  }

  claim @deals.differs_only_at(old @deals, id) and identical(@bars, old @bars)
  claim if fails { identical(self, old self) }

  deal = @visible_deal(tx.user_id, id)
  details = correction.applied_to(deal.details)
  if deal.status is :open
      and details.duplicate_key() != deal.details.duplicate_key()
      and @open_copies(tx.user_id, details).first() is some(other) {
    fail duplicate_of(other)
  }

  @change_deal(tx, id, stored => stored.details = details)
}

pub fn State.add_bar(edit self, edit tx: Tx, deal_id: Str, member: Str) {
  claim if succeeds { @bars.row((deal_id, member)) is not none }
  claim @has_other_bars_of(old self, deal_id, member)

  @check_visible(tx.user_id, deal_id)
  tx.allow_when_full()  // A full store still serves reads, so a bar can't wait for room.
  check_can_bar(tx, member)

  // A repeat of one of their earlier writes would otherwise get its stored reply, which might show
  // this deal. A new deal's bars mustn't do this, since it would tell them that the deal exists.
  if not @is_barred(member, deal_id) { tx.withhold_stored_responses(member) }
  @insert_bar(tx, deal_id, member)
}

fn check_can_bar(tx: Tx, member: Str) {
  if tx.members.get(member) is none {
    fail error.bad_request("There's no such member.", code: "unknown_member")
  }

  // Otherwise a deal could end up hidden from everyone.
  if member == tx.user_id {
    fail error.conflict("You can't bar yourself.", code: "own_bar")
  }
}

fn State.insert_bar(edit self, tx: Tx, deal_id: Str, member: Str) {
  if @is_barred(member, deal_id) { return }
  @bars.insert((deal_id, member), Bar { set_by: tx.user_id, set_at: tx.now })
}

pub fn State.lift_bar(edit self, tx: Tx, deal_id: Str, member: Str) {
  claim if succeeds { @bars.row((deal_id, member)) is none }
  claim @has_other_bars_of(old self, deal_id, member)

  @check_visible(tx.user_id, deal_id)
  @bars.remove((deal_id, member))
}
