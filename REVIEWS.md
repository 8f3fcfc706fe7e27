# Reviews

## 2027-01-09, of 2d1ae9a

One bug, which needs a full store, a small memory limit and a very large deal. No wrong total and no
lost draft was found.

### What was tried, on the built server
- Histories and all four reports against a separate model, over 1,200 random deals with filters, bars,
  late clauses, withdrawals and a reordered playbook. All of about 16,000 comparisons matched.
- Odd names, values, numbers and filters, and unknown or repeated JSON fields.
- Strangers, invitation codes, repeats with and without a key, 100 races of twelve openings and
  corrections for one name, and 60 of two admins demoting each other.
- Eight kills during writes, a journal cut short, a linked data folder, and two servers on one folder.
- 20,000 deals, deals of 200 drafts and 200 clauses, a full playbook, and a full store.

### Bug: on a full store, a partner can't bar anyone from a large deal
**Input.** Start with `STET_MEMORY=96M`, as test/full_store.stet does, and sign in a partner and two
lawyers. Save the clauses `c0` to `c199`, each with the positions `a` and `b`. Open a deal, and post
100 drafts that each put all 200 at `a`. Open more deals, each with one such draft, until `POST /deals`
gets 507, which takes about 2,400. Then the partner sends `PUT /deals/:deal/bars/:member` for the
first deal and one of the lawyers.

**The right answer** is 204, with the lawyer barred. NOTES.md says that "a partner can set a bar even
when the store has filled its memory", and the deal is within README.md's limits.

**What it did.** It gave 507 `memory`, on each of three tries, and set no bar. The same happened at
128M, and at 256M with 200 drafts. The partner does see the refusal, and reading that deal gets 503
while the store is full. But after a restart with more memory, the lawyer could read all of its drafts.
A deal of 60 drafts took the bar at 96M, and the largest deal took it at 512M.

### For the owner to decide
Each of these was seen. None is counted as a bug.
1. **A barred lawyer can open a second copy,** which is the open question in NOTES.md. A partner who
   saw both got the negotiation twice in the outcomes, and the copy as the original's precedent.
2. **A refused duplicate's bars are dropped without a word.** `Support` is open, with no bars. A lawyer
   opens it again with `barred: [kim]`, and is sent to the first one, which Kim can still read. The
   lawyer can't list its bars, so may carry on there believing that Kim is shut out. Should the
   refusal, or README.md, tell them to ask a partner for the bar?
3. **Some names that look alike don't match.** `Yapı Kredi` and `YAPI KREDI` are different
   counterparties, as are `İş Bankası` and `İŞ BANKASI`. So the second copy gets 201, and a filter
   misses the other spelling. A pasted zero-width space at either end of a name also gets 201, as do
   two spaces between words.
4. **Timing shows roughly how many deals are hidden.** A lawyer's `GET /deals?limit=1` took 0.3 ms in
   an empty firm, and 13 ms once they were barred from nearly 20,000 deals. It doesn't show which.
5. **A late repeat of `abandon` with no key closes a deal that a partner has resumed.** Rule 10 only
   covers posts and withdrawals. Nothing is lost, and a partner can resume it again.
6. **A full store can stop more than writes.** With one deal of 200 drafts and 200 clauses, trades and
   outcomes got 503 at 512M. At 96M, `POST /login` got 503, even after a restart, so a partner who
   wasn't signed in couldn't set a bar. Signing in worked at 128M.
7. **`GET /clauses` can fail at a size that README.md says fits.** With a full playbook of two-byte
   characters (101 MB), 18 of 120 requests got 500 `over_cpu` when two to eight ran at once. One
   caller at a time was always answered, and so were eight at 51 MB.

Three gaps that the owner has already accepted are as described: an admin can reset a lawyer's password
and sign in as them, a dismissal can leave a deal that nobody can resume, and `GET /clauses` gets 507
for a full playbook of three-byte characters.

## 2027-01-09, second review, of bd9a9c8

One new bug, which needs two people with the same name. No wrong total and no lost draft was found.
The code hasn't changed since the review above, whose bug wasn't tried again.

### What was tried, on the built server
- Data saved by the builds of 31959a8 and 7c201b4, opened by this one, rolled back, and opened again.
- Writes whose bodies arrived after the sender was dismissed, demoted, barred or given a new code.
- Inviting a name that's joined, invited, reset or dismissed, and other spellings of ids in a path.
- Names with control characters, `ß`, a final sigma, or characters that grow when they're compared.
- The data folder replaced or emptied while in use, a limit on file size, and a flipped bit in the journal.
- A store full of ordinary deals at 256M, with and without keys, before and after a kill. Bars,
  dismissals, sign-ins, withdrawals and all four reports worked.
- 24 briefings at once over 20,000 deals of 60 clauses, beside writes and bars. The slowest took 17 s.
- Paging while deals are opened, many readers of 200 deals of 100 drafts and 200 clauses, sixteen
  lawyers posting under a 200 MB playbook, and README.md's example as it's written.

### Bug: inviting a new lawyer can hand them a partner's account
**Input.** `Alex Kim` is a partner who has joined, and has barred Lee from a deal. Alex loses their
password, so an admin sends `POST /members/:member/invitation`. Before Alex uses that code, an admin
invites a new hire of the same name, with `POST /members` `{"name": "Alex Kim"}`, and hands over the
code that comes back. The new hire joins with it, and signs in.

**The right answer** to `POST /members` is 409 `taken`, as it is before the reset. README.md says that
this route "invites a lawyer", and gives another route for an existing member's code. By rule 5, a
lawyer can't change the playbook or lift a bar. This isn't the accepted gap of an admin who chooses to
sign in as someone else, since the admin here only asked for a new lawyer.

**What it did.** It gave 201, added nobody, and returned a code for the partner's account. The only
signs were the old `id` and `"role": "partner"` in that reply. The new hire read the outcomes, reordered
a clause, and lifted Lee's bar, after which Lee could read the deal. The partner's own code got 403.
The name `alex kim` did the same. Inviting the name of a partner who hasn't joined yet also returns a
code for that partner's account.

### For the owner to decide
Each of these was seen. None is counted as a bug.
1. **Abandoning a second copy doesn't take it out of the reports.** One signed negotiation and its
   abandoned copy gave 2 deals, 1 agreed and 1 abandoned. Withdrawing all of the copy's drafts first
   takes it out of the outcomes, though the trades' `deals` still counts it. README.md doesn't say so.
2. **A `PUT` replaces everything, with no check for a change in between.** Correcting a deal's name
   without `value` erased its value, which takes it out of every range of values. Reordering a clause
   without `wording` erased the wording. A correction made from an earlier reading undid a colleague's.
   Each got 200, and no route shows the old text or value.
3. **Other late repeats with no key undo later work,** as `abandon` does above. A repeated `resume`
   reopened a deal that had since been signed, so it stopped counting as agreed. A repeated lifting of
   a bar removed the one that another partner had since set.
4. **Lifting a bar gets 204 for a member who doesn't exist,** as when a name is given for an id. Setting
   one gets 400 `unknown_member`.
5. **Curly and straight apostrophes don't match.** `O’Neil`, as Word writes it, and `O'Neil` were both
   opened with the same counterparty. That's likely to be commoner than the spellings above.
