# Reviews

## 2027-01-09, of 2d1ae9a

One bug, which needs a full store, a small memory limit and a very large deal. No wrong total and no
lost draft was found.

### What was tried, on the built server
- Histories and all four reports against a separate model, over 1,200 random deals with filters, bars,
  late clauses, withdrawals and a reordered playbook. All of about 16,000 comparisons matched.
- Odd names, values, numbers and filters, and unknown or repeated JSON fields.
- Strangers, invitation codes, repeats with and without a key, 100 races of twelve openings and
  corrections for one name, and 60 of two admins demoting each other.
- Eight kills during writes, a journal cut short, a linked data folder, and two servers on one folder.
- 20,000 deals, deals of 200 drafts and 200 clauses, a full playbook, and a full store.

### Bug: on a full store, a partner can't bar anyone from a large deal
**Input.** Start with `STET_MEMORY=96M`, as test/full_store.stet does, and sign in a partner and two
lawyers. Save the clauses `c0` to `c199`, each with the positions `a` and `b`. Open a deal, and post
100 drafts that each put all 200 at `a`. Open more deals, each with one such draft, until `POST /deals`
gets 507, which takes about 2,400. Then the partner sends `PUT /deals/:deal/bars/:member` for the
first deal and one of the lawyers.

**The right answer** is 204, with the lawyer barred. NOTES.md says that "a partner can set a bar even
when the store has filled its memory", and the deal is within README.md's limits.

**What it did.** It gave 507 `memory`, on each of three tries, and set no bar. The same happened at
128M, and at 256M with 200 drafts. The partner does see the refusal, and reading that deal gets 503
while the store is full. But after a restart with more memory, the lawyer could read all of its drafts.
A deal of 60 drafts took the bar at 96M, and the largest deal took it at 512M.

### For the owner to decide
Each of these was seen. None is counted as a bug.
1. **A barred lawyer can open a second copy,** which is the open question in NOTES.md. A partner who
   saw both got the negotiation twice in the outcomes, and the copy as the original's precedent.
2. **A refused duplicate's bars are dropped without a word.** `Support` is open, with no bars. A lawyer
   opens it again with `barred: [kim]`, and is sent to the first one, which Kim can still read. The
   lawyer can't list its bars, so may carry on there believing that Kim is shut out. Should the
   refusal, or README.md, tell them to ask a partner for the bar?
3. **Some names that look alike don't match.** `Yapı Kredi` and `YAPI KREDI` are different
   counterparties, as are `İş Bankası` and `İŞ BANKASI`. So the second copy gets 201, and a filter
   misses the other spelling. A pasted zero-width space at either end of a name also gets 201, as do
   two spaces between words.
4. **Timing shows roughly how many deals are hidden.** A lawyer's `GET /deals?limit=1` took 0.3 ms in
   an empty firm, and 13 ms once they were barred from nearly 20,000 deals. It doesn't show which.
5. **A late repeat of `abandon` with no key closes a deal that a partner has resumed.** Rule 10 only
   covers posts and withdrawals. Nothing is lost, and a partner can resume it again.
6. **A full store can stop more than writes.** With one deal of 200 drafts and 200 clauses, trades and
   outcomes got 503 at 512M. At 96M, `POST /login` got 503, even after a restart, so a partner who
   wasn't signed in couldn't set a bar. Signing in worked at 128M.
7. **`GET /clauses` can fail at a size that README.md says fits.** With a full playbook of two-byte
   characters (101 MB), 18 of 120 requests got 500 `over_cpu` when two to eight ran at once. One
   caller at a time was always answered, and so were eight at 51 MB.

Three gaps that the owner has already accepted are as described: an admin can reset a lawyer's password
and sign in as them, a dismissal can leave a deal that nobody can resume, and `GET /clauses` gets 507
for a full playbook of three-byte characters.
