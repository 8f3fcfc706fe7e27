# Where Negotiations End Up

This is an HTTP service for a law firm that negotiates the same contract clauses again and again. The
firm keeps a playbook, which ranks the positions that it could take on each clause. For each draft of a
contract, a lawyer posts where every clause stands. The service then shows how clauses usually end and
which concessions get traded, and briefs a lawyer on whether to hold or give way in a deal that's open.

## Running it

Build the server and start it. The two settings create the first admin.

    stet build
    ADMIN_NAME=root ADMIN_PASSWORD='a long password' tmp/main

It listens on `HOST` and `PORT` (127.0.0.1:8080), and keeps its data in the folder `DATA` (data/).

## An example

This needs curl and Python 3. In another shell, sign in, and define a few shorthands.

    URL=http://127.0.0.1:8080
    field() { python3 -c "import json, sys; print(json.load(sys.stdin)['$1'])"; }
    TOKEN=$(curl -s $URL/login --json '{"name": "root", "password": "a long password"}' | field token)
    api() { curl -s -w '\n' -H "Authorization: Bearer $TOKEN" "$URL$@"; }
    open_deal() { api /deals --json '{"name": "'$1'", "kind": "saas", "counterparty": "Acme"}' | field id; }
    draft() { api /deals/$1/drafts --json '{"number": '$2', "side": "'$3'",
      "positions": {"cap": "'$4'", "law": "'$5'"}}'; }

Put two clauses in the playbook, each with the firm's favorite position first.

    api /clauses/cap -X PUT --json '{"title": "Liability cap", "positions": [
      {"id": "1x", "grade": "preferred", "wording": "One year of fees"},
      {"id": "2x", "grade": "acceptable"}, {"id": "uncapped", "grade": "unacceptable"}]}'
    api /clauses/law -X PUT --json '{"title": "Governing law", "positions": [
      {"id": "english", "grade": "preferred"}, {"id": "new-york", "grade": "acceptable"}]}'

Record two past deals. In the first we gave way on the cap, they gave way too, and it was signed. In
the second nobody moved, and it was abandoned. Each request replies with a summary of the deal.

    HOSTING=$(open_deal Hosting)
    draft $HOSTING 1 ours 1x english
    draft $HOSTING 2 theirs uncapped new-york
    draft $HOSTING 3 ours 2x english
    draft $HOSTING 4 theirs 2x english
    api /deals/$HOSTING/sign -X POST

    SUPPORT=$(open_deal Support)
    draft $SUPPORT 1 ours 1x english
    draft $SUPPORT 2 theirs uncapped new-york
    draft $SUPPORT 3 ours 1x english
    draft $SUPPORT 4 theirs uncapped new-york
    api /deals/$SUPPORT/abandon -X POST

A third deal has begun in the same way, and it's our turn. Ask for a briefing on it.

    LEASE=$(open_deal Lease)
    draft $LEASE 1 ours 1x english
    draft $LEASE 2 theirs uncapped new-york
    api /deals/$LEASE/briefing

Here is the reply, with `…` for the parts that are left out.

    {"deal": {…}, "similar": {},
     "clauses": [
       {"clause": "cap", "ours": "1x", "theirs": "uncapped",
        "totals": {"deals": 2, "agreed": 1, "unfinished": 0, "abandoned": 1, …, "typical": ["2x"], …},
        "options": [
          {"position": "1x", "move": "hold", "totals": {"deals": 1, "agreed": 0, …, "abandoned": 1, …}},
          {"position": "2x", "move": "concession", "totals": {"deals": 1, "agreed": 1, …,
           "rounds_to_settle": {"fewest": 1, "median": 1, "most": 1}}}],
        "no_turn": 0},
       {"clause": "law", …}],
     "offers": [{"give": "cap", "get": "law",
       "gave": {"turns": 1, "won": 1}, "held": {"turns": 1, "won": 0}, "extra": 1}]}

- The cap's `totals` say that two other deals once stood where this one does, with us at `1x` and them
  at `uncapped`. Such deals are called precedents. One was agreed, at `2x`, and one was abandoned.
- Its `options` split those by what we did next. Holding at `1x` led to the abandoned deal, and
  conceding `2x` settled the clause in one round. A round is one side's turn and the other side's answer,
  and drafts that a side sends in a row are one turn.
- `offers` suggests giving way on the cap to get the governing law. They conceded the law the one time
  that we `gave`, and not the one time that we `held`, so giving way earned one `extra` win. Two deals
  are far too few to rely on, as [A briefing](#a-briefing) explains.

Three other reports draw on the same drafts.

    api /deals/$HOSTING/history
    api '/clauses/cap/outcomes?kind=saas'
    api /trades

The history lists each side's moves on each clause, and shows that drafts 3 and 4 were a swap. The
outcomes count all three deals, as one agreed, one unfinished and one abandoned, and show that our
opening of `1x` never `held`. The trades show that we conceded the cap for the law in one signed deal.

## What's proved, and what's only tested

`stet prove` checks the proofs, and `stet test --thorough --scripts` runs the tests. The proofs cover
calls that return, and take the store library's word for its tables. They show that:

- **Agreement is never overstated.** A clause is settled exactly when both sides' latest positions match.
  It counts as agreed exactly when it's settled and the deal is signed, and a deal is only signed with
  every clause of its last draft settled.
- **Drafts are kept.** No route deletes a deal, or changes its drafts except by adding one to the end of
  an open deal or withdrawing its last. The same post or withdrawal never succeeds twice.
- **The totals are right.** Outcomes, precedents and a briefing's options count each similar deal that
  belongs in them once, and their agreed positions and rounds come from just the agreed deals. Trades
  count a deal once for each pair that was found to be swapped. A deal is never its own evidence.
- **Bars hold.** A bar that succeeds is set, and leaves the others alone. No reply of the nine GET routes
  that read deals depends on a deal that the caller is barred from, and nor does the check for
  duplicates. Nobody changes the details, drafts or status of such a deal, or their own bar.
- **Nobody makes a duplicate** of a deal that they can see, by opening or correcting one.
- **A correction or a revision keeps** the value or wording that it leaves out, once the request is read.
- **The playbook** never loses a clause or a position, or grows past 500 clauses. It has every position
  in a saved draft, if the data folder started empty.

Two rules aren't proved, but are checked at every change. Only a partner changes the playbook or a closed
deal's status, and only a partner who can see an existing deal changes its bars.

The rest is only tested. That includes each move's kind, finding swaps, a briefing's offers, and which
spellings of a name match. The tests compare each deal's history, all four reports and the refusal of
duplicates with a separate, plain model. They also cover roles, sign-in and invitations, that replies to
writes don't reveal a barred deal (NOTES.md has the exception), and races, crashes and a failing disk.

The proofs about replies stop at the functions that work them out. That a route passes on its real caller
and inputs, and the JSON that it reads and sends, are only tested. Nothing is proved about time or memory,
and lists and reports take longer when there are more barred deals.

Bars don't hold against anyone who can read the data folder. Nor do they hold against an admin who uses
an invitation code to sign in as a lawyer or a partner, or to invent one.

## Reference

### Routes

Bodies are JSON, and an error is `{"error", "message"}`, often with a `field`. The roles are
`lawyer`, `partner` and `admin`, and each may do all that the ones before it may.

**A write should carry an `idempotency-key` header,** with a value of its own that you send again if you
retry it. For a day, a repeat gets the first reply and changes nothing, apart from two cases about bars in
NOTES.md. Without a key, a late repeat of abandoning a deal, resuming it or lifting a bar undoes later work.

| Route | Who | What it does |
|-|-|-|
| `POST /members` `{name}` | admin | Invites a lawyer, and returns a `code` to hand over. Any member's name, in any case, gets 409 `taken`, even if they're only invited, waiting on a reset or dismissed |
| `POST /members/:member/invitation` | admin | Clears a lost password, and returns a new `code`. No other route gives an existing member one |
| `PUT /members/:member` `{role, is_disabled}` | admin | Promotes, demotes or dismisses someone else |
| `POST /join` `{code, password}` | anyone | Accepts an invitation |
| `POST /login` `{name, password}` | anyone | Returns a bearer `token` |
| `POST /logout`, `PUT /me/password` `{old_password, password}` | lawyer | Ends the session, or changes the password |
| `GET /members`, `GET /clauses`, `GET /clauses/:clause` | lawyer | The firm's people, and its playbook |
| `PUT /clauses/:clause` `{title, positions}` | partner | Saves a clause's ranked list, best first. A revision can add, reword and reorder positions, but not drop one |
| `POST /deals` `{name, kind, counterparty, value?, barred?}` | lawyer | Opens a deal, unless it's a duplicate. `barred` lists members' ids, and has to leave a partner or admin who isn't dismissed |
| `GET /deals?limit&before` | lawyer | Lists deals, newest first. Pass a page's `next` as `before` |
| `GET /deals/:deal`, `PUT /deals/:deal` | lawyer | Shows or corrects a deal's details. A correction can't make a new duplicate |
| `POST /deals/:deal/drafts` `{number, version?, side, positions}` | lawyer | Records the next draft, from `ours` or `theirs`. Its `version`, which is 1 if it's left out, has to be the one that it would get |
| `GET /deals/:deal/drafts` | lawyer | Lists the drafts, and gives `next`, the `{number, version}` to post. A number's `version` goes up each time that it's withdrawn |
| `DELETE /deals/:deal/drafts/:number?version` | lawyer | Withdraws the last draft, if it has that `version`, which is 1 if it's left out |
| `POST /deals/:deal/sign`, `POST /deals/:deal/abandon` | lawyer | Closes a deal |
| `POST /deals/:deal/resume` | partner | Opens it again |
| `GET /deals/:deal/bars`, `PUT` or `DELETE /deals/:deal/bars/:member` | partner | Lists, sets or lifts bars, by the member's id. Lifting one gets 204 even for a member who doesn't exist, as when a name is sent for an id, so list the bars to be sure |
| `GET /deals/:deal/history` | lawyer | Each clause's moves, and the swaps, earliest first |
| `GET /deals/:deal/clauses/:clause/precedents` | lawyer | How other deals went on from the same two positions, with the newest 20 move by move |
| `GET /deals/:deal/briefing` | lawyer | For an open deal, whether holding or giving way did better on each clause, and what to offer |
| `GET /clauses/:clause/outcomes` | partner | Typical outcomes, rounds needed, and how often each opening `held` |
| `GET /trades?clause&limit` | lawyer | The pairs of concessions that were swapped, commonest first |
| `GET /healthz` | anyone | Whether the server is up |

Precedents, briefings, outcomes and trades take `kind`, `counterparty`, `min_value` and `max_value`,
to cover only similar deals. They count each deal as `agreed`, `unfinished` or `abandoned`, or for a
trade, say how many were `signed`. A misspelled filter is ignored, so check the reply's `similar`, which
repeats the filters that were used.

| A move is | When a side |
|-|-|
| `offer` | States its first position |
| `acceptance` | Takes the other side's position, without giving ground |
| `concession` | Gives ground, which for us is down the list, and for them is up it |
| `hardening` | Asks for more on a disputed clause |
| `reopening` | Leaves a settled position, in either direction |

A swap is a turn and the very next, in which the two sides conceded on different clauses. Its
`drafts` are the numbers of each turn's last draft, and its `round` is that of the later turn.

### Corrections and revisions

A deal that's corrected without `value` keeps it, and `"value": null` clears it. A position that's
revised without `wording` keeps its own, wherever it moves in the list. `""` clears it, and a new
position without one has `""`.

**For a field that is sent, the last write wins.** Nothing checks whether a colleague has changed it
since you read it, and no route shows what was there before.

### Names that match

Deals' names and counterparties are stored and shown as typed. For duplicates, and in every report's
`counterparty` filter, they're compared by one rule:
- The invisible characters that Unicode calls default ignorable are dropped, such as a zero-width space.
- `‘` and `’` count as `'`, and any run of white space as one space.
- Case and outer spaces are ignored.

**Different dashes and Turkish capitals don't match,** as in `Rolls-Royce` and `Rolls–Royce`, or `Yapı`
and `YAPI`. So such a second copy gets through, and a filter misses the other spelling.

### Duplicates

Two deals are duplicates when both are open, and both their names and their counterparties match.
`POST /deals` refuses one with 409 `duplicate`, and saves nothing. The message is
`This deal is already open, as ID.`, with the other deal's id, or the oldest's if there are several.
If the request's `barred` isn't empty, it goes on, `No bars were set, so ask a partner to set them.`,
whoever asks and whatever bars that deal has.

`PUT /deals/:deal` is refused in the same way if it would make the deal a duplicate of one that it
wasn't a duplicate of before. The routes' other refusals come first.

**A deal that you're barred from doesn't count,** since the refusal would tell you that it exists. So
you can open a second copy of it, and colleagues who see both will have both in their reports.
Resuming a deal can make a duplicate too. Those, and any that were stored by a build that didn't match
them, can be worked on as usual.

**An abandoned second copy still counts in the reports.** Withdrawing its drafts takes it out of the
outcomes, though the trades' `deals` still counts it. If it's already abandoned, a partner has to resume
it first.

### A briefing

A briefing is `{deal, similar, clauses, offers}`, and draws on the other similar deals, whatever their status.
A signed or abandoned deal gets 409 `closed`.

**Hold or give way.** `clauses` has each clause that's been raised and isn't settled, with the `ours`,
`theirs` and `totals` of its precedents. `options` splits those by what we did in our first turn that
began with the clause standing as it does today, and `no_turn` counts the ones with no such turn. An
option has the `position` at which we ended that turn, the `move` that it would be today, or `hold`,
and the `totals` of its deals, whose rounds are counted from that turn's. The best position is first.

**What to offer.** A clause is in dispute when both sides have stated it, and differ. `offers` has
pairs of today's disputes, one to `give` and one to `get`. A chance for a pair is a turn of ours that
began with `give` in dispute, ended with `get` in dispute, and was answered. `gave` counts the `turns`
in which we conceded `give`, and `held` the rest. Each says how many we `won`, by their conceding
`get` in the answer. A turn concedes as it does in a swap.

`extra` is how many more times we got that clause by giving way than we'd have expected to by standing
firm. Say that we gave way on the cap 10 times, and they conceded the governing law in 8. When we held,
they conceded it 7 times in 20, so in 10 turns we'd have got it about 3.5 times anyway. That's rounded
up to 4, and `extra` is the other 4. A clause that they give up whatever we do earns nothing.

**`extra` can be luck over any number of deals, so compare the two rates,** which are `won` out of `turns`
for `gave` and for `held`. The list picks the best of many pairs, and one long deal can supply many
chances. Over 20,000 deals with no real trade, 40.9% against 39.6% gave an `extra` of 349.

A pair is only listed if we've held at least once and its `extra` is at least 1. The 20 highest are shown.

### Limits

The playbook has up to 500 clauses, and since none can be removed, that's final. A clause has up to
50 positions, a draft up to 200 clauses, and a deal up to 200 drafts.

A position's wording has up to 2,000 characters. `GET /clauses` isn't paged, so on a large playbook it can
fail with 500 or 507. It got 500 at 101 MB of wording, with several readers at once, and it can't hold more
than about 125 MB, counted as JSON. `GET /clauses/:clause` works either way.

Reports read every deal. Over 20,000 deals of 10 drafts and 30 clauses, outcomes and precedents took 0.2 to
0.8 s, and the server's memory peaked at 750 MB. Trades took 1 to 2 s over 20,000 deals that concede in
most turns, and 5 to 10 s over 80 of the largest deals. A briefing with all 30 clauses in dispute took 2 s
over the 20,000, or 3 s with the longest ids. One with 200 in dispute took 3 s over 100 of the largest deals.

Opening a deal takes a few milliseconds with 20,000 stored, since open deals are indexed at each start.

### When the store is full

Everything is kept in memory, whose limit is `STET_MEMORY`, or else the machine's or the container's.
Once three quarters of that is in use, writes that add data get 507. Other requests can be refused
too, with 500, 503 or 507, **including reports and signing in.** To get going again, restart the
server with a higher limit, as in `STET_MEMORY=2G`. Nothing that was saved is lost. The log warns
when half of the memory is used, which is the time to raise it.

**A partner who's already signed in can still set a bar,** on a deal of any size. If other work is
holding the memory that it needs, the request tries again for up to about six seconds. Bars draw on a small
reserve, which at 96M held about 11,000 of them, and which thousands of refused reads can use up too.
Past that, or after a restart with less memory, a bar gets 507 as well. Raise the limit, and set it again.
