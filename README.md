# Where Negotiations End Up

An HTTP service for one law firm. For each draft of a contract, a lawyer posts where every clause
stands on the firm's ranked list of positions. The service reconstructs the moves, and shows which
openings hold, which concessions are traded together, and how other deals went on from today's position.

## Running it

    stet build
    ADMIN_NAME=root ADMIN_PASSWORD='a long password' tmp/main

It listens on `HOST` and `PORT` (127.0.0.1:8080), and keeps its data in the folder `DATA` (data/).
In another shell:

    URL=http://127.0.0.1:8080
    field() { python3 -c "import json, sys; print(json.load(sys.stdin)['$1'])"; }
    TOKEN=$(curl -s $URL/login --json '{"name": "root", "password": "a long password"}' | field token)
    api() { curl -s -w '\n' -H "Authorization: Bearer $TOKEN" "$URL$@"; }

    api /clauses/cap -X PUT --json '{"title": "Liability cap", "positions": [
      {"id": "1x", "grade": "preferred", "wording": "One year of fees"},
      {"id": "2x", "grade": "acceptable"}, {"id": "uncapped", "grade": "unacceptable"}]}'
    DEAL=$(api /deals --json '{"name": "Hosting", "kind": "saas", "counterparty": "Acme"}' | field id)
    api /deals/$DEAL/drafts --json '{"number": 1, "side": "ours", "positions": {"cap": "1x"}}'
    api /deals/$DEAL/drafts --json '{"number": 2, "side": "theirs", "positions": {"cap": "2x"}}'
    api /deals/$DEAL/drafts --json '{"number": 3, "side": "ours", "positions": {"cap": "2x"}}'
    api /deals/$DEAL/sign -X POST
    api /deals/$DEAL/history
    api '/clauses/cap/outcomes?kind=saas'

## Routes

Bodies are JSON, and an error is `{"error", "message"}`, often with a `field`. The roles are
`lawyer`, `partner` and `admin`, and each may do all that the ones before it may.

| Route | Who | What it does |
|-|-|-|
| `POST /members` `{name}` | admin | Invites a lawyer, and returns a `code` to hand over. Any member's name, in any case, gets 409 `taken`, even if they're only invited, waiting on a reset or dismissed |
| `POST /members/:member/invitation` | admin | Clears a lost password, and returns a new `code`. No other route gives an existing member one |
| `PUT /members/:member` `{role, is_disabled}` | admin | Promotes, demotes or dismisses someone else |
| `POST /join` `{code, password}` | anyone | Accepts an invitation |
| `POST /login` `{name, password}` | anyone | Returns a bearer `token` |
| `POST /logout`, `PUT /me/password` `{old_password, password}` | lawyer | Ends the session, or changes the password |
| `GET /members`, `GET /clauses`, `GET /clauses/:clause` | lawyer | The firm's people, and its playbook |
| `PUT /clauses/:clause` `{title, positions}` | partner | Saves a clause's ranked list, best first |
| `POST /deals` `{name, kind, counterparty, value?, barred?}` | lawyer | Opens a deal, unless it's a duplicate. `barred` lists members' ids, and has to leave a partner or admin who isn't dismissed |
| `GET /deals?limit&before` | lawyer | Lists deals, newest first. Pass a page's `next` as `before` |
| `GET /deals/:deal`, `PUT /deals/:deal` | lawyer | Shows or corrects a deal's details. A correction can't make a new duplicate |
| `POST /deals/:deal/drafts` `{number, version?, side, positions}` | lawyer | Records the next draft, from `ours` or `theirs`. Its `version`, which is 1 if it's left out, has to be the one that it would get |
| `GET /deals/:deal/drafts` | lawyer | Lists the drafts, and gives `next`, the `{number, version}` to post. A number's `version` goes up each time that it's withdrawn |
| `DELETE /deals/:deal/drafts/:number?version` | lawyer | Withdraws the last draft, if it has that `version`, which is 1 if it's left out |
| `POST /deals/:deal/sign`, `POST /deals/:deal/abandon` | lawyer | Closes a deal |
| `POST /deals/:deal/resume` | partner | Opens it again |
| `GET /deals/:deal/bars`, `PUT` or `DELETE /deals/:deal/bars/:member` | partner | Lists, sets or lifts bars |
| `GET /deals/:deal/history` | lawyer | Each clause's moves, and the swaps, earliest first |
| `GET /deals/:deal/clauses/:clause/precedents` | lawyer | How other deals went on from the same two positions, with the newest 20 move by move |
| `GET /deals/:deal/briefing` | lawyer | For an open deal, whether holding or giving way did better on each clause, and what to offer |
| `GET /clauses/:clause/outcomes` | partner | Typical outcomes, rounds needed, and how often each opening `held` |
| `GET /trades?clause&limit` | lawyer | The pairs of concessions that were swapped, commonest first |
| `GET /healthz` | anyone | Whether the server is up |

Precedents, briefings, outcomes and trades take `kind`, `counterparty`, `min_value` and `max_value`,
to cover only similar deals. They count each deal as `agreed`, `unfinished` or `abandoned`, or for a
trade, say how many were `signed`.

| A move is | When a side |
|-|-|
| `offer` | States its first position |
| `acceptance` | Takes the other side's position, without giving ground |
| `concession` | Gives ground, which for us is down the list, and for them is up it |
| `hardening` | Asks for more on a disputed clause |
| `reopening` | Leaves a settled position, in either direction |

A swap is a turn and the very next, in which the two sides conceded on different clauses. Its
`drafts` are the numbers of each turn's last draft, and its `round` is that of the later turn.

### Corrections and revisions

A deal that's corrected without `value` keeps it, and `"value": null` clears it. A position that's
revised without `wording` keeps its own, wherever it moves in the list. `""` clears it, and a new
position without one has `""`.

**For a field that is sent, the last write wins.** Nothing checks whether a colleague has changed it
since you read it, and no route shows what was there before.

### Names that match

Deals' names and counterparties are stored and shown as typed. For duplicates, and in every report's
`counterparty` filter, they're compared by one rule:
- The invisible characters that Unicode calls default ignorable are dropped, such as a zero-width space.
- `‘` and `’` count as `'`, and any run of white space as one space.
- Case and outer spaces are ignored.

**Different dashes and Turkish capitals don't match,** as in `Rolls-Royce` and `Rolls–Royce`, or `Yapı`
and `YAPI`. So such a second copy gets through, and a filter misses the other spelling.

### Duplicates

Two deals are duplicates when both are open, and both their names and their counterparties match.
`POST /deals` refuses one with 409 `duplicate`, and saves nothing. The message is
`This deal is already open, as ID.`, with the other deal's id, or the oldest's if there are several.
If the request's `barred` isn't empty, it goes on, `No bars were set, so ask a partner to set them.`,
whoever asks and whatever bars that deal has.

`PUT /deals/:deal` is refused in the same way if it would make the deal a duplicate of one that it
wasn't a duplicate of before. The routes' other refusals come first.

**A deal that you're barred from doesn't count,** since the refusal would tell you that it exists. So
you can open a second copy of it, and colleagues who see both will have both in their reports.
Resuming a deal can make a duplicate too. Those, and any that were stored by a build that didn't match
them, can be worked on as usual.

### A briefing

It's `{deal, similar, clauses, offers}`, and draws on the other similar deals, whatever their status.
A signed or abandoned deal gets 409 `closed`.

**Hold or give way.** `clauses` has each clause that's been raised and isn't settled, with the `ours`,
`theirs` and `totals` of its precedents. `options` splits those by what we did in our first turn that
began with the clause standing as it does today, and `no_turn` counts the ones with no such turn. An
option has the `position` at which we ended that turn, the `move` that it would be today, or `hold`,
and the `totals` of its deals, whose rounds are counted from that turn's. The best position is first.

**What to offer.** A clause is in dispute when both sides have stated it, and differ. `offers` has
pairs of today's disputes, one to `give` and one to `get`. A chance for a pair is a turn of ours that
began with `give` in dispute, ended with `get` in dispute, and was answered. `gave` counts the `turns`
in which we conceded `give`, and `held` the rest. Each says how many we `won`, by their conceding
`get` in the answer. A turn concedes as it does in a swap.

`extra` is how many more times we got that clause by giving way than we'd have expected to by standing
firm. Say that we gave way on the cap 10 times, and they conceded the governing law in 8. When we held,
they conceded it 7 times in 20, so in 10 turns we'd have got it about 3.5 times anyway. That's rounded
up to 4, and `extra` is the other 4. A clause that they give up whatever we do earns nothing.

**Over a few dozen deals, `extra` can be luck.** The list picks the best of many pairs, and one long
deal can supply many chances. So look at the `turns` behind an offer before you rely on it. A pair is
only listed if we've held at least once and its `extra` is at least 1. The 20 highest are shown.

### Limits

The playbook has up to 500 clauses, and since none can be removed, that's final. A clause has up to
50 positions, a draft up to 200 clauses, and a deal up to 200 drafts.

A position's wording has up to 2,000 characters. `GET /clauses` isn't paged, so it only holds about
125 MB of wording in all, counted as JSON, and past that it can fail with 507. A full playbook fits
if its characters average two bytes or less. `GET /clauses/:clause` works either way.

Reports read every deal. Over 20,000 deals of 10 drafts and 30 clauses, each took 0.2 to 0.8 s, and
the server's memory peaked at 750 MB. Trades take longest over the largest deals: 5 to 10 s for 80
of them. A briefing with all 30 clauses in dispute took 2 s over the 20,000, or 3 s with the longest
ids. One with 200 in dispute took 3 s over 100 of the largest deals.

Opening a deal takes a few milliseconds with 20,000 stored, since open deals are indexed at each start.

### When the store is full

Everything is kept in memory, whose limit is `STET_MEMORY`, or else the machine's or the container's.
Once three quarters of that is in use, writes that add data get 507. Other requests can be refused
too, with 500, 503 or 507, **including reports and signing in.** To get going again, restart the
server with a higher limit, as in `STET_MEMORY=2G`. Nothing that was saved is lost. The log warns
when half of the memory is used, which is the time to raise it.

**A partner who's already signed in can still set a bar,** on a deal of any size. If other work is
holding the memory that it needs, the request tries again for up to six seconds. Bars draw on a small
reserve, which at 96M held about 11,000 of them, and which thousands of refused reads can use up too.
Past that, or after a restart with less memory, a bar gets 507 as well. Raise the limit, and set it again.

## What's proved, and what isn't

**Proved,** for calls that return, taking the store library's word for its tables.

Of one deal:
- A clause is settled exactly when both sides' latest positions match.
- A deal's outcome on a clause is agreement exactly when the deal is signed and the clause is settled.
- Its moves on a clause are just the drafts that changed a side's position, each in its right round.
- Adding a draft, withdrawing the last one, signing and abandoning each succeed exactly when they're
  allowed, and leave the other drafts as they were.
- A post or a withdrawal has to name the draft's version, and a withdrawn version is never used
  again for its number. So neither succeeds twice, whatever is posted, withdrawn, closed or resumed
  in between.

Of every route that saves:
- A change can add one draft to the end of an open deal, or take its last one away, and can't alter
  a deal's drafts in any other way. No deal is deleted.
- A deal is only signed when every clause of its last draft is settled.
- No clause or position is dropped, and every position in a saved draft is in the playbook.
- The playbook never grows past 500 clauses.
- Nobody changes the details, drafts or status of a deal that they're barred from, or sets or lifts
  their own bar.
- Nobody opens or corrects a deal so that it becomes a duplicate of one that they can see.

Of duplicates:
- The check for duplicates finds every open deal of that name and counterparty that the caller can
  see, and no other.
- A correction with valid details is refused in just two cases: the caller can't see the deal, or it
  would become a new duplicate of one that they can see. A refused correction changes nothing.

Of corrections and revisions, once the request has been read:
- A correction saves the details that it sends, and keeps the deal's value if it sends none.
- The clause that a revision makes has the positions and wording that it sends. A position with no
  wording has its earlier one, or `""` if it's new. That the route starts from the stored clause, and
  that a missing field is told from null or `""`, are only tested.

Of the reports, which cover just the similar deals that the caller isn't barred from:
- Outcomes count each such deal once, if it raised the clause. Precedents count each one once if it
  ever stood at today's two positions, and leave out the deal that's being asked about.
- In both, `agreed_at`, `typical`, an opening's `held` and the rounds come from just the agreed deals,
  and are right. In the outcomes report's `totals`, `agreed_at` adds up to `agreed`.
- Trades count each such deal once for each pair that it swapped, and `signed` counts the signed
  ones. The list is in order, and leaves out only what `clause` and `limit` rule out. Finding a deal's
  swaps is only tested.
- A briefing is given for just the open deals that the caller can see, and has each unsettled clause,
  with the same totals as its precedents. Each precedent counts once, under the position at which we
  ended our first turn from today's two positions, or in `no_turn`, so those add up to the clause's
  `totals.deals`. An option's totals are right, and count only signed deals as agreed.
- A briefing's clauses and offers take nothing from the caller's own deal but where its clauses stand.
  Finding and counting the chances, `extra`, and which offers are listed are only tested.

Of bars (src/access.stet and src/privacy.stet):
- If barring someone succeeds, as a deal is opened or later, they're barred from it, and the other
  bars stay. Lifting a bar removes just that one.
- No reply or refusal of the nine GET routes that read deals depends on a deal that the caller is
  barred from, or on whether it exists. Nor does the check for duplicates.

**Where the proofs stop.**
- The proofs about replies cover the functions that work them out. That a route passes on its real
  caller and inputs, and the JSON that it sends, are only tested. A new GET route isn't covered until
  it's added to src/privacy.stet.
- Nothing is proved about time or memory. A request that's allowed can still be refused when the server
  is full or busy. Lists and reports take longer when there are more barred deals.
- It's proved that duplicates and filters compare names by the same rule, in src/names.stet. Which
  spellings that rule matches is only tested.
- That saved positions are in the playbook, and so that `agreed_at` adds up, is proved for a data
  folder that started empty. It isn't checked on loading.

**Checked at every change,** and tested: only a partner changes the playbook or a closed deal's status,
and only a partner who can see an existing deal changes its bars.

**Only tested:**
- Moves: which concessions make a swap, how a history is put together, the moves that are shown for a
  precedent, and an option's `move`. So is each move's kind, though it's proved which moves are
  reopenings, and that a concession always gives ground.
- Drafts: the `next` one that's listed, and that they survive races, crashes and a failing disk.
- People: roles, sign-in, when an invitation code works, and that inviting a new member leaves the
  other accounts alone.
- Bars: that a new deal leaves a partner unbarred, and that replies to writes don't reveal a barred
  deal, with the exception in NOTES.md. So is that a bar gets through when memory is full, on deals up
  to the largest.
- The playbook: that one with room takes a clause, and that a full one can be revised and its trades
  fit in memory.
- Duplicates: that an opening is never wrongly refused as one, and saves nothing when it is refused;
  that the message names the oldest, and says when bars weren't set; the order of refusals; and
  requests that race or are repeated.

The tests compare each deal's history and all four reports, whole, against a plain model, with filters,
bars, late clauses, withdrawals, resumed deals and a reordered playbook. They compare openings and
corrections against it too.

An admin issues invitation codes, so could sign in as a lawyer or partner, or invent one. Bars don't
hold against an admin who does that, or anyone who can read the data folder.
