# Notes

## Rules that must always hold
1. Each deal counts exactly once in a clause's totals, however many drafts it took. In a briefing, it
   also counts exactly once among the clause's options and `no_turn`, and my own deal is never evidence.
2. A deal that's unfinished or abandoned never counts as agreement, in any totals.
3. A clause is settled only when both sides' latest positions match, and a deal is signed only when
   every clause is settled.
4. I can't read or change a deal that I'm barred from, and no total or other reply of mine depends on
   it. There's one exception. After I'm barred from an existing deal, repeating any earlier write of mine
   with its `idempotency-key` gets 409 `already_done`, since the stored reply might show that deal.
5. Only a partner changes the firm's list of positions, or who is barred from an existing deal.
6. A draft that I was told is saved is never recorded twice, or lost unless someone withdraws it, and a
   closed deal's drafts don't change. However late or often a post or a withdrawal is repeated, it never
   brings back a draft that was withdrawn, or removes its correction.
7. Every position in a saved draft is in the playbook.
8. Whether two concessions are a swap doesn't depend on which side sent the first draft, or on where
   a round begins.
9. A deal is only opened if some partner or admin is neither barred from it nor dismissed.
10. The playbook never grows past 500 clauses, and at that size `GET /trades` doesn't run out of
    memory, even if every pair was swapped.
11. Opening or correcting a deal never makes a second copy of an open one that I can see, even when two
    lawyers try at the same moment. A request that's refused as a duplicate saves nothing.
12. Inviting a new member never opens or changes an existing member's account.
13. A correction or a revision never changes a value or a wording that it leaves out.
14. A partner who's signed in can set a bar on any deal that they can see, even on a full store, for as
    long as the store's reserve lasts. The owner has decided that the reserve stays as it is.

## Other rules
These are the ones that neither SPEC.md nor README.md gives.

### Members
- An invitation code works once, within a week, and only while the admin who issued it is still an
  admin and isn't dismissed.
- An admin can't get a new code (403) until another admin has demoted them. Nor can anyone who's
  dismissed (409), and their password works again once they're restored.
- An account that an admin has invented or taken over outlasts that admin's dismissal.
- Members have no quotas, so a lawyer can fill the store, or slow the reports for everyone.

### The playbook
- A clause's id, a position's id and a deal's kind are 1 to 40 lower-case letters, digits or hyphens.
- A `wording` of null gets 400.
- The limit on clauses never stops a revision. Data that already has more than 500 keeps them all, but
  takes no new one, and its trades may fail with 507.
- Today's ranking applies to an old deal. Reordering a clause's positions changes which past moves
  count as concessions, but never what was agreed.

### Deals and drafts
- A draft may raise a new clause, but has to state every clause of the draft before it. To record a
  clause that's struck out, give it a position for that.
- A post is refused as `closed`, then `not_next_draft`, then `other_version`, before its positions
  are looked up in the playbook.
- No copy is kept of a withdrawn draft.
- If a side accepts by signing, one more draft has to be posted from that side, with the signed
  positions, to meet rule 3.
- A deal can be signed at a position that's graded unacceptable.
- A closed deal's details can still be corrected.
- A duplicate is refused as one even when the store is full, since there's nothing to save.

### Bars
- Every member sees and may work on every deal that they aren't barred from. A bar binds partners
  and admins too, and a barred deal gets 404.
- Nobody can bar themselves. Setting a bar that's already there leaves it as it was.
- For rule 9, a partner who's been invited counts before they've joined. `unknown_member` and
  `own_bar` come before `no_partner`.
- A demotion or a dismissal can still leave a deal with no partner, until someone who sees it is
  made one.
- A bar that had to be tried again for lack of room doesn't record its `idempotency-key`, so a late
  repeat sets it again.

### Outcomes and precedents
- A deal with no value is outside every range of values, and a range that ends below its start has no
  deals. A filter that's given twice gets 400.
- A deal that never raised a clause isn't in that clause's totals.
- Rounds needed come only from agreed deals. They run from the round that raised the clause to the
  one that settled it for the last time, and for a precedent, from the draft after today's position.
- If several positions tie as the most agreed, all of them are typical.
- An opening held if the deal was signed at it, even if the side left it in between.
- A precedent is any other deal, open ones included, in which both sides stood as they do today. It's
  followed from the first time that they did.

### Swaps and briefings
- For a swap, SPEC.md's "same round" means any turn and the very next, whichever side goes first. So
  a turn can be in two swaps.
- In a swap, only where a turn began and ended counts. So a side's first turn concedes nothing, and
  after a turn of several drafts, a history's moves can show a concession that its swaps don't, or
  the reverse.
- In the trades, a pair counts once for each deal, whether or not it was later reopened.
- A deal's last turn ends at its last draft so far. So it can be an option before it's answered, and
  their first draft in reply is enough to make ours a chance.
- An offer counts turns, and not deals, whichever positions the sides held.
- While only we have stated a clause, it has no options, and every precedent is in `no_turn`: no turn
  of ours can begin that way.
- A briefing is refused for a bad filter, then with 404, and then as `closed`.
