# Notes

## Open questions
- Is the store's reserve enough for rule 21? Bars take memory too, so the rule ends once that's used
  up, as README.md describes. A larger one would mean refusing drafts sooner, so none was added.

## Rules that must always hold
1. Each deal counts exactly once in a clause's totals, however many drafts it took.
2. A deal that's unfinished or abandoned never counts as agreement.
3. A clause is settled only when both sides' latest positions match.
4. A deal that I'm barred from never enters my totals, and I can't read it or change it.
5. Only a partner changes the firm's list of positions, or who is barred from an existing deal.
6. A draft that I was told is saved is never lost or recorded twice, and a closed deal's drafts
   don't change.
7. No reply depends on a deal that I'm barred from, with one exception. After I'm barred from an
   existing deal, repeating any earlier write of mine with its `idempotency-key` gets 409
   `already_done`, since the stored reply might show that deal.
8. A deal is signed only when every clause is settled.
9. Every position in a saved draft is in the playbook.
10. However late or often a post or a withdrawal is repeated, it never brings back a draft that was
    withdrawn, or removes its correction.
11. Whether two concessions are a swap doesn't depend on which side sent the first draft, or on where
    a round begins.
12. A deal is only opened if some partner or admin is neither barred from it nor dismissed.
13. The playbook never grows past 500 clauses, and at that size `GET /trades` doesn't run out of
    memory, even if every pair was swapped.
14. In a briefing, each precedent counts exactly once among a clause's options: their `deals` and
    `no_turn` add up to the clause's `totals.deals`.
15. An option never counts an unfinished or abandoned deal as agreement.
16. A briefing never depends on a deal that I'm barred from, or uses my own deal as evidence.
17. Opening or correcting a deal never makes a second copy of one that's already open, even when two
    lawyers try at the same moment. Because of rule 7, that leaves out deals that I'm barred from.
18. A request that's refused as a duplicate saves nothing.
19. Inviting a new member never opens or changes an existing member's account.
20. A correction or a revision never changes a value or a wording that it leaves out.
21. A partner who's signed in can set a bar on any deal that they can see, however full the store is.

## Other rules
The owner has decided these, and the exception to rule 7:
- A round is one side's turn and the other side's answer. Drafts that one side sends in a row are
  one turn.
- For a swap, SPEC.md's "same round" means any turn and the very next, whichever side goes first. So
  a turn can be in two swaps.
- In a swap, only where a turn began and ended counts. So a side's first turn concedes nothing, and
  after a turn of several drafts, a history's moves can show a concession that its swaps don't, or
  the reverse.
- If a side accepts by signing, one more draft has to be posted from that side, with the signed
  positions, to meet rule 8.
- A precedent's option is our position at the end of the first turn of ours that began with the
  clause standing as it does today. Its rounds are counted from that turn's round.
- An offer counts turns, and not deals, whichever positions the sides held. A turn concedes just as
  it does in a swap.
- The asker says what makes deals similar: the same kind, the same counterparty, a range of values,
  or any mix of those.
- Typical outcomes are only for partners. Every lawyer gets precedents, trades and briefings.
- Today's ranking applies to an old deal. Reordering a clause's positions changes which past moves
  count as concessions, but never what was agreed.
- A withdrawn draft isn't lost, in the sense of rule 6. Any lawyer may take back an open deal's last
  draft, and no copy is kept.
- Members have no quotas, so a lawyer can fill the store, or slow the reports for everyone.
- A bar doesn't hold against an admin who resets someone's password or invents a member, and signs
  in as them. Such an account also outlasts that admin's dismissal.
- Two deals are duplicates when both are open, with the same name and the same counterparty. Resuming
  a deal may make a duplicate, and those that are already stored can be worked on as usual.
- A deal that I'm barred from never counts as a duplicate. So I can open a second copy of it, and both
  count for those who can see both.

The rest:
- Every member sees and may work on every deal that they aren't barred from. A bar binds partners
  and admins too, and a barred deal gets 404.
- An invitation code works once, within a week, and only while the admin who issued it is still an
  admin and isn't dismissed.
- An admin can't get a new code until another admin has demoted them, and nor can anyone who's
  dismissed.
- For rule 12, a partner who's been invited counts before they've joined. `unknown_member` and
  `own_bar` come before `no_partner`.
- A demotion or a dismissal can still leave a deal with no partner, until someone who sees it is
  made one.
- Nobody can bar themselves.
- A bar that had to be tried again for lack of room doesn't record its `idempotency-key`, so a late
  repeat sets it again.
- A clause's id, a position's id and a deal's kind are 1 to 40 lower-case letters, digits or hyphens.
- A clause's positions can be added to, reworded and reordered, but no position or clause is removed.
- A `wording` of null gets 400, since only `""` clears one.
- The limit on clauses never stops a revision. Data that already has more than 500 keeps them all,
  but takes no new one, and its trades may still fail with 507.
- A post is refused as `closed`, then `not_next_draft`, then `other_version`, before its positions
  are looked up in the playbook.
- A draft may raise a new clause, but has to state every clause of the draft before it. To record a
  clause that's struck out, give it a position for that.
- A deal that never raised a clause isn't in that clause's totals.
- A deal can be signed at a position that's graded unacceptable.
- Deals aren't deleted, and a closed deal's details can still be corrected.
- A deal with no value is outside every range of values.
- Members' names are compared ignoring case, and not by the rule for deals' names.
- `duplicate` comes after the route's other refusals. It names the oldest duplicate that I'm not
  barred from, which is the one that `GET /deals` lists last. It has nothing to save, so it's given
  even when the store is full.
- Rounds needed come only from agreed deals. They run from the round that raised the clause to the
  one that settled it for the last time, and for a precedent, from the draft after today's position.
- If several positions tie as the most agreed, all of them are typical.
- An opening held if the deal was signed at it, even if the side left it in between.
- A precedent is any other deal, open ones included, in which both sides stood as they do today. It's
  followed from the first time that they did.
- A swap takes concessions on two different clauses, which still stood at the end of each side's turn.
  A pair counts once for each deal, whether or not it was later reopened.
- A deal's last turn ends at its last draft so far. So it can be an option before it's answered, and
  their first draft in reply is enough to make ours a chance.
- While only we have stated a clause, it has no options, and every precedent is in `no_turn`: no turn
  of ours can begin that way.
- A briefing is refused for a bad filter, then with 404, and then as `closed`.
