# Notes

## Open questions
SPEC.md is a brief, so these were decided here. The owner may want another answer.

- **What is a round?** One side's turn and the other side's answer. Drafts that one side sends in a
  row are one turn. So a concession that's only answered in the next round isn't seen as a trade.
- **Can a deal be signed while a clause is unsettled?** No. If a side accepts by signing, post one
  more draft from that side, with the signed positions.
- **What makes deals similar?** The asker says: the same kind, the same counterparty, a range of
  values, or any mix of those.
- **Are typical outcomes only for partners?** Yes, since the spec gives them to partners. Every
  lawyer gets precedents and trades.
- **Which ranking applies to an old deal?** Today's. Reordering a clause's positions changes which
  past moves count as concessions, but never what was agreed.
- **Is a withdrawn draft lost, in the sense of rule 6?** No: any lawyer may take back an open deal's
  last draft, and no copy is kept.
- **Should posting a draft name its version too?** It doesn't. So if a post is sent again without an
  `idempotency-key` after that draft was withdrawn, and before it's replaced, the draft comes back.
- **Should a side's drafts in a row count one by one in a swap?** They don't: only where its turn
  began and ended counts. So the first round has no swaps, and after such a turn, a history's moves
  can show a concession that its swaps don't, or the reverse.
- **Should members have quotas, or the playbook a limit?** Neither has one, so a lawyer can fill the
  store or spoil the trades report for everyone. With 1,500 clauses in the playbook, 30 deals that
  each concede 200 of them make `GET /trades` fail with 507 unless it filters those deals out. It
  takes 6 s over 80 of the largest deals. `GET /clauses` isn't paged, and fails at 140 MB of wording.
  A limit on clauses would be final for a firm that reached it, since none is ever removed.
- **Must a bar hold against an admin?** It doesn't, if they reset someone's password or invent a
  member, and sign in as them. Such an account also outlasts their dismissal. To stop a reset, codes
  would have to go to members by mail.
- **May a lawyer bar every partner and admin from a new deal?** Yes. Nobody can then resume it or
  change its bars, until someone who sees it is made a partner.
- **May a member learn that they've just been barred from something?** They can, as an exception to
  rule 7. After a bar on an existing deal, repeating any earlier write of theirs with its
  `idempotency-key` gets 409 `already_done`, since the stored reply might show that deal.

## Rules that must always hold
1. Each deal counts exactly once in a clause's totals, however many drafts it took.
2. A deal that's unfinished or abandoned never counts as agreement.
3. A clause is settled only when both sides' latest positions match.
4. A deal that I'm barred from never enters my totals, and I can't read it or change it.
5. Only a partner changes the firm's list of positions, or who is barred from an existing deal.
6. A draft that I was told is saved is never lost or recorded twice, and a closed deal's drafts
   don't change.
7. No reply depends on a deal that I'm barred from.
8. A deal is signed only when every clause is settled.
9. Every position in a saved draft is in the playbook.

## Other rules
- Every member sees and may work on every deal that they aren't barred from. A bar binds partners
  and admins too, and a barred deal gets 404.
- An invitation code works once, within a week, and only while the admin who issued it is still an
  admin and isn't dismissed.
- An admin can't get a new code until another admin has demoted them, and nor can anyone who's
  dismissed.
- Nobody can bar themselves. A partner can set a bar even when the store has filled its memory.
- A clause's id, a position's id and a deal's kind are 1 to 40 lower-case letters, digits or hyphens.
- A clause's positions can be added to, reworded and reordered, but no position or clause is removed.
- A draft may raise a new clause, but has to state every clause of the draft before it. To record a
  clause that's struck out, give it a position for that.
- A deal that never raised a clause isn't in that clause's totals.
- A deal can be signed at a position that's graded unacceptable.
- Deals aren't deleted, and a closed deal's details can still be corrected.
- Counterparties are compared ignoring case and outer spaces. A deal with no value is outside every
  range of values.
- Rounds needed come only from agreed deals. They run from the round that raised the clause to the
  one that settled it for the last time, and for a precedent, from the draft after today's position.
- If several positions tie as the most agreed, all of them are typical.
- An opening held if the deal was signed at it, even if the side left it in between.
- A precedent is any other deal, open ones included, in which both sides stood as they do today. It's
  followed from the first time that they did.
- A swap takes concessions on two different clauses, which still stood at the end of each side's turn.
  A pair counts once for each deal, whether or not it was later reopened.
