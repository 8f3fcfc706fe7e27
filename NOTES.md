# Notes

## Open questions
SPEC.md is a brief, so these were decided here. The owner may want another answer.

- **What is a round?** One side's turn and the other side's answer. Drafts that one side sends in a
  row are one turn. So a concession that's only answered in the next round isn't seen as a trade.
- **Can a deal be signed while a clause is unsettled?** No. If a side accepts by signing, post one
  more draft from that side, with the signed positions.
- **What makes deals similar?** The asker says: the same kind, the same counterparty, a range of
  values, or any mix of those.
- **Are typical outcomes only for partners?** Yes, since the spec gives them to partners. Every
  lawyer gets precedents and trades.
- **Which ranking applies to an old deal?** Today's. Reordering a clause's positions changes which
  past moves count as concessions, but never what was agreed.

## Rules that must always hold
1. Each deal counts exactly once in a clause's totals, however many drafts it took.
2. A deal that's unfinished or abandoned never counts as agreement.
3. A clause is settled only when both sides' latest positions match.
4. A deal that I'm barred from never enters my totals, and I can't read it or change it.
5. Only a partner changes the firm's list of positions, or who is barred from an existing deal.
6. A draft that I was told is saved is never lost or recorded twice, and a closed deal's drafts
   don't change.
