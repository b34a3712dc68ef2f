# Notes

## Open questions
- **Should the shared opening have a flip of its own?** The first flip says both whose version of it
  is shown and who picks first. So a ranking can win because people pass over its worse version, and
  choose the next item. Another flip would end that, but callers would have to supply it, and flips
  that they've logged would give different lists.
- **Does the shared opening use up turns?** Here it doesn't: nobody owns it, and the first round
  starts after it. If it did, an opening of odd length would cost one ranking a turn, and the other
  could get two ahead in items that earn credit.
- **Is a trial in which nothing was chosen a tie?** Here it is, so that every trial is counted.

## Rules that must always hold
1. No item appears twice.
2. On its turn, a ranking adds its best item not yet shown, and each round's flip says who goes first.
3. While both rankings have items left, their pick counts differ by at most one, below the fair depth
   too (rule 9).
4. Items in an opening stretch that the rankings share earn credit for neither.
5. Swapping the rankings and the flips gives the same list with the credit mirrored.
6. A trial goes to the ranking that owns more of the chosen items, and each trial is counted once,
   as a win, a loss or a tie. That holds when tallies are merged too.
7. No trial or tally, whatever it holds, stops the caller's program. One that can't be counted is
   refused, and changes nothing.
8. At any limit, inverting all the flips gives every position that one ranking owned to the other, so
   choosing by position alone favors neither.
9. The fair depth is the smaller of the rankings' counts of distinct items. Only that many positions,
   from the top and counting the opening's, can earn credit. Neither owns a later one, which is a
   second exception to the spec's crediting of the picker. The list still fills to its limit.
10. An item that only one ranking offered is never credited to the other, and above the fair depth
    never to neither.

## Other rules
- An item that a ranking repeats counts at its first place. The repeat costs no turn, and doesn't end
  the shared opening.
- If the rankings hold different versions of one item, the picker's is shown. In the shared opening,
  it's the version of the ranking that the first flip favors, so even identical rankings need a flip.
- No flips are used once a ranking has run out.
