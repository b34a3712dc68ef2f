# Notes

## Open questions
- **Do items earn credit after one ranking has run out?** The spec credits a chosen item to the
  ranking that picked it, and excepts only the shared opening, so they do. That favors the ranking
  that outlasts the other, whatever their sizes: `P Q R` beats `X P Q` by 5 to 3 when people choose
  at random. Callers have to avoid that by their `limit`, and the default doesn't. The alternatives
  are to end the list where a ranking could run out, or to credit the rest of it to neither.
- **Should the shared opening have a flip of its own?** The first flip says both whose version of it
  is shown and who picks first. So a ranking can win because people pass over its worse version, and
  choose the next item. Another flip would end that, but callers would have to supply it, and flips
  that they've logged would give different lists.
- **Does the shared opening use up turns?** Here it doesn't: nobody owns it, and the first round
  starts after it. If it did, an opening of odd length would cost one ranking a turn, and the other
  could get two ahead in items that earn credit.
- **Is a trial in which nothing was chosen a tie?** Here it is, so that every trial is counted.

## Rules that must always hold
1. No item appears twice.
2. On its turn, a ranking adds its best item not yet shown, and each round's flip says who goes first.
3. While both rankings have items left, their pick counts differ by at most one.
4. Items in an opening stretch that the rankings share earn credit for neither.
5. Swapping the rankings and the flips gives the same list with the credit mirrored.
6. A trial goes to the ranking that picked more of the chosen items, and each trial is counted once,
   as a win, a loss or a tie. That holds when tallies are merged too.
7. No trial or tally, whatever it holds, stops the caller's program. One that can't be counted is
   refused, and changes nothing.
8. With fair flips, no position favors either ranking, as far down as both have distinct items.

## Other rules
- An item that a ranking repeats counts at its first place. The repeat costs no turn, and doesn't end
  the shared opening.
- If the rankings hold different versions of one item, the picker's is shown. In the shared opening,
  it's the version of the ranking that the first flip favors, so even identical rankings need a flip.
- No flips are used once a ranking has run out.
