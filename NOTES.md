# Notes

## Open questions
None.

## Rules that must always hold
1. No item appears twice.
2. On its turn, a ranking adds its best item not yet shown, and each round's flip says who goes first.
3. While both rankings have items left, their pick counts differ by at most one, below the fair depth
   too (rule 9).
4. Items in an opening stretch that the rankings share earn credit for neither, and use up no turns.
5. Swapping the rankings and the flips gives the same list with the credit mirrored.
6. A trial goes to the ranking that owns more of the chosen items, and each trial is counted once,
   as a win, a loss or a tie. That holds when tallies are merged too. A trial with nothing chosen is
   a tie.
7. No trial, tally, study or risk, whatever it holds, stops the caller's program. One that can't be
   used is refused, which changes nothing and adds no visitor.
8. At any limit, inverting all the flips gives every position that one ranking owned to the other, so
   choosing by position alone favors neither.
9. The fair depth is the smaller of the rankings' counts of distinct items. Only that many positions,
   from the top and counting the opening's but not a pin's, can earn credit. Neither owns a later one,
   which is a second exception to the spec's crediting of the picker. The list still fills to its limit.
10. An item that only one ranking offered is never credited to the other, and above the fair depth
    never to neither, unless it's pinned.
11. A shared opening, however long, has one flip of its own, which is the first. Changing only that
    flip changes whose versions of the opening are shown, and no owner, order or later item.
12. A blend fails only when it needs a flip that it wasn't given.
13. A study counts each visitor exactly once, however many trials they have. They're for `a` with more
    wins than losses, for `b` with more losses than wins, silent if no trial of theirs earned any
    credit, and otherwise undecided. Any text is a name, and names match exactly.
14. The same trials give the same tally, counts and verdict, in any order, and however they're split
    among studies and merged. Every `record`, `add` and `merge` counts, even if it's a retry.
15. Mirroring every trial's owners exchanges the two sides' votes and the winner, and keeps the
    p-value.
16. A study's wins, losses and ties never pass 2^56, and its size grows only with its visitors.
17. A study reads back from its JSON unchanged. One that no trials could have made is refused.
18. Only the visitors for `a` or for `b` vote. The side with more votes wins if the reported p-value is
    at most the risk, which has to be from 0.000000001 to 0.5.
19. The p-value is the exact two-sided sign test's, to one part in a million, though below 1e-300 it
    may be 0. The interval is Clopper-Pearson's, with each end right to 0.000001.
20. A pinned item is shown at its position, or last if the rankings run out before that, however the
    flips fall. Neither ranking owns it, so it never earns any credit.
21. The other positions are drafted as if neither ranking held the pinned item, and rules 2 to 4, 9 and
    11 are about those rankings. The pin takes no turn and no flip, and doesn't end a shared opening.
22. The pin counts toward the limit. No flip is needed for an item that no longer fits, and
    `flips_needed` is enough with a pin too.
23. With no limit, no pin is ever ignored, and a limit of 2^56 is the same as no limit. With any smaller
    limit, a pin at or past it is ignored. The blend is then as it would be without one, so the pin's
    item may earn credit.

## Other rules
- An item that a ranking repeats counts at its first place. The repeat costs no turn, and doesn't end
  the shared opening.
- If the rankings hold different versions of one item, the picker's is shown. Of a pinned item, the
  pin's is.
- An opening takes its flip even if the two versions are equal, so identical rankings need one.
- A study's JSON lists its visitors in the order that it first met them. That order doesn't affect
  whether two studies are equal.
- A verdict's line also gives the risk. It rounds the share and the interval to six places, and the
  p-value to six significant digits, or `p < 1e-300`. With no voters, the share is "unknown".
