# Notes

## Rules that must always hold
1. No item appears twice.
2. On its turn, a ranking adds its best item not yet shown, and each round's flip says who goes first.
   While both have items left, their pick counts differ by at most one, all the way down the list.
3. Items in an opening that the rankings share earn credit for neither, and use up no turns. However
   long it is, the opening has one flip of its own, which is the first. Changing only that flip changes
   whose versions of the opening are shown, and no owner, order or later item.
4. A ranking owns its picks down to the fair depth, which is the smaller of the rankings' counts of
   distinct items. The opening's positions count toward it. Neither owns a later position, which is a
   second exception to the spec's crediting of the picker, but the list still fills to its limit. An item
   that only one ranking offered is never credited to the other, nor above the fair depth to neither.
5. Swapping the rankings and the flips gives the same list with the credit mirrored.
6. At any limit, inverting all the flips gives every position that one ranking owned to the other, so
   choosing by position alone favors neither.
7. A blend fails only when it needs a flip that it wasn't given. No flip is needed for an item that
   doesn't fit, and `flips_needed` is always enough, with a pin or without.
8. A pinned item is shown at its position, or last if the rankings run out before that, however the
   flips fall, and never earns credit. It counts toward the limit, but not toward the fair depth, takes no
   turn and no flip, and doesn't end a shared opening. The other positions are drafted as if neither
   ranking held the item, and rules 2 to 4 are about that draft. Only a pin at or past a limit that's
   under 2^56 is ignored, since a limit of 2^56 is the same as none. The blend is then as it would be
   without a pin, so the item may earn credit.
9. A trial goes to the ranking that owns more of the chosen items, and one with nothing chosen is a tie.
   Every `record`, `add` and `merge` counts each of its trials once, as a win, a loss or a tie, even if
   it's a retry. The same trials give the same tally, counts and verdict, in any order, and however
   they're split and merged.
10. No trial, tally, study or risk, whatever it holds, stops the caller's program. One that can't be
    used is refused, which changes nothing and adds no visitor.
11. A study counts each visitor exactly once, however many trials they have. They're for `a` with more
    wins than losses, for `b` with more losses than wins, silent if no trial of theirs earned any
    credit, and otherwise undecided. Any text is a name, and names match exactly.
12. A study's wins, losses and ties never pass 2^56, and its size grows only with its visitors.
13. A study reads back from its JSON unchanged. One that no trials could have made is refused.
14. Only the visitors for `a` or for `b` vote. The side with more votes wins if the reported p-value is
    at most the risk, which has to be from 0.000000001 to 0.5. Mirroring every trial's owners exchanges
    the two sides' votes and the winner, and keeps the p-value.
15. The p-value is the exact two-sided sign test's, to one part in a million, though below 1e-300 it
    may be 0. The interval is Clopper-Pearson's, with each end right to 0.000001.

## Other rules
- An item that a ranking repeats counts at its first place. The repeat costs no turn, and doesn't end
  the shared opening.
- After the opening, if the rankings hold different versions of one item, the picker's is shown.
- An opening takes its flip even if the two versions are equal, so identical rankings need one.
- If a trial chose several positions outside its list, its refusal names the first that it chose.
- A study's JSON lists its visitors in the order that it first counted them, so a merge puts the other
  study's new ones last. That order doesn't affect whether two studies are equal.
- A verdict's line rounds the share and the interval to six places, and the p-value to six significant
  digits, or `p < 1e-300`. With no voters, the share is "unknown".
