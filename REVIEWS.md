# Reviews

## 2027-01-08, at 96eda43 (after pinning)
**No bug found.** All of this was tried from new projects that add the package.
- **Blends:** 100,000 random ones matched a separate model, under each of eight identity types,
  including optionals, a variant, a list and a part of a URL. They had repeats, shared openings, empty
  rankings, too few flips, pins that the rankings hold, and pins at and past the limit.
- **Callers with no pin:** the tests from before pinning pass unchanged. Callers with claims of their
  own, `must not panic`, borrowed items or a generic wrapper work as they did before it.
- **Verdicts:** 375 splits of up to five million votes, each at three risks, matched 40-digit
  arithmetic. People who chose blindly from pinned, uneven rankings gave a winner in 49 of 1,000
  studies, at a risk of 0.05.
- **Logs and limits:** JSON that's cut short, doubled, null or out of range is refused, and so is a
  risk of NaN. A study that's merged with itself until it's full is refused cleanly, and reads back.
- **Time:** blending 3 million items takes about 1 s, pinned or not. So does merging 3 million
  one-visitor studies, and so does reading the result's 287 MB of JSON.

### For the owner to decide
None of these breaks a stated rule, but each could hurt a user.
1. **A study that's merged twice counts twice, and can reverse the verdict.** Six visitors each win
   three trials on Monday and lose two on Tuesday. Merging Tuesday once gives "Ranking a wins", and
   merging it again, as a retried job might, gives "Ranking b wins". Both have p = 0.03125.
2. **Looking daily finds false winners,** as README warns. With 30 looks each, 235 of the 1,000 blind
   studies above showed a winner at some point.
3. **An ignored pin's item can earn credit, and move with the flips** (open in NOTES.md). With `a` as
   `P B C D`, `b` as `W X Y Z`, `P` pinned at 4 and a limit of 4, true flips give `P W B X` and false
   ones give `W P X B`. `a` owns `P` in both. A caller who counts from 1 and pins the last place gets
   this with no warning.
4. **A ranking's placing of the pinned item isn't judged** (open in NOTES.md). `P A B` against `A B P`,
   with `P` pinned, has no owners, so every trial is a tie.
5. **Returning fewer items costs a ranking nothing,** as README warns. `A` against `A X Y Z` has no
   owners, so it ties even if everyone chooses `X`.

## 2027-01-08, at a255a90 (a second look)
**One minor bug found.** This review tried what the one above didn't, from a new project.
- **Printed text:** 55,998 verdict lines had the right votes, winner and rounding, with their p-values
  checked against exact fractions. Each failure's message reaches a caller, even for extreme values.
- **Names and logs:** a study with every Unicode character as a name, a 5 MB name and a study's JSON as
  a name reads back unchanged, and so do studies inside a caller's record. A visitor who's repeated
  under another escape is refused, and so is a count or a position that would wrap at 2^64.
- **Sharing:** 200 tasks that record and merge into one study give the same study as one task. A copy
  doesn't change with its original, and a caller can't edit a study's tally.
- **JavaScript:** callers that were run with `--js` gave the same pinned blends, messages and 1,218
  verdicts as native ones.
- **Time:** blending 500,000 items took under 1 s with ids that differ only in their high bits, pairs,
  long texts that differ only in the middle, or one id for all. A page of 100 KB items takes 0.1 ms.
- **People who choose by content:** 417,600 blends covered all the flips for pairs of rankings of 3 to 6
  items, from at most 7. See 6 below.

### Bug
**With no limit, a pin at the largest position is silently ignored.** A caller might well write
`Size.largest()` to mean "last", and README allows positions up to 2^56. Only that position is affected.
- **Input:** `a` is `A B C D`, `b` is `W X Y Z`, the flips are true, false, true, true, no limit is
  given, and the pin is `Pin { item: "P", position: Size.largest() }`.
- **Right answer:** `A W X B C Y D Z P`, as at `Size.largest() - 1`. The ticket, README and rule 20 put
  the pin last if the rankings run out first. Rule 23 shouldn't apply, since the caller set no limit.
  `blend`'s signature does show a default of `Size.largest()`, but README just calls it optional.
- **What it did:** `A W X B C Y D Z`, with no `P`. If `a` is `P B C D`, then `P` is first with true flips
  and second with false ones, and choosing it is a win for `a`.

### For the owner to decide
This adds to the five above. It follows from the draft as it's specified, so it isn't a bug. But README
doesn't warn of it, and says that any limit "gives a fair trial".

6. **The ranking that places the wanted item lower can win every trial.** `a` is `A B C D E F G H I J`,
   with `D` fourth, and `b` is `E A F B D C G H I J`, with `D` fifth. `b` passes over `A` and `B`, which
   `a` has shown, so it reaches `D` first however the flips fall. With a limit of 10 and 100 visitors
   who each choose `D` alone, the verdict is "Ranking b wins", by 100 votes to 0, with p = 1.57772e-30.
   It's the same if `b` is `X A Y D E F G H I J`, where both have `D` fourth. More visitors don't cure
   it. Of the 15,120 six-item cases in which `a` placed the one wanted item higher, or alone offered it,
   `a` lost 66 and came out level in 2,129.
