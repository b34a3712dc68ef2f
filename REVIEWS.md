# Reviews

## 2027-01-08, at 96eda43 (after pinning)
**No bug found.** All of this was tried from new projects that add the package.
- **Blends:** 100,000 random ones matched a separate model, under each of eight identity types,
  including optionals, a variant, a list and a part of a URL. They had repeats, shared openings, empty
  rankings, too few flips, pins that the rankings hold, and pins at and past the limit.
- **Callers with no pin:** the tests from before pinning pass unchanged. Callers with claims of their
  own, `must not panic`, borrowed items or a generic wrapper work as they did before it.
- **Verdicts:** 375 splits of up to five million votes, each at three risks, matched 40-digit
  arithmetic. People who chose blindly from pinned, uneven rankings gave a winner in 49 of 1,000
  studies, at a risk of 0.05.
- **Logs and limits:** JSON that's cut short, doubled, null or out of range is refused, and so is a
  risk of NaN. A study that's merged with itself until it's full is refused cleanly, and reads back.
- **Time:** blending 3 million items takes about 1 s, pinned or not. So does merging 3 million
  one-visitor studies, and so does reading the result's 287 MB of JSON.

### For the owner to decide
None of these breaks a stated rule, but each could hurt a user.
1. **A study that's merged twice counts twice, and can reverse the verdict.** Six visitors each win
   three trials on Monday and lose two on Tuesday. Merging Tuesday once gives "Ranking a wins", and
   merging it again, as a retried job might, gives "Ranking b wins". Both have p = 0.03125.
2. **Looking daily finds false winners,** as README warns. With 30 looks each, 235 of the 1,000 blind
   studies above showed a winner at some point.
3. **An ignored pin's item can earn credit, and move with the flips** (open in NOTES.md). With `a` as
   `P B C D`, `b` as `W X Y Z`, `P` pinned at 4 and a limit of 4, true flips give `P W B X` and false
   ones give `W P X B`. `a` owns `P` in both. A caller who counts from 1 and pins the last place gets
   this with no warning.
4. **A ranking's placing of the pinned item isn't judged** (open in NOTES.md). `P A B` against `A B P`,
   with `P` pinned, has no owners, so every trial is a tie.
5. **Returning fewer items costs a ranking nothing,** as README warns. `A` against `A X Y Z` has no
   owners, so it ties even if everyone chooses `X`.
