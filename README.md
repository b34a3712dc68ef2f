# teamdraft

This Stet package tells a search team which of two rankings people prefer, by team-draft interleaving.
The rankings, called `a` and `b`, take turns to pick items for one list, in an order that your coin flips
decide. You show that list, and the items that people choose earn credit for the ranking that picked them.

## A first study
Each position in the list has an *owner*, which is the ranking that earns the credit there: `:a`, `:b` or
`:neither`. A *trial* is one showing of a list, with the positions that were chosen. A *study* counts
trials by visitor, and its *verdict* says whether either ranking won. The *risk* is the chance that you
accept of a winner by luck alone.

Add the package to your project with `stet add PATH/TO/THIS/FOLDER search/teamdraft`. It needs no grants.
Then put this in src/main.stet:

```stet
import search/teamdraft { Blend, Study, Trial }

data Hit { url: Text }

fn page_for(candidate: [Hit], current: [Hit]) -> Blend<Hit> {
  // Flip fair coins afresh for each trial, or one ranking will get the better positions.
  flip_count = teamdraft.flips_needed(candidate.size, current.size, limit: 10)
  flips = List.filled_by(flip_count, _ => Random.below(2) == 0)
  teamdraft.blend(candidate, current, hit => hit.url, flips, limit: 10)
}

fn main() {
  // This is just one query's lists. A real study should cover many different queries.
  candidate = [Hit { url: "/tea" }, Hit { url: "/green" }, Hit { url: "/pots" }]
  current = [Hit { url: "/tea" }, Hit { url: "/towels" }, Hit { url: "/green" }]

  var study = Study.new()
  for visitor in ["ann", "bo", "ann", "cy", "di", "ed", "ann", "flo"] {
    shown = page_for(candidate, current)

    // Show shown.items, and keep shown.owners. Say that the visitor chooses /green.
    position = shown.items.find(Hit { url: "/green" }) else panic("the candidate picks it")
    study.record(visitor, Trial { owners: shown.owners, chosen: [position] })
  }

  tally = study.tally
  Console.print("{tally.wins} won, {tally.losses} lost, {tally.ties} tied")

  // Ask once, at a time that you chose before the study began.
  Console.print("{study.verdict(risk: 0.05)}")
}
```

Here the candidate is `a`, and `stet run` prints:

```text
8 won, 0 lost, 0 tied
Ranking a wins at risk 0.05: 6 votes for a and 0 for b, a's share 1 (interval 0.540742 to 1), p = 0.03125
```

For a longer example, run `stet run demo/main.stet` in this folder.

## Blending two rankings
`blend(a, b, identity, flips, limit)` returns the `items` to show and their `owners`. The same flips always
give the same list. Two items are the same if `identity` returns equal values for them, and it may return
anything that can be a Set's key. The rankings may still hold different *versions* of an item, such as
with different snippets.

The list is drafted like this:
1. It starts with the *shared opening*, which is the items that both rankings start with, in the same
   order. Neither owns them, and they use up no turns. If there's such an opening, it takes the first
   flip, which shows `a`'s versions if it's true and `b`'s if it's false.
2. In each round after that, both rankings add their best item that isn't shown yet. Each round takes
   the next flip, and `a` goes first if it's true.
3. When one ranking has nothing left, the other adds the rest, with no flips.
4. A ranking owns its picks down to the *fair depth*, which is the smaller of the two rankings' counts
   of distinct items. The opening counts toward that depth. Neither owns a later position, so a ranking
   can't win just by outlasting the other.

The list stops at `limit` items, if you give a limit. Neither ranking is read past that many distinct
items, so a short list from long rankings is cheap.

`blend` fails with `OutOfFlips` if it needs more flips, and ignores spare ones. To learn how many to make,
call `flips_needed(a.size, b.size, limit)`. It returns the smallest of the two sizes and `limit / 2 + 1`,
or 0 for a limit of 0. Flips that were logged before the package gave the opening its own may now give a
different list, or be one too few.

### What's fair, and what isn't
With fair coins, choosing by position alone favors neither ranking, even for someone who first passes over
a poor version of the opening. That's all the fairness that the draft promises.

**The draft has its own bias: the ranking that places the wanted item lower can win every trial.** Here
the limit is 10, there's one visitor for each of the 64 ways that six flips can fall, and each chooses `D`:

| Ranking | Its items | It places `D` | Visitors for it |
|-|-|-|-|
| `a` | `A B C D E F G H I J` | fourth | 0 |
| `b` | `E A F B D C G H I J` | fifth | 64 |

`b` passes over `A` and `B`, which `a` has already shown, so it always reaches `D` first. The risk doesn't
cover that, and more visitors on the same two lists only make the wrong verdict look surer. **So a study
should cover many different queries.**

**A ranking isn't marked down for being short.** One that returns 3 items is compared with one that
returns 10 on the top 3 positions alone, and one that returns nothing always ties. If that matters to you,
measure it separately.

### Pinning an item
To keep a promoted item at a fixed position, counted from 0, give `blend` a *pin*. Don't splice the item
in yourself, or later choices can be credited to the wrong ranking.

```stet
fn page_with_pick(candidate: [Hit], current: [Hit], editors_pick: Hit) -> Blend<Hit> {
  flip_count = teamdraft.flips_needed(candidate.size, current.size, limit: 10)
  flips = List.filled_by(flip_count, _ => Random.below(2) == 0)
  pin = teamdraft.Pin { item: editors_pick, position: 2 }  // It's third on the page.
  teamdraft.blend(candidate, current, hit => hit.url, flips, limit: 10, pin: pin)
}
```

The pin's version of the item is shown at that position, or last if the rankings run out first, and
neither ranking owns it. The rest of the list is drafted as if neither ranking held the item, to a limit
that's one less, and then later items move down with their owners. So a trial doesn't judge where a
ranking placed the pinned item.

**A pin at or past the limit is ignored,** and its item can then earn credit like any other. With no limit,
no pin is ignored. A limit of 2^56, which is `Size.largest()`, is the same as none.

## Counting trials
A `Trial { owners, chosen }` has a list's owners and the chosen positions, counted from 0. A ranking's
*credit* is the number of its items that were chosen, and an item that's chosen twice counts once. The
trial is a win if `a` has more credit, a loss if `b` has, and otherwise a tie. A `Tally` holds the `wins`,
`losses` and `ties` of many trials.

| Call | What it does |
|-|-|
| `trial.credit()` | Returns each ranking's credit. |
| `trial.outcome()` | Returns `:win`, `:loss` or `:tie`. |
| `tally(trials)` | Returns the tally of a batch. |
| `Tally.new()`, `add(trial)`, `merge(other)` | Start a tally, count one more trial, and add another tally. |
| `Study.new()`, `record(visitor, trial)` | Start a study, and count a visitor's trial. Any text is a name, even the empty one, and names match exactly. |
| `study.merge(other)` | Adds a study from another server or day. A visitor who's in both is one visitor. |
| `study.tally` | Holds the tally of all the study's trials. |

A trial with a position outside its list is refused with `NoSuchPosition`, or by `tally` with `BadTrial`,
which names the first such trial. A call that would take a count past 2^56 is refused with `TallyFull`. A
refused call changes nothing.

**Every `record`, `add` and `merge` counts, even if it's a retry.** Say that six visitors each win three
trials on Monday and lose two on Tuesday. Merge Tuesday into Monday, and the verdict goes to `a`. Run that
merge again, and it goes to `b`. So don't keep a running total. Keep each day's study, and merge each once
into a new one, which is safe to repeat:

```stet
fn total_of(days: Map<Text, Study>) -> Study {
  var total = Study.new()
  for _, day in days { total.merge(day) }
  total
}
```

Save a day with `days[date] = study`, so that saving it again replaces it. If you have to record a day's
trials again, start that day from `Study.new()`.

## Reading the verdict
Don't test a tally's wins against its losses, since a few heavy users can make either ranking look better.
A verdict gives each visitor one vote at most. `study.visitors()` counts four kinds, and the first two vote:
- Visitors are `for_a` if more of their trials were wins than losses, whatever the margins.
- They're `for_b` if more were losses than wins.
- They're `silent` if none of their trials earned any credit.
- All the others are `undecided`.

**Look at the verdict only once, at a time that you chose beforehand.** Each look is another chance of a
false winner, so if you look daily, even equal rankings get one in the end.

`study.verdict(risk)` fails with `BadRisk` unless the risk is from 0.000000001 to 0.5. The `Verdict` prints
as one line, and has these fields:

| Field | What it holds |
|-|-|
| `votes_for_a`, `votes_for_b` | The number of visitors for each. |
| `risk` | The risk that you gave. |
| `p_value` | The chance that fair coins would split the votes at least this unevenly (the exact two-sided sign test). It's right to one part in a million, but below 1e-300 it may be 0. With no voters it's 1. |
| `winner` | The side with more votes, `:a` or `:b`, if `p_value` is at most the risk, and otherwise none. |
| `share` | `a`'s share of the voters, or none if there aren't any. |
| `interval` | The range of true shares that fit the votes (Clopper-Pearson's), with half the risk in each tail. Its `low` and `high` are right to 0.000001. With no voters it's 0 to 1. |

**No winner doesn't mean that the rankings are equal.** There may just be too few voters to tell. The
interval shows how large a difference could still be there.

## Saving as JSON
`json.encode` and `json.decode` write and read an `Owner`, a `Trial`, a `Tally` or a `Study`, so you can log
now and score later. A trial looks like `{"owners":["neither","b","a"],"chosen":[2]}`. A study keeps just
four counts for each visitor, so it doesn't grow with their trials. In a *credited tie*, both rankings
earned the same credit, and in an *uncredited* one, neither earned any:

```json
{"visitors":[
  {"name":"ann","trials":{"wins":2,"losses":1,"credited_ties":0,"uncredited_ties":0}},
  {"name":"bo","trials":{"wins":0,"losses":0,"credited_ties":1,"uncredited_ties":2}}
]}
```

Reading refuses a study with a negative count, totals past 2^56, a visitor with no trials or a visitor
who's listed twice.

## What's proved
`stet prove --thorough` checks the claims beside the code, and those about several calls in [laws/](laws/).

The rules about blends are proved for six kinds of item and identity ([proved.stet](proved.stet)): plain
Ints, plain Texts, and a sample record that's identified by an Int, a Text, a borrowed Str or a pair.
- Every item and owner is the one that the draft and the pin call for, as they're described above.
- No item appears twice, and only the limit can keep one out.
- Wherever both rankings still have items left to pick, their pick counts differ by at most one.
- No ranking owns an item that it didn't offer.
- Changing only the opening's flip changes no owner, no order and no later item.
- Choosing items of a shared opening never changes a tally, and choosing a pinned item earns no credit.
  The flips never move a pin.
- Swapping the rankings and inverting the flips gives the same list with the owners exchanged. Over any
  number of trials, it exchanges the wins and the losses.
- Inverting just the flips gives each position that one ranking owned to the other, if both blends have
  enough flips.
- A blend always ends, and fails only for lack of a flip. `flips_needed` is enough, with a pin or without.

The rules about counting are proved for any trials:
- Credit, outcomes and the kinds of visitor are as described above. Each call counts each of its trials
  once, and a study counts each visitor once.
- A trial, a merge or a risk is refused exactly when this page says, and then nothing changes.
- Tallying a batch in two parts and merging them gives the tally of the whole. The same trials give the
  same study and verdict in any order, however they're split and merged.
- Exchanging the owners in every trial exchanges the votes and the winner, and keeps the p-value.
- A verdict's votes are the visitors for each side. There's a winner exactly when the reported p-value is
  at most the risk, and it has more votes than the other side.
- What's written as JSON reads back unchanged. A study that breaks a rule under "Saving as JSON" is
  refused, though that's only tested for a negative count.

It's also proved that the package's own code never panics, though it can run out of memory. A limit, a
size, a count or a pin's position has to be from 0 to 2^56, which is checked in your own code.

## What's only tested
`stet test --thorough --scripts` checks the rest:
- Blends with other items and identities, such as a part of a URL, match a plain model of the draft.
- **The p-value, the share and the interval are the right numbers.** P-values match Pascal's triangle for
  every split of up to 1,200 votes, and the interval's ends for up to 40. Both match 50-digit arithmetic
  for some splits of a million votes.
- Wins and losses come out level over all the flips when people choose by position, or pass over a poor
  version of the opening. The proofs cover only the owners.
- No smaller number than `flips_needed` is always enough, and a short list reads little of long rankings.
- The JSON, the failures' messages and the verdict's line are spelled right, and a logged tally with an
  impossible count is refused.
- Large inputs are quick. Recording ten million trials from a million visitors takes about 1.5 s, and
  their verdict about 10 ms ([bench/main.stet](bench/main.stet)).
- This page's examples work in a new project.

Nothing checks that your flips are fair, that you log each list's owners with the right choices, that each
name is one person, or that you look only once.
