# teamdraft

A Stet package that compares two rankings by team-draft interleaving. It blends them into one list
by letting them pick in turn, and credits the items that people choose to the ranking that picked
them. It then gives a verdict, with one vote for each visitor. You supply the coin flips, so any list
can be made again, and the package needs no grants.

Add it to your project with `stet add PATH/TO/THIS/FOLDER search/teamdraft`, and then:

```stet
import search/teamdraft { Blend, Study, Trial }

data Hit { url: Text }

fn page_for(candidate: [Hit], current: [Hit]) -> Blend<Hit> {
  // Flip fair coins afresh for each trial, or one ranking will get the better positions.
  flip_count = teamdraft.flips_needed(candidate.size, current.size, limit: 10)
  flips = List.filled_by(flip_count, _ => Random.below(2) == 0)
  teamdraft.blend(candidate, current, hit => hit.url, flips, limit: 10)
}

fn main() {
  // This is just one query's lists. A real study should cover many different queries.
  candidate = [Hit { url: "/tea" }, Hit { url: "/green" }, Hit { url: "/pots" }]
  current = [Hit { url: "/tea" }, Hit { url: "/towels" }, Hit { url: "/green" }]

  var study = Study.new()
  for visitor in ["ann", "bo", "ann", "cy", "di", "ed", "ann", "flo"] {
    shown = page_for(candidate, current)

    // Show shown.items, and keep shown.owners. Say that the visitor chooses /green.
    position = shown.items.find(Hit { url: "/green" }) else panic("the candidate picks it")
    study.record(visitor, Trial { owners: shown.owners, chosen: [position] })
  }

  tally = study.tally
  Console.print("{tally.wins} won, {tally.losses} lost, {tally.ties} tied")

  // Ask once, at a time that you chose before the study began.
  Console.print("{study.verdict(risk: 0.05)}")
}
```

It prints:

```text
8 won, 0 lost, 0 tied
Ranking a wins at risk 0.05: 6 votes for a and 0 for b, a's share 1 (interval 0.540742 to 1), p = 0.03125
```

[demo/main.stet](demo/main.stet) takes a thousand trials from simulated visitors to a verdict. Build it
with `stet build demo/main.stet -o tmp/demo`, and run `tmp/demo`.

## The calls
The rankings are called `a` and `b`. **Wins and losses are `a`'s.**

| Call | What it does |
|-|-|
| `blend(a, b, identity, flips, limit, pin)` | Returns the `items` to show, and their `owners`: `:a`, `:b` or `:neither`. Fails with `OutOfFlips` if it needs more flips. `limit` and `pin` are optional. |
| `Pin { item, position }` | An item for `blend` to show at a fixed position, counted from 0. |
| `flips_needed(a.size, b.size, limit)` | Returns a number of flips that's always enough, with a pin or without: the smallest of the two sizes and `limit / 2 + 1`, or 0 for a limit of 0. Spare ones are ignored. |
| `Trial { owners, chosen }` | One showing of a list, with the positions that were chosen, counted from 0. |
| `trial.credit()` | Counts the chosen items that each ranking owns. An item that's chosen twice counts once. Fails with `NoSuchPosition` if a position isn't in the list. |
| `trial.outcome()` | Returns `:win`, `:loss` or `:tie`, by which ranking has more credit. Choosing nothing is a tie. |
| `tally(trials)` | Returns a `Tally` of `wins`, `losses` and `ties`. Fails with `BadTrial`, which says which trial had a bad position. |
| `Tally.new()`, `add(trial)` | Count trials as they come. `add` fails with `NoSuchPosition`, or with `TallyFull` as `merge` does. |
| `merge(other)` | Adds another tally's counts, even if they were merged before. Fails with `TallyFull`, and changes nothing, if a count would pass 2^56. |
| `Study.new()`, `study.record(visitor, trial)` | Count trials by visitor. **A trial that's recorded twice counts twice.** Any text is a name, even the empty one, and names match exactly. `record` fails as `add` does, and then changes nothing and adds no visitor. |
| `study.merge(other)` | Adds a study from another server or day. A visitor who's in both is one visitor. **A study that's merged twice counts twice,** so [total the days as below](#totaling-days-safely). Fails with `TallyFull`, and changes nothing, as a tally's `merge` does. |
| `study.tally` | The `Tally` of all the study's trials. |
| `study.visitors()` | Counts the visitors who are `for_a`, `for_b`, `undecided` and `silent`. |
| `study.verdict(risk)` | Returns a `Verdict`, which prints as one line. Fails with `BadRisk` unless `risk` is from 0.000000001 to 0.5. |

`Owner`, `Trial` and `Tally` can be written and read as JSON, so trials can be logged now and scored
later. A trial looks like `{"owners":["neither","b","a"],"chosen":[2]}`.

## Totaling days safely
**Every `record`, `add` and `merge` counts, even if it's a retry.** A study can't tell a retry from another
day with the same counts. Say that six visitors each win three trials on Monday and lose two on Tuesday.
Merge Tuesday into Monday, and `a` wins by 6 votes to 0. Run that merge again, and `b` wins by 6 to 0.

So don't merge into a running total. Keep each day's study, and merge each once into a new, empty one:

```stet
fn total_of(days: Map<Text, Study>) -> Study {
  var total = Study.new()
  for _, day in days { total.merge(day) }
  total
}
```

That changes no day's study, so it gives the same total however often it's run. Keep each study under
its date, as in `days[date] = study`, so that saving a day again replaces it. Likewise, if recording a
day's trials has to be run again, start that day from `Study.new()`.

## Pinning an item
To keep a promoted item at a fixed position, give `blend` a pin. Don't splice it into the list
yourself, or later choices can be credited to the wrong ranking.

```stet
fn page_with_pick(candidate: [Hit], current: [Hit], editors_pick: Hit) -> Blend<Hit> {
  flip_count = teamdraft.flips_needed(candidate.size, current.size, limit: 10)
  flips = List.filled_by(flip_count, _ => Random.below(2) == 0)
  pin = teamdraft.Pin { item: editors_pick, position: 2 }  // It's third on the page.
  teamdraft.blend(candidate, current, hit => hit.url, flips, limit: 10, pin: pin)
}
```

- The pinned item's owner is `:neither`, so choosing it is valid and earns nothing.
- It takes no turn and no flip, doesn't end a shared opening, and doesn't count toward the fair depth.
  Later items move down one, with their owners.
- It counts toward the limit, so a full page has one drafted item fewer.
- If the rankings run out before its position, it comes last.
- If a ranking holds the same item, it's shown once, in the pin's version and place. The rest is
  drafted as if neither ranking held it.
- With no limit, no pin is ever ignored, so one at the largest position, 2^56, comes last. A limit of
  2^56, which is `Size.largest()`, is the same as no limit.
- With any smaller limit, a pin at or past it is ignored. Its item is then like any other, so a ranking
  that holds it may pick it and earn credit.

## The verdict
Don't test a tally's wins against its losses, since a few heavy users can make either ranking look
better. A study puts each visitor in one of four kinds, and only the first two vote:
- **For `a`:** more of their trials were wins than losses, whatever the margins.
- **For `b`:** more were losses than wins.
- **Silent:** none of their trials earned either ranking any credit.
- **Undecided:** all the others.

`risk` is the chance that you accept of a winner by luck alone. It doesn't cover a pair of lists on which
[the draft itself favors one ranking](#whats-fair-and-what-isnt).

| Field | What it holds |
|-|-|
| `winner` | The side with more votes, `:a` or `:b`, if `p_value` is at most the risk. Otherwise none. |
| `votes_for_a`, `votes_for_b` | The number of visitors for each. |
| `p_value` | That of the exact two-sided sign test, to one part in a million. Below 1e-300 it may be 0. With no voters it's 1. |
| `share` | `a`'s share of the voters, or none if there aren't any. |
| `interval` | The share's exact (Clopper-Pearson) interval, with half the risk in each tail. Its `low` and `high` are right to 0.000001. With no voters it's 0 to 1. |
| `risk` | The risk that you gave. |

**No winner doesn't mean that the rankings are equal.** There may just be too few voters to tell. The
interval shows how large a difference could still be there.

**The risk holds for one look, at a time chosen beforehand.** It doesn't hold if you look daily until
there's a winner. Each look is another chance of a false one, so even equal rankings get one in the end.

## A study's JSON
Write a study with `json.encode(study)`, and read it with `json.decode<Study>(text)`:

```json
{"visitors":[
  {"name":"ann","trials":{"wins":2,"losses":1,"credited_ties":0,"uncredited_ties":0}},
  {"name":"bo","trials":{"wins":0,"losses":0,"credited_ties":1,"uncredited_ties":2}}
]}
```

In a credited tie, both rankings earned the same credit, and in an uncredited one, neither earned any.
The tally is added up again on reading. Reading refuses a study that no trials could have made: one
with a negative count, totals past 2^56, a visitor with no trials or a visitor who's listed twice.

Those four counts are all that's kept of a visitor's trials, so a study grows only with its visitors.
Recording ten million trials from a million visitors takes about 1.5 s, and their verdict about 10 ms
([bench/main.stet](bench/main.stet)).

## The draft
1. The list opens with the items that both rankings start with, in the same order. Their owner is
   `:neither`, and they use up no turns. The opening's flip shows `a`'s versions of them if it's true,
   and `b`'s if it's false.
2. In each round after that, both rankings add their best item that isn't shown yet. `a` goes first
   if the round's flip is true, and `b` does if it's false.
3. When one ranking has nothing left, the other adds the rest.
4. A ranking owns its picks down to the *fair depth*, which is the smaller of the two rankings' counts
   of distinct items. The opening's positions count toward it. Every later position's owner is
   `:neither`, whoever picked its item, so choosing it is valid and earns nothing.

**Which flip does what.** A shared opening, however long, has the first flip, and the rounds use the
flips from the second on. With no shared opening, the rounds start at the first. No flips are used
once a ranking has run out. Flips that were logged before the opening had its own may give a
different list where there's an opening, or be one too few.

Items are the same if `identity` gives equal values for them. It may return anything that can be a
Set's key. Neither ranking is read past its first `limit` distinct items, so a short list from long
rankings is cheap.

## What's fair, and what isn't
With fair coins and any `limit`, or none, **choosing by position alone favors neither ranking.** That's
all the fairness that the draft promises.

**When people choose by content, the ranking that places the wanted item lower can win every trial.**
Here the limit is 10, there's one visitor for each of the 64 ways that six flips can fall, and each
chooses `D` alone:

| Ranking | Its items | It places `D` | Its votes |
|-|-|-|-|
| `a` | `A B C D E F G H I J` | fourth | 0 |
| `b` | `E A F B D C G H I J` | fifth | 64 |

`b` passes over `A` and `B`, which `a` has already shown, so it reaches `D` first however the flips fall.
More visitors on the same two lists don't cure that, and only make the wrong verdict look surer. **So a
study should cover many different queries,** and not let one pair of lists decide it.

The fair depth keeps a ranking from winning just by outlasting the other, and owning more of the list.
**The price is that a ranking isn't marked down for returning fewer items.** One that returns 3 is
compared with one that returns 10 on the top 3 positions alone, and one that returns nothing always
ties. If that matters to you, measure it separately.

The rankings may hold different versions of an item, such as with different snippets. Whose version
of the opening is shown says nothing about who picks next, so passing over it, and then choosing by
position, favors neither.

## What's proved
Of one blend, with a pin or without ([drafting.stet](drafting.stet), [laws.stet](laws.stet),
[fairness.stet](fairness.stet)):
- No item appears twice, and only the limit can keep an item out of the list.
- Every item and owner is the one that the draft above calls for, and no ranking owns an item that it
  didn't offer.
- Neither ranking owns a position below the fair depth. Above it, an item that only one ranking
  offered is that ranking's, unless it's pinned.
- At every point in the list where both rankings have items left, their pick counts differ by at
  most one, below the fair depth too.
- Neither ranking owns an item of an opening that they share.
- Swapping the rankings and inverting the flips gives the same list, with the owners and the credit
  mirrored.
- At any limit, if both blends have enough flips, inverting just the flips gives each position that
  one ranking owned to the other. So with fair coins, no position favors either.
- The opening's flip shows `a`'s versions of it or `b`'s. Changing only that flip changes no owner,
  no order and no later item.
- A blend ends, and fails only if the draft needs a flip that it wasn't given.
- `flips_needed` is always enough. It's never more than the shorter ranking's size, the limit, or half
  the limit plus one.
- `OutOfFlips` holds the number of flips that were given.

Of a pin ([drafting.stet](drafting.stet), [pinning.stet](pinning.stet)):
- The pinned item is at its position, or last in a shorter list, however the flips fall.
- Neither ranking owns it. Choosing it is valid, and changes neither ranking's credit.
- The rest of the list is drafted as if neither ranking held that item, at a limit that's one less.
  The rules above about picks, the opening and the fair depth apply to that part of the list.
- With no limit, or one of 2^56, all of that holds for a pin at any position.
- **With a smaller limit, a pin at or past it pins nothing.** It gives the same blend as no pin, so its
  item can move with the flips and earn credit if a ranking holds it.

Of scoring ([scoring.stet](scoring.stet), [laws.stet](laws.stet)):
- A ranking's credit is the number of its items that were chosen, and the one with more wins.
- `tally`, `add` and `merge` count each trial once. They fail exactly when a trial has a position
  outside its list or a count would pass 2^56, and then they change nothing.
- Splitting a batch in two, tallying the parts and merging them gives the tally of the whole.
- `NoSuchPosition` names a chosen position that's outside the list, and `BadTrial` names the first
  trial that has one.
- Owners, trials and tallies that are written as JSON read back unchanged.

Of any number of trials, from the rankings, any pins and the chosen positions through to the tally
([experiment.stet](experiment.stet)):
- Swapping the rankings and inverting the flips exchanges the wins and the losses, and keeps the ties.
- Choosing more or fewer items of a shared opening never changes the tally. If people choose nothing
  else, every trial is a tie.

Of studies, however they're built by recording and merging ([study.stet](study.stet),
[study_json.stet](study_json.stet), [verdict.stet](verdict.stet), [study_laws.stet](study_laws.stet),
[laws.stet](laws.stet)):
- The tally counts each trial once. Each visitor is counted exactly once, as the kind that their trials
  make them.
- The same trials give the same tally, counts and verdict, in any order, and however they're split
  among studies and merged.
- Mirroring every trial's owners exchanges the two sides' votes and the winner, and keeps the p-value.
- `record` and `merge` fail exactly when a trial has a position outside its list or a count of the
  tally would pass 2^56, and then they change nothing.
- A study that's written as JSON reads back unchanged. Reading refuses a visitor with no trials, one
  who's listed twice, and totals past 2^56.
- A verdict is refused exactly when the risk is out of range. Its votes are the visitors for each side.
  There's a winner exactly when the reported p-value is at most the risk, and it has more votes than
  the other side. **That the p-value, the share and the interval are the right numbers is only tested.**

The package's own code never panics, though it can run out of memory.

### Where the proofs stop
The rules about blends and pins are proved only for the item types in [proved.stet](proved.stet):
plain Ints, plain Texts, and one sample record whose identity is an Int, a Text, a borrowed Str or a
pair of its fields.

A trial is counted once each time that you pass it in, so [a retry counts again](#totaling-days-safely).

Nothing checks that your flips are fair, or that you log each list's owners with the right choices.
Nor does anything check that each name is one person, or that you look at the verdict only once.

These are only tested:
- Other items and identities, such as a part of a URL. The tests compare them with a plain model of
  the draft, and do the same for whole experiments that match by URL.
- The verdict's figures. P-values are compared with Pascal's triangle for every split of up to 1,200
  votes, and the interval's ends for up to 40. Both are compared with 50-digit arithmetic for some
  splits of a million votes.
- How the JSON is spelled, and that a tally with an impossible count, or a study with a negative one,
  is refused.
- The failures' messages, and the verdict's line.
- That a study of ten million trials is quick.
- That a short list reads little of long rankings.
- That no smaller number than `flips_needed` would always be enough.
- That wins and losses come out level over every way that the flips can fall, when people choose by
  position alone or pass over a poor version of the opening. What's proved is about the owners.
- This page's examples, in a new project.

That a limit, a size, a count or a pin's position that you supply is between 0 and 2^56 is checked in
your own code, at run time if the compiler can't prove it.
