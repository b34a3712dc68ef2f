// Follows the rules all the way from rankings and chosen positions to wins, losses and ties. Like
// laws.stet, this is only here for its proofs.

import ./laws { mirrored }
import ./teamdraft { Outcome, Owner, Tally, Trial, blend, drafted, tally }

// All that goes into one trial.
pub data Search<Item> {
  a: List<Item>,
  b: List<Item>,
  flips: List<Bool>,
  limit: Size,
  chosen: List<Int>,
}

// Blends each search's rankings and tallies what was chosen, as a user of the package would.
pub fn run<Item: Copy, Id: Key>(searches: [Search<Item>], identity: pure fn(Item) -> Id) -> Tally {
  claim succeeds == every search in searches { outcome_of(search, identity) is not none }
  claim if succeeds {
    result.wins == searches.count(search => outcome_of(search, identity) == :win)
      and result.losses == searches.count(search => outcome_of(search, identity) == :loss)
      and result.wins + result.losses + result.ties == searches.size
  }

  tally(searches.map(search => trial_of(search, identity)))
}

fn trial_of<Item: Copy, Id: Key>(search: Search<Item>, identity: pure fn(Item) -> Id) -> Trial {
  claim if succeeds and result.is_valid() {
    outcome_of(search, identity) == outcome_for(result.lead())
  } else {
    outcome_of(search, identity) is none
  }

  shown = blend(search.a, search.b, identity, search.flips, search.limit)
  Trial { owners: shown.owners, chosen: search.chosen }
}

// How a search should go for `a`, or none if it has too few flips or a position outside its list.
pub spec fn outcome_of<Item, Id: Exact>(
  search: Search<Item>,
  identity: fn(Item) -> Id,
) -> Outcome? {
  draft = drafted(search.a, search.b, identity, search.flips, search.limit) catch _ { return none }
  if any position in search.chosen { not 0 <= position < draft.owners.size } { return none }
  outcome_for(
    credit_of(:a, draft.owners, search.chosen) - credit_of(:b, draft.owners, search.chosen)
  )
}

pub spec fn credit_of(owner: Owner, owners: [Owner], chosen: [Int]) -> Int {
  range_list(0, owners.size).count(at => owners.get(at) == owner and chosen.has(at))
}

pub spec fn outcome_for(lead: Int) -> Outcome {
  if lead > 0 { :win } else if lead < 0 { :loss } else { :tie }
}

pub spec fn is_swap_of<Item>(swapped: Search<Item>, search: Search<Item>) -> Bool {
  identical(swapped.a, search.b)
    and identical(swapped.b, search.a)
    and swapped.flips == search.flips.map(flip => not flip)
    and swapped.limit == search.limit
    and swapped.chosen == search.chosen
}

// Swapping the rankings and the flips in every search exchanges the wins and the losses.
pub proof fn swapping_mirrors_the_tally<Item: Copy, Id: Key>(
  searches: [Search<Item>],
  swapped: [Search<Item>],
  identity: pure fn(Item) -> Id,
) {
  require swapped.size == searches.size
  require every at in 0..searches.size { is_swap_of(swapped[at], searches[at]) }

  claim if run(searches, identity) returns total {
    run(swapped, identity) == Tally { wins: total.losses, losses: total.wins, ties: total.ties }
  }

  prove every at in 0..searches.size {
    are_opposite(outcome_of(searches[at], identity), outcome_of(swapped[at], identity))
  } by {
    outcomes_mirror(searches[at], swapped[at], identity)
  }
}

// The rest are steps toward those laws.

spec fn are_opposite(one: Outcome?, other: Outcome?) -> Bool {
  (one is none) == (other is none)
    and (one == :win) == (other == :loss)
    and (one == :loss) == (other == :win)
}

proof fn outcomes_mirror<Item, Id: Exact>(
  search: Search<Item>,
  swapped: Search<Item>,
  identity: fn(Item) -> Id,
) {
  require is_swap_of(swapped, search)

  claim are_opposite(outcome_of(search, identity), outcome_of(swapped, identity))

  laws.drafts_mirror(search.a, search.b, identity, search.flips, swapped.flips, search.limit)
  laws.drafts_mirror(search.b, search.a, identity, swapped.flips, search.flips, search.limit)
}
