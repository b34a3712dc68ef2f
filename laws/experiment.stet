// Laws that follow any number of searches from their rankings and chosen positions to wins, losses
// and ties.

import ../teamdraft {
  Outcome, Owner, Pin, Tally, Trial, blend, in_force, laid_out, tally, without_pin,
}
import ./ownership
import ./shared_opening { is_shared_opening }

part proofs/experiment

// All that goes into one trial.
pub data Search<Item> {
  a: List<Item>,
  b: List<Item>,
  flips: List<Bool>,
  limit: Size,
  pin: Pin<Item>? = none,
  chosen: List<Int>,
}

// Blends each search's rankings and tallies what was chosen, as a user of the package would.
pub fn run<Item: Copy, Id: Key>(searches: [Search<Item>], identity: pure fn(Item) -> Id) -> Tally {
  claim succeeds == every search in searches { outcome_of(search, identity) is not none }
  claim if succeeds {
    result.wins == searches.count(search => outcome_of(search, identity) == :win)
      and result.losses == searches.count(search => outcome_of(search, identity) == :loss)
      and result.wins + result.losses + result.ties == searches.size
  }

  tally(searches.map(search => trial_of(search, identity)))
}

fn trial_of<Item: Copy, Id: Key>(search: Search<Item>, identity: pure fn(Item) -> Id) -> Trial {
  claim if succeeds and result.is_valid() {
    outcome_of(search, identity) == outcome_for(result.lead())
  } else {
    outcome_of(search, identity) is none
  }

  shown = blend(search.a, search.b, identity, search.flips, search.limit, search.pin)
  Trial { owners: shown.owners, chosen: search.chosen }
}

// How a search should go for `a`, or none if it has too few flips or a position outside its list.
pub spec fn outcome_of<Item, Id: Key>(search: Search<Item>, identity: fn(Item) -> Id) -> Outcome? {
  draft = laid_out(search.a, search.b, identity, search.flips, search.limit, search.pin) catch _ {
    return none
  }

  if any position in search.chosen { not 0 <= position < draft.owners.size } { return none }
  outcome_for(
    credit_of(:a, draft.owners, search.chosen) - credit_of(:b, draft.owners, search.chosen)
  )
}

pub spec fn credit_of(owner: Owner, owners: [Owner], chosen: [Int]) -> Int {
  range_list(0, owners.size).count(at => owners.get(at) == owner and chosen.has(at))
}

pub spec fn outcome_for(lead: Int) -> Outcome {
  if lead > 0 { :win } else if lead < 0 { :loss } else { :tie }
}

pub spec fn is_swap_of<Item>(swapped: Search<Item>, search: Search<Item>) -> Bool {
  identical(swapped.a, search.b)
    and identical(swapped.b, search.a)
    and swapped.flips == search.flips.map(flip => not flip)
    and swapped.limit == search.limit
    and identical(swapped.pin, search.pin)
    and swapped.chosen == search.chosen
}

// Swapping the rankings and the flips in every search exchanges the wins and the losses.
pub proof fn swapping_mirrors_the_tally<Item: Copy, Id: Key>(
  searches: [Search<Item>],
  swapped: [Search<Item>],
  identity: pure fn(Item) -> Id,
) {
  require swapped.size == searches.size
  require every at in 0..searches.size { is_swap_of(swapped[at], searches[at]) }

  claim if run(searches, identity) returns total {
    run(swapped, identity) == Tally { wins: total.losses, losses: total.wins, ties: total.ties }
  }

  prove every at in 0..searches.size {
    are_opposite(outcome_of(searches[at], identity), outcome_of(swapped[at], identity))
  } by {
    outcomes_mirror(searches[at], swapped[at], identity)
  }
}

pub spec fn shares<Item, Id: Key>(
  search: Search<Item>,
  opening: [Item],
  identity: fn(Item) -> Id,
) -> Bool {
  pinless = without_pin(search.a, search.b, identity, search.limit, search.pin)
  is_shared_opening(opening, pinless.a, pinless.b, identity)
    and opening_end(search, opening) <= search.limit
}

// How many positions the opening takes up, along with any pin that's in it or just after it.
pub spec fn opening_end<Item>(search: Search<Item>, opening: [Item]) -> Int {
  opening.size
    + Int(in_force(search.pin, search.limit) is some(pinned) and pinned.position <= opening.size)
}

// The searches differ only in which of the first `size` positions were chosen.
pub spec fn differ_within<Item>(search: Search<Item>, other: Search<Item>, size: Int) -> Bool {
  identical(other, Search { ..search, chosen: other.chosen })
    and (every at in search.chosen { 0 <= at < size or other.chosen.has(at) })
    and (every at in other.chosen { 0 <= at < size or search.chosen.has(at) })
}

// Whatever people choose in the openings that the rankings share, the tally is the same.
pub proof fn openings_never_change_the_tally<Item: Copy, Id: Key>(
  searches: [Search<Item>],
  others: [Search<Item>],
  openings: [List<Item>],
  identity: pure fn(Item) -> Id,
) {
  require others.size == searches.size and openings.size == searches.size
  require every at in 0..searches.size {
    shares(searches[at], openings[at], identity)
      and differ_within(searches[at], others[at], opening_end(searches[at], openings[at]))
  }

  claim if run(searches, identity) returns total { run(others, identity) == total }

  prove every at in 0..searches.size {
    outcome_of(searches[at], identity) == outcome_of(others[at], identity)
  } by {
    opening_never_changes_the_outcome(searches[at], others[at], openings[at], identity)
  }
}

// If people only choose from those openings, every trial is a tie.
pub proof fn openings_alone_give_ties<Item: Copy, Id: Key>(
  searches: [Search<Item>],
  openings: [List<Item>],
  identity: pure fn(Item) -> Id,
) {
  require openings.size == searches.size
  require every at, search in searches {
    shares(search, openings[at], identity)
      and search.chosen.all(position => position < opening_end(search, openings[at]))
  }

  claim if run(searches, identity) returns total {
    total == Tally { wins: 0, losses: 0, ties: searches.size }
  }

  prove every at, search in searches { (outcome_of(search, identity) else :tie) == :tie } by {
    opening_alone_gives_a_tie(search, openings[at], identity)
  }
}
