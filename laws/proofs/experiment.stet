// Lemmas about single searches.

part of experiment

spec fn are_opposite(one: Outcome?, other: Outcome?) -> Bool {
  (one is none) == (other is none)
    and (one == :win) == (other == :loss)
    and (one == :loss) == (other == :win)
}

proof fn outcomes_mirror<Item, Id: Key>(
  search: Search<Item>,
  swapped: Search<Item>,
  identity: fn(Item) -> Id,
) {
  require is_swap_of(swapped, search)

  claim are_opposite(outcome_of(search, identity), outcome_of(swapped, identity))

  ownership.layouts_mirror(
    search.a, search.b, identity, search.flips, swapped.flips, search.limit, search.pin,
  )
  ownership.layouts_mirror(
    search.b, search.a, identity, swapped.flips, search.flips, search.limit, search.pin,
  )
}

proof fn opening_never_changes_the_outcome<Item, Id: Key>(
  search: Search<Item>,
  other: Search<Item>,
  opening: [Item],
  identity: fn(Item) -> Id,
) {
  require shares(search, opening, identity)
    and differ_within(search, other, opening_end(search, opening))

  claim outcome_of(search, identity) == outcome_of(other, identity)

  opening_is_unowned(search, opening, identity)
}

proof fn opening_alone_gives_a_tie<Item, Id: Key>(
  search: Search<Item>,
  opening: [Item],
  identity: fn(Item) -> Id,
) {
  require shares(search, opening, identity)
    and search.chosen.all(position => position < opening_end(search, opening))

  claim (outcome_of(search, identity) else :tie) == :tie

  opening_is_unowned(search, opening, identity)
}

proof fn opening_is_unowned<Item, Id: Key>(
  search: Search<Item>,
  opening: [Item],
  identity: fn(Item) -> Id,
) {
  require shares(search, opening, identity)

  claim if laid_out(
    search.a, search.b, identity, search.flips, search.limit, search.pin,
  ) returns page {
    every at in 0..opening_end(search, opening) { page.owners.get(at) == :neither }
  }

  pinless = without_pin(search.a, search.b, identity, search.limit, search.pin)
  shared_opening.draft_starts_with_the_opening(
    pinless.a, pinless.b, opening, identity, search.flips, pinless.limit,
  )
}
