// Lemmas about who owns each position.

part of ownership

pub proof fn layouts_mirror<Item, Id: Key>(
  a: [Item],
  b: [Item],
  identity: fn(Item) -> Id,
  flips: [Bool],
  opposite: [Bool],
  limit: Size,
  pin: Pin<Item>?,
) {
  require opposite == flips.map(flip => not flip)

  claim if laid_out(a, b, identity, flips, limit, pin) returns page {
    laid_out(b, a, identity, opposite, limit, pin) returns swapped
      and identical(swapped.items, page.items)
      and swapped.owners == page.owners.map(mirrored)
  }

  pinless = without_pin(a, b, identity, limit, pin)
  drafts_mirror(pinless.a, pinless.b, identity, flips, opposite, pinless.limit)
}

pub proof fn drafts_mirror<Item, Id: Key>(
  a: [Item],
  b: [Item],
  identity: fn(Item) -> Id,
  flips: [Bool],
  opposite: [Bool],
  turns: Int,
) {
  require opposite == flips.map(flip => not flip)

  claim if drafted(a, b, identity, flips, turns) returns draft {
    drafted(b, a, identity, opposite, turns) returns swapped
      and identical(swapped.items, draft.items)
      and swapped.pickers == draft.pickers.map(mirrored)
      and swapped.owners == draft.owners.map(mirrored)
  }

  if turns > 0 {
    drafts_mirror(a, b, identity, flips, opposite, turns - 1)
    if drafted(a, b, identity, flips, turns - 1) returns before { counts_mirror(before.pickers) }
  }
}

pub proof fn counts_mirror(owners: [Owner]) {
  claim owners.map(mirrored).count_of(:a) == owners.count_of(:b)
  claim owners.map(mirrored).count_of(:b) == owners.count_of(:a)
  claim owners.map(mirrored).has(:neither) == owners.has(:neither)
}

proof fn opposite_drafts_mirror<Item, Id: Key>(
  a: [Item],
  b: [Item],
  identity: fn(Item) -> Id,
  flips: [Bool],
  opposite: [Bool],
  turns: Int,
) {
  require opposite == flips.map(flip => not flip) and 0 <= turns <= fair_depth(a, b, identity)

  claim if drafted(a, b, identity, flips, turns) returns one
      and drafted(a, b, identity, opposite, turns) returns other {
    one.items.size == turns
      and other.items.size == turns
      and one.pickers.size == turns
      and other.pickers == one.pickers.map(mirrored)
      and if one.pickers.all(picker => picker == :neither) {
        every at in 0..turns { identity(one.items[at]) == identity(other.items[at]) }
      }
  }

  if turns > 0 {
    opposite_drafts_mirror(a, b, identity, flips, opposite, turns - 1)
    if drafted(a, b, identity, flips, turns - 1) returns one
        and drafted(a, b, identity, opposite, turns - 1) returns other {
      outlasts(a, one.items, identity)
      outlasts(b, one.items, identity)
      outlasts(a, other.items, identity)
      outlasts(b, other.items, identity)
      counts_mirror(one.pickers)
      if one.pickers.all(picker => picker == :neither) {
        common.versions_are_ignored(a, one.items, other.items, identity)
        common.versions_are_ignored(b, one.items, other.items, identity)
      }
    }
  }
}

proof fn outlasts<Item, Id: Key>(ranking: [Item], shown: [Item], identity: fn(Item) -> Id) {
  require shown.size < without_repeats(ranking, identity).size

  claim has_items_left(ranking, shown, identity)

  if not has_items_left(ranking, shown, identity) {
    common.no_more_than(without_repeats(ranking, identity), shown, identity)
  }
}

proof fn pickers_are_kept<Item, Id: Key>(
  a: [Item],
  b: [Item],
  identity: fn(Item) -> Id,
  flips: [Bool],
  turns: Int,
  more: Int,
) {
  require 0 <= turns <= more

  claim if drafted(a, b, identity, flips, more) returns later {
    drafted(a, b, identity, flips, turns) returns earlier
      and earlier.pickers.size <= later.pickers.size
      and every at, picker in earlier.pickers { later.pickers[at] == picker }
  }

  if turns < more { pickers_are_kept(a, b, identity, flips, turns, more - 1) }
}
