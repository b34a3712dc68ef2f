// Rules that span several calls. This file is only here for its proofs, and proved.stet names the
// types that they're checked for.

import ../teamdraft {
  Owner, Pin, best_left, blend, drafted, fair_depth, in_force, is_pinned, laid_out, unpinned,
}
import ./terms { may_own, mirrored, place_in_draft, turns_within }

// Swapping the rankings and the flips gives the same list, with the owners mirrored.
pub proof fn swapping_mirrors_the_owners<Item: Copy, Id: Key>(
  a: [Item],
  b: [Item],
  identity: pure fn(Item) -> Id,
  flips: [Bool],
  opposite: [Bool],
  limit: Size,
  pin: Pin<Item>?,
) {
  require opposite == flips.map(flip => not flip)

  claim if blend(a, b, identity, flips, limit, pin) returns blended {
    identical(blend(b, a, identity, opposite, limit, pin).items, blended.items)
      and blend(b, a, identity, opposite, limit, pin).owners == blended.owners.map(mirrored)
  }

  layouts_mirror(a, b, identity, flips, opposite, limit, pin)
}

// An item that only one ranking offered is never credited to the other, or, above the fair depth,
// to neither, unless it's pinned.
pub proof fn owners_offered_their_items<Item: Copy, Id: Key>(
  a: [Item],
  b: [Item],
  identity: pure fn(Item) -> Id,
  flips: [Bool],
  limit: Size,
  pin: Pin<Item>?,
) {
  spec rest_a = unpinned(a, in_force(pin, limit), identity)
  spec rest_b = unpinned(b, in_force(pin, limit), identity)

  claim if blend(a, b, identity, flips, limit, pin) returns blended {
    every at, item in blended.items {
      if not is_pinned(item, in_force(pin, limit), identity)
          and place_in_draft(at, limit, pin) < fair_depth(rest_a, rest_b, identity) {
        may_own(blended.owners[at], item, a, b, identity)
      } else {
        blended.owners[at] == :neither
      }
    }
  }

  picks_come_from_their_rankings(rest_a, rest_b, identity, flips, turns_within(limit, pin))
}

// The rest are steps toward those laws.

pub proof fn layouts_mirror<Item, Id: Key>(
  a: [Item],
  b: [Item],
  identity: fn(Item) -> Id,
  flips: [Bool],
  opposite: [Bool],
  limit: Size,
  pin: Pin<Item>?,
) {
  require opposite == flips.map(flip => not flip)

  claim if laid_out(a, b, identity, flips, limit, pin) returns page {
    laid_out(b, a, identity, opposite, limit, pin) returns swapped
      and identical(swapped.items, page.items)
      and swapped.owners == page.owners.map(mirrored)
  }

  rest_a = unpinned(a, in_force(pin, limit), identity)
  rest_b = unpinned(b, in_force(pin, limit), identity)
  drafts_mirror(rest_a, rest_b, identity, flips, opposite, turns_within(limit, pin))
}

pub proof fn drafts_mirror<Item, Id: Key>(
  a: [Item],
  b: [Item],
  identity: fn(Item) -> Id,
  flips: [Bool],
  opposite: [Bool],
  turns: Int,
) {
  require opposite == flips.map(flip => not flip)

  claim if drafted(a, b, identity, flips, turns) returns draft {
    drafted(b, a, identity, opposite, turns) returns swapped
      and identical(swapped.items, draft.items)
      and swapped.pickers == draft.pickers.map(mirrored)
      and swapped.owners == draft.owners.map(mirrored)
  }

  if turns > 0 {
    drafts_mirror(a, b, identity, flips, opposite, turns - 1)
    if drafted(a, b, identity, flips, turns - 1) returns before { counts_mirror(before.pickers) }
  }
}

pub proof fn counts_mirror(owners: [Owner]) {
  claim owners.map(mirrored).count_of(:a) == owners.count_of(:b)
  claim owners.map(mirrored).count_of(:b) == owners.count_of(:a)
  claim owners.map(mirrored).has(:neither) == owners.has(:neither)
}

pub proof fn picks_come_from_their_rankings<Item, Id: Key>(
  a: [Item],
  b: [Item],
  identity: fn(Item) -> Id,
  flips: [Bool],
  turns: Int,
) {
  claim if drafted(a, b, identity, flips, turns) returns draft {
    draft.pickers.size == draft.items.size
      and every at, item in draft.items { may_own(draft.pickers[at], item, a, b, identity) }
  }

  if turns > 0 {
    picks_come_from_their_rankings(a, b, identity, flips, turns - 1)
  }
}

pub proof fn versions_are_ignored<Item, Id: Key>(
  ranking: [Item],
  shown: [Item],
  alike: [Item],
  identity: fn(Item) -> Id,
) {
  require alike.size == shown.size
  require every at in 0..shown.size { identity(shown[at]) == identity(alike[at]) }

  claim identical(best_left(ranking, shown, identity), best_left(ranking, alike, identity))
}
