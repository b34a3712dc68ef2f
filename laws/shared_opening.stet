// Laws about the items that both rankings start with.

import ../teamdraft { Pin, best_left, blend, drafted, in_force, is_among, is_pinned, without_pin }
import ./proofs/common
import ./terms { place_in_draft }

part proofs/shared_opening

// The ranking starts with these items, in this order, once its repeats are passed over.
pub spec fn opens_with<Item, Id: Key>(
  ranking: [Item],
  opening: [Item],
  identity: fn(Item) -> Id,
) -> Bool {
  every at in 0..opening.size {
    best_left(ranking, opening[..at], identity) is some(item)
      and identity(item) == identity(opening[at])
  }
}

// Both rankings start with these items, and may agree for longer still.
pub spec fn is_shared_opening<Item, Id: Key>(
  opening: [Item],
  a: [Item],
  b: [Item],
  identity: fn(Item) -> Id,
) -> Bool {
  opens_with(a, opening, identity) and opens_with(b, opening, identity)
}

// However long the opening that the rankings share, neither owns an item of it.
pub proof fn shared_opening_has_no_owner<Item: Copy, Id: Key>(
  a: [Item],
  b: [Item],
  identity: pure fn(Item) -> Id,
  opening: [Item],
  flips: [Bool],
  limit: Size,
  pin: Pin<Item>?,
) {
  spec pinless = without_pin(a, b, identity, limit, pin)

  require is_shared_opening(opening, pinless.a, pinless.b, identity)

  claim if blend(a, b, identity, flips, limit, pin) returns blended {
    every at, item in blended.items {
      if is_among(item, opening, identity) { blended.owners[at] == :neither }
    }
  }

  draft_starts_with_the_opening(pinless.a, pinless.b, opening, identity, flips, pinless.limit)
}

// The rankings share an opening, and this is all of it.
pub spec fn is_whole_opening<Item, Id: Key>(
  opening: [Item],
  a: [Item],
  b: [Item],
  identity: fn(Item) -> Id,
) -> Bool {
  opening.size > 0
    and is_shared_opening(opening, a, b, identity)
    and not (best_left(a, opening, identity) is some(from_a)
      and best_left(b, opening, identity) is some(from_b)
      and identity(from_a) == identity(from_b))
}

// The opening's flip shows `a`'s versions of it or `b`'s, and changes nothing else. So however
// people react to a version, it tells nothing of who owns what they go on to choose.
pub proof fn opening_flip_only_picks_versions<Item: Copy, Id: Key>(
  a: [Item],
  b: [Item],
  identity: pure fn(Item) -> Id,
  opening: [Item],
  heads: [Bool],
  tails: [Bool],
  limit: Size,
  pin: Pin<Item>?,
) {
  spec pinless = without_pin(a, b, identity, limit, pin)

  require is_whole_opening(opening, pinless.a, pinless.b, identity)
  require heads.first() == true and tails.first() == false and heads[1..] == tails[1..]

  claim (blend(a, b, identity, heads, limit, pin) succeeds)
    == (blend(a, b, identity, tails, limit, pin) succeeds)
  claim if blend(a, b, identity, heads, limit, pin) returns one
      and blend(a, b, identity, tails, limit, pin) returns other {
    other.owners == one.owners and every at in 0..one.items.size {
      place = place_in_draft(at, limit, pin)
      if place < opening.size and not is_pinned(one.items[at], in_force(pin, limit), identity) {
        identical(one.items.get(at), best_left(pinless.a, opening[..place], identity))
          and identical(other.items.get(at), best_left(pinless.b, opening[..place], identity))
      } else {
        identical(other.items[at], one.items[at])
      }
    }
  }

  drafts_differ_only_in_versions(
    pinless.a, pinless.b, identity, opening, heads, tails, pinless.limit,
  )
}
