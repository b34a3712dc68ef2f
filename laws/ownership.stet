// Laws about which ranking owns each position of a blend.

import ../teamdraft {
  Owner, Pin, blend, drafted, fair_depth, has_items_left, in_force, is_pinned, laid_out,
  without_pin, without_repeats,
}
import ./proofs/common
import ./terms { may_own, mirrored, place_in_draft }

part proofs/ownership

// Swapping the rankings and the flips gives the same list, with the owners mirrored.
pub proof fn swapping_mirrors_the_owners<Item: Copy, Id: Key>(
  a: [Item],
  b: [Item],
  identity: pure fn(Item) -> Id,
  flips: [Bool],
  opposite: [Bool],
  limit: Size,
  pin: Pin<Item>?,
) {
  require opposite == flips.map(flip => not flip)

  claim if blend(a, b, identity, flips, limit, pin) returns blended {
    identical(blend(b, a, identity, opposite, limit, pin).items, blended.items)
      and blend(b, a, identity, opposite, limit, pin).owners == blended.owners.map(mirrored)
  }

  layouts_mirror(a, b, identity, flips, opposite, limit, pin)
}

// An item that only one ranking offered is never credited to the other, or, above the fair depth,
// to neither, unless it's pinned.
pub proof fn owners_offered_their_items<Item: Copy, Id: Key>(
  a: [Item],
  b: [Item],
  identity: pure fn(Item) -> Id,
  flips: [Bool],
  limit: Size,
  pin: Pin<Item>?,
) {
  spec pinless = without_pin(a, b, identity, limit, pin)

  claim if blend(a, b, identity, flips, limit, pin) returns blended {
    every at, item in blended.items {
      if not is_pinned(item, in_force(pin, limit), identity)
          and place_in_draft(at, limit, pin) < fair_depth(pinless.a, pinless.b, identity) {
        may_own(blended.owners[at], item, a, b, identity)
      } else {
        blended.owners[at] == :neither
      }
    }
  }

  common.picks_come_from_their_rankings(pinless.a, pinless.b, identity, flips, pinless.limit)
}

// At any limit, the opposite flips give each position that one ranking owned to the other. So with
// fair coins, each is as likely to own it.
pub proof fn opposite_flips_exchange_the_owners<Item: Copy, Id: Key>(
  a: [Item],
  b: [Item],
  identity: pure fn(Item) -> Id,
  flips: [Bool],
  opposite: [Bool],
  limit: Size,
  pin: Pin<Item>?,
) {
  require opposite == flips.map(flip => not flip)

  claim if blend(a, b, identity, flips, limit, pin) returns one
      and blend(a, b, identity, opposite, limit, pin) returns other {
    other.owners == one.owners.map(mirrored)
  }

  pinless = without_pin(a, b, identity, limit, pin)
  turns = pinless.limit
  depth = min(turns, fair_depth(pinless.a, pinless.b, identity))
  opposite_drafts_mirror(pinless.a, pinless.b, identity, flips, opposite, depth)
  pickers_are_kept(pinless.a, pinless.b, identity, flips, depth, turns)
  pickers_are_kept(pinless.a, pinless.b, identity, opposite, depth, turns)
  common.flips_never_shorten_the_list(a, b, identity, flips, opposite, limit, pin)
  common.flips_never_shorten_the_list(a, b, identity, opposite, flips, limit, pin)
}
