// Laws that show that a pin can't sway a trial.

import ../teamdraft { Pin, Trial, blend }
import ./proofs/common

// A pinned item is shown, and it's in the same place however the flips fall.
pub proof fn flips_never_move_a_pin<Item: Copy, Id: Key>(
  a: [Item],
  b: [Item],
  identity: pure fn(Item) -> Id,
  flips: [Bool],
  other_flips: [Bool],
  limit: Size,
  pin: Pin<Item>,
) {
  claim if (pin.position < limit or limit == Size.largest())
      and blend(a, b, identity, flips, limit, pin) returns one
      and blend(a, b, identity, other_flips, limit, pin) returns other {
    one.items.size == other.items.size
      and (any item in one.items { identical(item, pin.item) })
      and every at, item in one.items {
        (identity(item) == identity(pin.item)) == (identity(other.items[at]) == identity(pin.item))
      }
  }

  common.flips_never_shorten_the_list(a, b, identity, flips, other_flips, limit, pin)
  common.flips_never_shorten_the_list(a, b, identity, other_flips, flips, limit, pin)
}

// Whatever else was chosen, choosing a pinned item too is valid, and changes neither side's credit.
pub proof fn choosing_a_pin_earns_nothing<Item: Copy, Id: Key>(
  a: [Item],
  b: [Item],
  identity: pure fn(Item) -> Id,
  flips: [Bool],
  limit: Size,
  pin: Pin<Item>,
  position: Int,
  without: Trial,
  along: Trial,
) {
  claim if (pin.position < limit or limit == Size.largest())
      and blend(a, b, identity, flips, limit, pin) returns page
      and page.items.get(position) is some(item)
      and identity(item) == identity(pin.item)
      and without.owners == page.owners
      and along.owners == page.owners
      and along.chosen == without.chosen + [position]
      and without.credit() returns credit {
    along.credit() == credit
  }
}

// Someone who sets no limit never loses a pin, whatever its position. Its item is shown once, in
// the same place however the flips fall, and has no owner.
pub proof fn with_no_limit_a_pin_always_holds<Item: Copy, Id: Key>(
  a: [Item],
  b: [Item],
  identity: pure fn(Item) -> Id,
  flips: [Bool],
  other_flips: [Bool],
  pin: Pin<Item>,
) {
  claim if blend(a, b, identity, flips, pin: pin) returns one
      and blend(a, b, identity, other_flips, pin: pin) returns other {
    place = min(pin.position, one.items.size - 1)
    identical(one.items.get(place), some(pin.item))
      and identical(other.items.get(place), some(pin.item))
      and one.owners.get(place) == :neither
      and every at, item in one.items { at == place or identity(item) != identity(pin.item) }
  }

  flips_never_move_a_pin(a, b, identity, flips, other_flips, Size.largest(), pin)
}

// If there's a limit, a pin at or past it changes nothing, even if a ranking holds its item.
pub proof fn a_pin_past_the_limit_is_ignored<Item: Copy, Id: Key>(
  a: [Item],
  b: [Item],
  identity: pure fn(Item) -> Id,
  flips: [Bool],
  limit: Size,
  pin: Pin<Item>,
) {
  claim if pin.position >= limit and limit < Size.largest() {
    (blend(a, b, identity, flips, limit, pin) succeeds)
      == (blend(a, b, identity, flips, limit) succeeds)
  }

  claim if pin.position >= limit
      and limit < Size.largest()
      and blend(a, b, identity, flips, limit) returns plain {
    identical(blend(a, b, identity, flips, limit, pin), plain)
  }
}
