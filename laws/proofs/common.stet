// Lemmas about the draft that the laws of several files rest on.

import ../../teamdraft {
  Pin, best_left, blend, drafted, has_items_left, has_no_repeats, without_pin,
}
import ../terms { may_own }

pub proof fn versions_are_ignored<Item, Id: Key>(
  ranking: [Item],
  shown: [Item],
  alike: [Item],
  identity: fn(Item) -> Id,
) {
  require alike.size == shown.size
  require every at in 0..shown.size { identity(shown[at]) == identity(alike[at]) }

  claim identical(best_left(ranking, shown, identity), best_left(ranking, alike, identity))
}

pub proof fn picks_come_from_their_rankings<Item, Id: Key>(
  a: [Item],
  b: [Item],
  identity: fn(Item) -> Id,
  flips: [Bool],
  turns: Int,
) {
  claim if drafted(a, b, identity, flips, turns) returns draft {
    draft.pickers.size == draft.items.size
      and every at, item in draft.items { may_own(draft.pickers[at], item, a, b, identity) }
  }

  if turns > 0 {
    picks_come_from_their_rankings(a, b, identity, flips, turns - 1)
  }
}

pub proof fn flips_never_shorten_the_list<Item: Copy, Id: Key>(
  a: [Item],
  b: [Item],
  identity: pure fn(Item) -> Id,
  flips: [Bool],
  other_flips: [Bool],
  limit: Size,
  pin: Pin<Item>?,
) {
  claim if blend(a, b, identity, flips, limit, pin) returns one
      and blend(a, b, identity, other_flips, limit, pin) returns other {
    one.items.size <= other.items.size
  }

  pinless = without_pin(a, b, identity, limit, pin)
  picks_come_from_their_rankings(pinless.a, pinless.b, identity, flips, pinless.limit)
  if blend(a, b, identity, flips, limit, pin) returns one
      and blend(a, b, identity, other_flips, limit, pin) returns other
      and other.items.size < limit {
    no_more_than(one.items, other.items, identity)
  }
}

pub proof fn no_more_than<Item, Id: Key>(items: [Item], others: [Item], identity: fn(Item) -> Id) {
  require has_no_repeats(items, identity) and not has_items_left(items, others, identity)

  claim items.size <= others.size

  pigeonhole(items.map(identity), id => id, others.map(identity))
}
