// Shows that neither a position nor a version of the opening favors either ranking. Like laws.stet,
// this is only here for its proofs.

import ../teamdraft {
  Pin, blend, drafted, fair_depth, has_items_left, in_force, unpinned, without_repeats,
}
import ./ownership
import ./terms { mirrored, turns_within }

// At any limit, the opposite flips give each position that one ranking owned to the other. So with
// fair coins, each is as likely to own it.
pub proof fn opposite_flips_exchange_the_owners<Item: Copy, Id: Key>(
  a: [Item],
  b: [Item],
  identity: pure fn(Item) -> Id,
  flips: [Bool],
  opposite: [Bool],
  limit: Size,
  pin: Pin<Item>?,
) {
  require opposite == flips.map(flip => not flip)

  claim if blend(a, b, identity, flips, limit, pin) returns one
      and blend(a, b, identity, opposite, limit, pin) returns other {
    other.owners == one.owners.map(mirrored)
  }

  rest_a = unpinned(a, in_force(pin, limit), identity)
  rest_b = unpinned(b, in_force(pin, limit), identity)
  turns = turns_within(limit, pin)
  depth = min(turns, fair_depth(rest_a, rest_b, identity))
  opposite_drafts_mirror(rest_a, rest_b, identity, flips, opposite, depth)
  pickers_are_kept(rest_a, rest_b, identity, flips, depth, turns)
  pickers_are_kept(rest_a, rest_b, identity, opposite, depth, turns)
  flips_never_shorten_the_list(a, b, identity, flips, opposite, limit, pin)
  flips_never_shorten_the_list(a, b, identity, opposite, flips, limit, pin)
}

// The rest are steps toward those laws.

proof fn opposite_drafts_mirror<Item, Id: Key>(
  a: [Item],
  b: [Item],
  identity: fn(Item) -> Id,
  flips: [Bool],
  opposite: [Bool],
  turns: Int,
) {
  require opposite == flips.map(flip => not flip) and 0 <= turns <= fair_depth(a, b, identity)

  claim if drafted(a, b, identity, flips, turns) returns one
      and drafted(a, b, identity, opposite, turns) returns other {
    one.items.size == turns
      and other.items.size == turns
      and one.pickers.size == turns
      and other.pickers == one.pickers.map(mirrored)
      and if one.pickers.all(picker => picker == :neither) {
        every at in 0..turns { identity(one.items[at]) == identity(other.items[at]) }
      }
  }

  if turns > 0 {
    opposite_drafts_mirror(a, b, identity, flips, opposite, turns - 1)
    if drafted(a, b, identity, flips, turns - 1) returns one
        and drafted(a, b, identity, opposite, turns - 1) returns other {
      outlasts(a, one.items, identity)
      outlasts(b, one.items, identity)
      outlasts(a, other.items, identity)
      outlasts(b, other.items, identity)
      ownership.counts_mirror(one.pickers)
      if one.pickers.all(picker => picker == :neither) {
        ownership.versions_are_ignored(a, one.items, other.items, identity)
        ownership.versions_are_ignored(b, one.items, other.items, identity)
      }
    }
  }
}

proof fn outlasts<Item, Id: Key>(ranking: [Item], shown: [Item], identity: fn(Item) -> Id) {
  require shown.size < without_repeats(ranking, identity).size

  claim has_items_left(ranking, shown, identity)

  if not has_items_left(ranking, shown, identity) {
    no_more_than(without_repeats(ranking, identity), shown, identity)
  }
}

proof fn no_more_than<Item, Id: Key>(items: [Item], others: [Item], identity: fn(Item) -> Id) {
  require teamdraft.has_no_repeats(items, identity) and not has_items_left(items, others, identity)

  claim items.size <= others.size

  pigeonhole(items.map(identity), id => id, others.map(identity))
}

proof fn pickers_are_kept<Item, Id: Key>(
  a: [Item],
  b: [Item],
  identity: fn(Item) -> Id,
  flips: [Bool],
  turns: Int,
  more: Int,
) {
  require 0 <= turns <= more

  claim if drafted(a, b, identity, flips, more) returns later {
    drafted(a, b, identity, flips, turns) returns earlier
      and earlier.pickers.size <= later.pickers.size
      and every at, picker in earlier.pickers { later.pickers[at] == picker }
  }

  if turns < more { pickers_are_kept(a, b, identity, flips, turns, more - 1) }
}

pub proof fn flips_never_shorten_the_list<Item: Copy, Id: Key>(
  a: [Item],
  b: [Item],
  identity: pure fn(Item) -> Id,
  flips: [Bool],
  other_flips: [Bool],
  limit: Size,
  pin: Pin<Item>?,
) {
  claim if blend(a, b, identity, flips, limit, pin) returns one
      and blend(a, b, identity, other_flips, limit, pin) returns other {
    one.items.size <= other.items.size
  }

  rest_a = unpinned(a, in_force(pin, limit), identity)
  rest_b = unpinned(b, in_force(pin, limit), identity)
  ownership.picks_come_from_their_rankings(
    rest_a,
    rest_b,
    identity,
    flips,
    turns_within(limit, pin),
  )
  if blend(a, b, identity, flips, limit, pin) returns one
      and blend(a, b, identity, other_flips, limit, pin) returns other
      and other.items.size < limit {
    no_more_than(one.items, other.items, identity)
  }
}
