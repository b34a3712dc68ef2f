// Shows that no position in a list favors either ranking. Like laws.stet, this is only here for its
// proofs.

import ./laws { mirrored }
import ./teamdraft { blend, drafted, has_items_left }

// At any limit, the opposite flips give each position that one ranking owned to the other. So with
// fair coins, each is as likely to own it.
pub proof fn opposite_flips_exchange_the_owners<Item: Copy, Id: Key + Copy>(
  a: [Item],
  b: [Item],
  identity: pure fn(Item) -> Id,
  flips: [Bool],
  opposite: [Bool],
  limit: Size,
) {
  require opposite == flips.map(flip => not flip)

  claim if blend(a, b, identity, flips, limit) returns one
      and blend(a, b, identity, opposite, limit) returns other {
    other.owners == one.owners.map(mirrored)
  }

  ids_a = Set.of(a.map(identity)).keys()
  ids_b = Set.of(b.map(identity)).keys()
  depth = min(limit, min(ids_a.size, ids_b.size))
  opposite_drafts_mirror(a, b, ids_a, ids_b, identity, flips, opposite, depth)
  owners_are_kept(a, b, identity, flips, depth, limit)
  owners_are_kept(a, b, identity, opposite, depth, limit)
}

// The rest are steps toward that law.

// The ranking offers each of these identities, and they all differ.
spec fn offers_all<Item, Id: Key>(ranking: [Item], ids: [Id], identity: fn(Item) -> Id) -> Bool {
  ids.all_distinct(id => id) and every id in ids {
    any item in ranking { identity(item) == id }
  }
}

proof fn opposite_drafts_mirror<Item, Id: Key>(
  a: [Item],
  b: [Item],
  ids_a: [Id],
  ids_b: [Id],
  identity: fn(Item) -> Id,
  flips: [Bool],
  opposite: [Bool],
  turns: Int,
) {
  require offers_all(a, ids_a, identity) and offers_all(b, ids_b, identity)
  require opposite == flips.map(flip => not flip) and 0 <= turns <= min(ids_a.size, ids_b.size)

  claim if drafted(a, b, identity, flips, turns) returns one
      and drafted(a, b, identity, opposite, turns) returns other {
    one.items.size == turns
      and other.items.size == turns
      and one.owners.size == turns
      and other.owners == one.owners.map(mirrored)
      and if one.owners.all(owner => owner == :neither) {
        every at in 0..turns { identity(one.items[at]) == identity(other.items[at]) }
      }
  }

  if turns > 0 {
    opposite_drafts_mirror(a, b, ids_a, ids_b, identity, flips, opposite, turns - 1)
    if drafted(a, b, identity, flips, turns - 1) returns one
        and drafted(a, b, identity, opposite, turns - 1) returns other {
      outlasts(a, ids_a, one.items, identity)
      outlasts(b, ids_b, one.items, identity)
      outlasts(a, ids_a, other.items, identity)
      outlasts(b, ids_b, other.items, identity)
      laws.counts_mirror(one.owners)
      if one.owners.all(owner => owner == :neither) {
        laws.versions_are_ignored(a, one.items, other.items, identity)
        laws.versions_are_ignored(b, one.items, other.items, identity)
      }
    }
  }
}

proof fn outlasts<Item, Id: Key>(
  ranking: [Item],
  ids: [Id],
  shown: [Item],
  identity: fn(Item) -> Id,
) {
  require offers_all(ranking, ids, identity) and shown.size < ids.size

  claim has_items_left(ranking, shown, identity)

  if not has_items_left(ranking, shown, identity) { pigeonhole(ids, id => id, shown.map(identity)) }
}

proof fn owners_are_kept<Item, Id: Key>(
  a: [Item],
  b: [Item],
  identity: fn(Item) -> Id,
  flips: [Bool],
  turns: Int,
  more: Int,
) {
  require 0 <= turns <= more

  claim if drafted(a, b, identity, flips, more) returns later {
    drafted(a, b, identity, flips, turns) returns earlier
      and earlier.owners.size <= later.owners.size
      and every at, owner in earlier.owners { later.owners[at] == owner }
  }

  if turns < more { owners_are_kept(a, b, identity, flips, turns, more - 1) }
}
