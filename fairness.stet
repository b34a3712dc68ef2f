// Shows that neither a position nor a version of the opening favors either ranking. Like laws.stet,
// this is only here for its proofs.

import ./experiment { opens_with }
import ./laws { mirrored }
import ./teamdraft { best_left, blend, drafted, has_items_left }

// At any limit, the opposite flips give each position that one ranking owned to the other. So with
// fair coins, each is as likely to own it.
pub proof fn opposite_flips_exchange_the_owners<Item: Copy, Id: Key + Copy>(
  a: [Item],
  b: [Item],
  identity: pure fn(Item) -> Id,
  flips: [Bool],
  opposite: [Bool],
  limit: Size,
) {
  require opposite == flips.map(flip => not flip)

  claim if blend(a, b, identity, flips, limit) returns one
      and blend(a, b, identity, opposite, limit) returns other {
    other.owners == one.owners.map(mirrored)
  }

  ids_a = Set.of(a.map(identity)).keys()
  ids_b = Set.of(b.map(identity)).keys()
  depth = min(limit, min(ids_a.size, ids_b.size))
  opposite_drafts_mirror(a, b, ids_a, ids_b, identity, flips, opposite, depth)
  owners_are_kept(a, b, identity, flips, depth, limit)
  owners_are_kept(a, b, identity, opposite, depth, limit)
}

// The rankings share an opening, and this is all of it.
pub spec fn is_whole_opening<Item, Id: Key>(
  opening: [Item],
  a: [Item],
  b: [Item],
  identity: fn(Item) -> Id,
) -> Bool {
  opening.size > 0
    and opens_with(a, opening, identity)
    and opens_with(b, opening, identity)
    and not (best_left(a, opening, identity) is some(from_a)
      and best_left(b, opening, identity) is some(from_b)
      and identity(from_a) == identity(from_b))
}

// The opening's flip shows `a`'s versions of it or `b`'s, and changes nothing else. So however
// people react to a version, it tells nothing of who owns what they go on to choose.
pub proof fn opening_flip_only_picks_versions<Item: Copy, Id: Key>(
  a: [Item],
  b: [Item],
  identity: pure fn(Item) -> Id,
  opening: [Item],
  heads: [Bool],
  tails: [Bool],
  limit: Size,
) {
  require is_whole_opening(opening, a, b, identity)
  require heads.first() == true and tails.first() == false and heads[1..] == tails[1..]

  claim (blend(a, b, identity, heads, limit) succeeds)
    == (blend(a, b, identity, tails, limit) succeeds)
  claim if blend(a, b, identity, heads, limit) returns one
      and blend(a, b, identity, tails, limit) returns other {
    other.owners == one.owners and every at in 0..one.items.size {
      if at < opening.size {
        identical(one.items.get(at), best_left(a, opening[..at], identity))
          and identical(other.items.get(at), best_left(b, opening[..at], identity))
      } else {
        identical(other.items[at], one.items[at])
      }
    }
  }
}

// The rest are steps toward those laws.

// The ranking offers each of these identities, and they all differ.
spec fn offers_all<Item, Id: Key>(ranking: [Item], ids: [Id], identity: fn(Item) -> Id) -> Bool {
  ids.all_distinct(id => id) and every id in ids {
    any item in ranking { identity(item) == id }
  }
}

proof fn opposite_drafts_mirror<Item, Id: Key>(
  a: [Item],
  b: [Item],
  ids_a: [Id],
  ids_b: [Id],
  identity: fn(Item) -> Id,
  flips: [Bool],
  opposite: [Bool],
  turns: Int,
) {
  require offers_all(a, ids_a, identity) and offers_all(b, ids_b, identity)
  require opposite == flips.map(flip => not flip) and 0 <= turns <= min(ids_a.size, ids_b.size)

  claim if drafted(a, b, identity, flips, turns) returns one
      and drafted(a, b, identity, opposite, turns) returns other {
    one.items.size == turns
      and other.items.size == turns
      and one.owners.size == turns
      and other.owners == one.owners.map(mirrored)
      and if one.owners.all(owner => owner == :neither) {
        every at in 0..turns { identity(one.items[at]) == identity(other.items[at]) }
      }
  }

  if turns > 0 {
    opposite_drafts_mirror(a, b, ids_a, ids_b, identity, flips, opposite, turns - 1)
    if drafted(a, b, identity, flips, turns - 1) returns one
        and drafted(a, b, identity, opposite, turns - 1) returns other {
      outlasts(a, ids_a, one.items, identity)
      outlasts(b, ids_b, one.items, identity)
      outlasts(a, ids_a, other.items, identity)
      outlasts(b, ids_b, other.items, identity)
      laws.counts_mirror(one.owners)
      if one.owners.all(owner => owner == :neither) {
        laws.versions_are_ignored(a, one.items, other.items, identity)
        laws.versions_are_ignored(b, one.items, other.items, identity)
      }
    }
  }
}

proof fn outlasts<Item, Id: Key>(
  ranking: [Item],
  ids: [Id],
  shown: [Item],
  identity: fn(Item) -> Id,
) {
  require offers_all(ranking, ids, identity) and shown.size < ids.size

  claim has_items_left(ranking, shown, identity)

  if not has_items_left(ranking, shown, identity) { pigeonhole(ids, id => id, shown.map(identity)) }
}

proof fn owners_are_kept<Item, Id: Key>(
  a: [Item],
  b: [Item],
  identity: fn(Item) -> Id,
  flips: [Bool],
  turns: Int,
  more: Int,
) {
  require 0 <= turns <= more

  claim if drafted(a, b, identity, flips, more) returns later {
    drafted(a, b, identity, flips, turns) returns earlier
      and earlier.owners.size <= later.owners.size
      and every at, owner in earlier.owners { later.owners[at] == owner }
  }

  if turns < more { owners_are_kept(a, b, identity, flips, turns, more - 1) }
}
