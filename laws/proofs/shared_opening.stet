// Lemmas about a shared opening.

part of shared_opening

pub proof fn draft_starts_with_the_opening<Item, Id: Key>(
  a: [Item],
  b: [Item],
  opening: [Item],
  identity: fn(Item) -> Id,
  flips: [Bool],
  turns: Int,
) {
  require is_shared_opening(opening, a, b, identity) and turns >= 0

  claim if drafted(a, b, identity, flips, turns) returns draft {
    draft.owners.size == draft.items.size
      and draft.pickers.size == draft.items.size
      and min(turns, opening.size) <= draft.items.size <= turns
      and every at in 0..min(turns, opening.size) {
        identity(draft.items[at]) == identity(opening[at])
          and draft.pickers[at] == :neither
          and draft.owners[at] == :neither
      }
  }

  if turns > 0 {
    draft_starts_with_the_opening(a, b, opening, identity, flips, turns - 1)
    if turns <= opening.size and drafted(a, b, identity, flips, turns - 1) returns before {
      common.versions_are_ignored(a, before.items, opening[..turns - 1], identity)
      common.versions_are_ignored(b, before.items, opening[..turns - 1], identity)
    }
  }
}

proof fn drafts_differ_only_in_versions<Item, Id: Key>(
  a: [Item],
  b: [Item],
  identity: fn(Item) -> Id,
  opening: [Item],
  heads: [Bool],
  tails: [Bool],
  turns: Int,
) {
  require is_whole_opening(opening, a, b, identity) and turns >= 0
  require heads.first() == true and tails.first() == false and heads[1..] == tails[1..]

  claim (drafted(a, b, identity, heads, turns) succeeds)
    == (drafted(a, b, identity, tails, turns) succeeds)
  claim if drafted(a, b, identity, heads, turns) returns one
      and drafted(a, b, identity, tails, turns) returns other {
    other.owners == one.owners
      and other.pickers == one.pickers
      and other.items.size == one.items.size
      and (if one.items.size > opening.size { one.pickers[opening.size] != :neither })
      and every at in 0..one.items.size {
        if at < opening.size {
          identical(one.items.get(at), best_left(a, opening[..at], identity))
            and identical(other.items.get(at), best_left(b, opening[..at], identity))
        } else {
          identical(other.items[at], one.items[at])
        }
      }
  }

  if turns > 0 {
    drafts_differ_only_in_versions(a, b, identity, opening, heads, tails, turns - 1)
    draft_starts_with_the_opening(a, b, opening, identity, heads, turns - 1)
    draft_starts_with_the_opening(a, b, opening, identity, tails, turns - 1)
    if drafted(a, b, identity, heads, turns - 1) returns one
        and drafted(a, b, identity, tails, turns - 1) returns other {
      common.versions_are_ignored(a, one.items, other.items, identity)
      common.versions_are_ignored(b, one.items, other.items, identity)
      if one.items.size <= opening.size {
        common.versions_are_ignored(a, one.items, opening[..one.items.size], identity)
        common.versions_are_ignored(b, one.items, opening[..one.items.size], identity)
      }
    }
  }
}
