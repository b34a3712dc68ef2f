// Lemmas about the draft.

part of teamdraft

// Once a draft has run out of flips or of items, more turns change nothing.
proof fn stays_ended<Item, Id: Key>(
  a: [Item],
  b: [Item],
  identity: fn(Item) -> Id,
  flips: [Bool],
  turns: Int,
  more: Int,
) {
  require 0 <= turns <= more

  about drafted(a, b, identity, flips, turns), drafted(a, b, identity, flips, more)
  claim if drafted(a, b, identity, flips, turns) returns draft {
    if not has_items_left(a, draft.items, identity)
        and not has_items_left(b, draft.items, identity) {
      identical(drafted(a, b, identity, flips, more), draft)
    }
  } else {
    not (drafted(a, b, identity, flips, more) succeeds)
  }

  if turns < more { stays_ended(a, b, identity, flips, turns, more - 1) }
}

proof fn first_unshown_is_best<Item, Id: Key>(
  ranking: [Item],
  shown: [Item],
  next: Int,
  identity: fn(Item) -> Id,
) {
  require 0 <= next <= ranking.size
    and every at in 0..next { is_among(ranking[at], shown, identity) }
  require next == ranking.size or not is_among(ranking[next], shown, identity)

  claim identical(best_left(ranking, shown, identity), ranking.get(next))
}

// The set holds just the identities of the ranking's first `size` items.
spec fn has_seen<Item, Id: Key>(
  seen: Set<Id>,
  ranking: [Item],
  size: Int,
  identity: fn(Item) -> Id,
) -> Bool {
  0 <= size <= ranking.size
    and seen.size == without_repeats(ranking[..size], identity).size
    and every id: Id {
      seen.has(id) == any item in ranking[..size] { identity(item) == id }
    }
}

proof fn no_fewer_than_a_prefix<Item, Id: Key>(
  ranking: [Item],
  size: Int,
  identity: fn(Item) -> Id,
) {
  require 0 <= size <= ranking.size

  claim without_repeats(ranking[..size], identity).size <= without_repeats(ranking, identity).size

  if size < ranking.size {
    no_fewer_than_a_prefix(ranking[..ranking.size - 1], size, identity)
  }
}
