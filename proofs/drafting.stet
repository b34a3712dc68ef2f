// Lemmas about the draft. `draft` shows that it gives just what `drafted` does, so the rules that
// `blend` claims are proved here, of `drafted`.

part of teamdraft

// Once a draft has run out of flips or of items, more turns change nothing.
proof fn stays_ended<Item, Id: Key>(
  a: [Item],
  b: [Item],
  identity: fn(Item) -> Id,
  flips: [Bool],
  turns: Int,
  more: Int,
) {
  require 0 <= turns <= more

  about drafted(a, b, identity, flips, turns), drafted(a, b, identity, flips, more)
  claim if drafted(a, b, identity, flips, turns) returns draft {
    if not has_items_left(a, draft.items, identity)
        and not has_items_left(b, draft.items, identity) {
      identical(drafted(a, b, identity, flips, more), draft)
    }
  } else {
    not (drafted(a, b, identity, flips, more) succeeds)
  }

  if turns < more { stays_ended(a, b, identity, flips, turns, more - 1) }
}

// This is `unpinned`, for the code that knows only the pinned item's identity.
spec fn without_id<Item, Id: Key>(
  ranking: [Item],
  pinned_id: Id?,
  identity: fn(Item) -> Id,
) -> [Item] {
  if pinned_id is none { ranking } else { ranking.filter(item => identity(item) != pinned_id) }
}

spec fn is_taken<Item, Id: Key>(
  item: Item,
  shown: [Item],
  pinned_id: Id?,
  identity: fn(Item) -> Id,
) -> Bool {
  is_among(item, shown, identity) or identity(item) == pinned_id
}

spec fn is_taken_up_to<Item, Id: Key>(
  ranking: [Item],
  next: Int,
  shown: [Item],
  pinned_id: Id?,
  identity: fn(Item) -> Id,
) -> Bool {
  0 <= next <= ranking.size
    and every at in 0..next { is_taken(ranking[at], shown, pinned_id, identity) }
}

proof fn first_unshown_is_best<Item, Id: Key>(
  ranking: [Item],
  shown: [Item],
  next: Int,
  pinned_id: Id?,
  identity: fn(Item) -> Id,
) {
  require is_taken_up_to(ranking, next, shown, pinned_id, identity)
  require next == ranking.size or not is_taken(ranking[next], shown, pinned_id, identity)

  claim identical(
    best_left(without_id(ranking, pinned_id, identity), shown, identity),
    ranking.get(next),
  )
}

spec fn Picks.is_count_of(self, pickers: [Owner]) -> Bool {
  @a == pickers.count_of(:a)
    and @b == pickers.count_of(:b)
    and @has_opening == pickers.has(:neither)
}

spec fn has_just_the_ids_of<Item, Id: Key>(
  ids: Set<Id>,
  items: [Item],
  identity: fn(Item) -> Id,
) -> Bool {
  every id: Id {
    ids.has(id) == any item in items { identity(item) == id }
  }
}

// The set holds just the identities of the ranking's first `size` items, apart from a pinned one.
spec fn has_seen<Item, Id: Key>(
  seen: Set<Id>,
  ranking: [Item],
  size: Int,
  pinned_id: Id?,
  identity: fn(Item) -> Id,
) -> Bool {
  0 <= size <= ranking.size
    and seen.size
      == without_repeats(without_id(ranking[..size], pinned_id, identity), identity).size
    and has_just_the_ids_of(seen, without_id(ranking[..size], pinned_id, identity), identity)
}

proof fn no_fewer_than_a_prefix<Item, Id: Key>(
  ranking: [Item],
  size: Int,
  pinned_id: Id?,
  identity: fn(Item) -> Id,
) {
  require 0 <= size <= ranking.size

  claim without_repeats(without_id(ranking[..size], pinned_id, identity), identity).size
    <= without_repeats(without_id(ranking, pinned_id, identity), identity).size

  if size < ranking.size {
    no_fewer_than_a_prefix(ranking[..ranking.size - 1], size, pinned_id, identity)
  }
}

// Each turn adds a new item of either ranking, until neither has any left.
proof fn turns_add_new_items<Item, Id: Key>(
  a: [Item],
  b: [Item],
  identity: fn(Item) -> Id,
  flips: [Bool],
  turns: Int,
) {
  require turns >= 0

  claim if drafted(a, b, identity, flips, turns) returns draft {
    draft.items.size <= turns
      and has_no_repeats(draft.items, identity)
      and (every item in draft.items { is_among(item, a, identity) or is_among(item, b, identity) })
      and (draft.items.size == turns
        or (not has_items_left(a, draft.items, identity)
          and not has_items_left(b, draft.items, identity)))
  }

  if turns > 0 { turns_add_new_items(a, b, identity, flips, turns - 1) }
}

proof fn drafts_are_balanced<Item, Id: Key>(
  a: [Item],
  b: [Item],
  identity: fn(Item) -> Id,
  flips: [Bool],
  turns: Int,
) {
  claim if drafted(a, b, identity, flips, turns) returns draft {
    is_balanced_throughout(a, b, identity, draft.items, draft.pickers)
  }

  if turns > 0 {
    drafts_are_balanced(a, b, identity, flips, turns - 1)
    if drafted(a, b, identity, flips, turns - 1) returns before
        and drafted(a, b, identity, flips, turns) returns after {
      prove every n in 0..=before.items.size {
        identical(after.items[..n], before.items[..n]) and after.pickers[..n] == before.pickers[..n]
      }

      if has_items_left(a, after.items, identity) and has_items_left(b, after.items, identity) {
        prove has_items_left(a, before.items, identity)
          and has_items_left(b, before.items, identity)
        prove is_balanced(before.pickers)
        prove is_balanced(after.pickers)
      }
    }
  }
}

// The opening, and each of a ranking's picks, use up at least one more item from its top.
proof fn picks_use_up_the_rankings<Item, Id: Key>(
  a: [Item],
  b: [Item],
  identity: fn(Item) -> Id,
  flips: [Bool],
  turns: Int,
) {
  claim if drafted(a, b, identity, flips, turns) returns draft {
    openings = Int(draft.pickers.has(:neither))
    draft.pickers.count_of(:a) + openings <= used_up(a, draft.items, identity)
      and draft.pickers.count_of(:b) + openings <= used_up(b, draft.items, identity)
      and draft.pickers.count_of(:a) + draft.pickers.count_of(:b) + openings <= max(turns, 0)
  }

  if turns > 0 { picks_use_up_the_rankings(a, b, identity, flips, turns - 1) }
}

// How many items, from the ranking's top, have all been shown.
spec fn used_up<Item, Id: Key>(ranking: [Item], shown: [Item], identity: fn(Item) -> Id) -> Int {
  ranking.find_where(item => not is_among(item, shown, identity)) else ranking.size
}

proof fn few_flips_are_enough<Item, Id: Key>(
  a: [Item],
  b: [Item],
  identity: fn(Item) -> Id,
  flips: [Bool],
  turns: Int,
) {
  claim if turns <= 0 or flips.size >= min(a.size, b.size) or 2 * flips.size > turns {
    drafted(a, b, identity, flips, turns) succeeds
  }

  if turns > 0 {
    few_flips_are_enough(a, b, identity, flips, turns - 1)
    picks_use_up_the_rankings(a, b, identity, flips, turns - 1)
  }
}

proof fn pin_keeps_the_balance<Item, Id: Key>(
  a: [Item],
  b: [Item],
  identity: fn(Item) -> Id,
  rest: Draft<Item>,
  at: Int,
  item: Item,
) {
  require 0 <= at <= rest.items.size
  require is_balanced_throughout(a, b, identity, rest.items, rest.pickers)

  spec items = inserted(rest.items, at, item)
  spec pickers = inserted(rest.pickers, at, :neither)

  claim is_balanced_throughout(a, b, identity, items, pickers)

  prove every n in 0..=items.size {
    if has_items_left(a, items[..n], identity) and has_items_left(b, items[..n], identity) {
      is_balanced(pickers[..n])
    }
  } by {
    drafted_size = if n <= at { n } else { n - 1 }
    prove identical(
      items[..n],
      if n <= at { rest.items[..n] } else { inserted(rest.items[..n - 1], at, item) },
    )
    prove pickers[..n]
      == if n <= at { rest.pickers[..n] } else { inserted(rest.pickers[..n - 1], at, :neither) }
    prove if has_items_left(a, items[..n], identity) {
      has_items_left(a, rest.items[..drafted_size], identity)
    }

    prove if has_items_left(b, items[..n], identity) {
      has_items_left(b, rest.items[..drafted_size], identity)
    }

    // The pin adds no pick for `a`.
    prove pickers[..n].count_of(:a) == rest.pickers[..drafted_size].count_of(:a)

    // Nor does it add one for `b`.
    prove pickers[..n].count_of(:b) == rest.pickers[..drafted_size].count_of(:b)
  }
}
