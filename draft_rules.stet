// The terms that the claims on `blend` are written in. They share no code with it.
//
// Their types aren't `Exact`, because they call a user's identity function, which is ordinary code
// and only takes values that code can hold.

part of teamdraft

pub spec fn is_among<Item, Id: Key>(item: Item, items: [Item], identity: fn(Item) -> Id) -> Bool {
  any other in items { identity(other) == identity(item) }
}

pub spec fn has_items_left<Item, Id: Key>(
  ranking: [Item],
  shown: [Item],
  identity: fn(Item) -> Id,
) -> Bool {
  any item in ranking { not is_among(item, shown, identity) }
}

pub spec fn has_no_repeats<Item, Id: Key>(items: [Item], identity: fn(Item) -> Id) -> Bool {
  every i in 0..items.size {
    every j in 0..i { identity(items[i]) != identity(items[j]) }
  }
}

pub spec fn is_balanced(pickers: [Owner]) -> Bool {
  -1 <= pickers.count_of(:a) - pickers.count_of(:b) <= 1
}

// The picks are balanced wherever a person stops reading, if both rankings had items left there.
pub spec fn is_balanced_throughout<Item, Id: Key>(
  a: [Item],
  b: [Item],
  identity: fn(Item) -> Id,
  items: [Item],
  pickers: [Owner],
) -> Bool {
  pickers.size == items.size and every n in 0..=items.size {
    if has_items_left(a, items[..n], identity) and has_items_left(b, items[..n], identity) {
      is_balanced(pickers[..n])
    }
  }
}

pub spec fn without_repeats<Item, Id: Key>(ranking: [Item], identity: fn(Item) -> Id) -> [Item] {
  claim has_no_repeats(result, identity)
  claim every item in result { is_among(item, ranking, identity) }
  claim every item in ranking { is_among(item, result, identity) }

  last = ranking.last() else return []
  before = ranking[..ranking.size - 1]
  without_repeats(before, identity) + if is_among(last, before, identity) { [] } else { [last] }
}

// How many positions, from the top, can earn credit.
pub spec fn fair_depth<Item, Id: Key>(a: [Item], b: [Item], identity: fn(Item) -> Id) -> Int {
  min(without_repeats(a, identity).size, without_repeats(b, identity).size)
}

// `pickers` says whose turn added each item, or `neither` in the shared opening and at a pin.
// `owners` says who earns the credit for it.
pub spec data Draft<Item> { items: List<Item>, pickers: List<Owner>, owners: List<Owner> }
pub spec data NoFlip {}

// The draft after some turns. It keeps no positions or counts, and works each turn out from the
// list so far.
pub spec fn drafted<Item, Id: Key>(
  a: [Item],
  b: [Item],
  identity: fn(Item) -> Id,
  flips: [Bool],
  turns: Int,
) -> Draft<Item> fails NoFlip {
  // A ranking owns what it picked above the fair depth, and nothing else.
  claim if succeeds {
    result.pickers.size == result.items.size
      and result.owners.size == result.items.size
      and every at, owner in result.owners {
        owner == if at < fair_depth(a, b, identity) { result.pickers[at] } else { :neither }
      }
  }

  if turns <= 0 { return Draft { items: [], pickers: [], owners: [] } }
  after_turn(drafted(a, b, identity, flips, turns - 1), a, b, identity, flips)
}

pub spec fn after_turn<Item, Id: Key>(
  draft: Draft<Item>,
  a: [Item],
  b: [Item],
  identity: fn(Item) -> Id,
  flips: [Bool],
) -> Draft<Item> fails NoFlip {
  depth = fair_depth(a, b, identity)
  match (best_left(a, draft.items, identity), best_left(b, draft.items, identity)) {
    (none, none) => draft
    (some(item), none) => with_pick(draft, item, :a, depth)
    (none, some(item)) => with_pick(draft, item, :b, depth)
    (some(from_a), some(from_b)) => {
      is_shared =
        draft.pickers.all(picker => picker == :neither) and identity(from_a) == identity(from_b)
      turn = if is_shared { favored_by(flips, 0) } else { whose_turn(draft.pickers, flips) }
      with_pick(
        draft,
        if turn == :a { from_a } else { from_b },
        if is_shared { :neither } else { turn },
        depth,
      )
    }
  }
}

pub spec fn best_left<Item, Id: Key>(
  ranking: [Item],
  shown: [Item],
  identity: fn(Item) -> Id,
) -> Item? {
  ranking[try ranking.find_where(item => not is_among(item, shown, identity))]
}

pub spec fn with_pick<Item>(
  draft: Draft<Item>,
  item: Item,
  picker: Owner,
  depth: Int,
) -> Draft<Item> {
  Draft {
    items: draft.items + [item],
    pickers: draft.pickers + [picker],
    owners: draft.owners + [if draft.items.size < depth { picker } else { :neither }],
  }
}

pub spec fn whose_turn(pickers: [Owner], flips: [Bool]) -> Owner fails NoFlip {
  if pickers.count_of(:a) < pickers.count_of(:b) { return :a }
  if pickers.count_of(:b) < pickers.count_of(:a) { return :b }

  // An opening took the first flip, and each earlier round took one.
  favored_by(flips, Int(pickers.has(:neither)) + pickers.count_of(:a))
}

pub spec fn favored_by(flips: [Bool], index: Int) -> Owner fails NoFlip {
  flip = flips.get(index) else fail NoFlip {}
  if flip { :a } else { :b }
}

// The whole list: the draft of the items that aren't pinned, with the pin among them.
pub spec fn laid_out<Item, Id: Key>(
  a: [Item],
  b: [Item],
  identity: fn(Item) -> Id,
  flips: [Bool],
  limit: Int,
  pin: Pin<Item>?,
) -> Draft<Item> fails NoFlip {
  pinned = in_force(pin, limit) else return drafted(a, b, identity, flips, limit)
  rest = drafted(unpinned(a, pin, identity), unpinned(b, pin, identity), identity, flips, limit - 1)
  at = min(pinned.position, rest.items.size)
  Draft {
    items: inserted(rest.items, at, pinned.item),
    pickers: inserted(rest.pickers, at, :neither),
    owners: inserted(rest.owners, at, :neither),
  }
}

// The pin, unless it's ignored. The largest limit means no limit, and ignores none.
pub spec fn in_force<Item>(pin: Pin<Item>?, limit: Int) -> Pin<Item>? {
  if pin is some(pinned) and (limit == Size.largest() or pinned.position < limit) {
    pin
  } else {
    none
  }
}

pub spec fn is_pinned<Item, Id: Key>(
  item: Item,
  pin: Pin<Item>?,
  identity: fn(Item) -> Id,
) -> Bool {
  pin is some(pinned) and identity(item) == identity(pinned.item)
}

pub spec fn unpinned<Item, Id: Key>(
  ranking: [Item],
  pin: Pin<Item>?,
  identity: fn(Item) -> Id,
) -> [Item] {
  if pin is none { ranking } else { ranking.filter(item => not is_pinned(item, pin, identity)) }
}

// What's left to draft once a pin is set aside: the rankings without its item, and the limit
// without its position. An ignored pin takes nothing away.
pub spec data WithoutPin<Item> { a: List<Item>, b: List<Item>, limit: Int }

pub spec fn without_pin<Item, Id: Key>(
  a: [Item],
  b: [Item],
  identity: fn(Item) -> Id,
  limit: Int,
  pin: Pin<Item>?,
) -> WithoutPin<Item> {
  WithoutPin {
    a: unpinned(a, in_force(pin, limit), identity),
    b: unpinned(b, in_force(pin, limit), identity),
    limit: if in_force(pin, limit) is none { limit } else { limit - 1 },
  }
}

pub spec fn inserted<T>(list: [T], at: Int, value: T) -> [T] {
  if 0 <= at <= list.size { list[..at] + [value] + list[at..] } else { list }
}
