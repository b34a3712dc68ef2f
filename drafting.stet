// Blends two rankings into one list, by letting them pick in turn.

part of teamdraft

// Which ranking earns the credit if an item is chosen. `neither` marks the opening that they share,
// the positions below the fair depth, and a pinned item.
pub type Owner = a | b | neither
pub Owner is Json

// The list to show. `owners[i]` is the owner of `items[i]`.
pub data Blend<Item> { items: List<Item>, owners: List<Owner> }

// An item to show at a fixed position, which is counted from 0.
pub data Pin<Item> { item: Item, position: Size }

// The draft needed more flips than it was given. Making one up would bias the trial.
pub data OutOfFlips { given: Size }

OutOfFlips is Shown {
  fn text(self) -> Text {
    "the draft needs more than {@given.with_noun("flip", "flips")}"
  }
}

// Returns a number of flips that's enough to blend any rankings of these sizes.
pub fn flips_needed(a_size: Size, b_size: Size, limit: Size = Size.largest()) -> Size {
  // `blend` claims that it's enough, which any huge number would be.
  claim result <= a_size and result <= b_size and result <= limit and 2 * result <= limit + 2

  if limit == 0 { return 0 }
  min(min(a_size, b_size), limit / 2 + 1)
}

// Blends the rankings `a` and `b`, which each have their best item first. Two items are the same if
// `identity` gives equal values for them.
//
// The list opens with the items that both rankings start with, in the same order. Neither owns
// them, and they use up no turns. Such an opening, however long, takes the first flip, which shows
// `a`'s versions of its items if it's true, and `b`'s if it's false.
//
// Then in each round, both rankings add their best item that isn't shown yet. Each round takes the
// next flip, and `a` goes first if it's true. Once a ranking has nothing left, the other adds the
// rest, with no flips.
//
// A ranking owns its picks down to the fair depth, which is the smaller of the rankings' counts of
// distinct items. Neither owns a later position, since one could win there by outlasting the other.
//
// A `pin` puts its item at its position, or last if the rankings run out first, and neither owns
// it. The other positions are drafted as if neither ranking held that item. A pin whose position is
// at or past the limit is ignored. With no limit, which is the same as one of 2^56, no pin is.
//
// The list stops at `limit` items, counting a pinned one, and neither ranking is read past that
// many distinct items.
pub fn blend<Item: Copy, Id: Key>(
  a: [Item],
  b: [Item],
  identity: pure fn(Item) -> Id,
  flips: [Bool],
  limit: Size = Size.largest(),
  pin: Pin<Item>? = none,
) -> Blend<Item> fails OutOfFlips {
  spec expected = laid_out(a, b, identity, flips, limit, pin)
  spec pinless = without_pin(a, b, identity, limit, pin)

  claim terminates
  claim succeeds == (expected succeeds)
  claim if succeeds {
    identical(result.items, expected.items) and result.owners == expected.owners
  }

  claim if flips.size >= flips_needed(a.size, b.size, limit) { succeeds }
  claim if fails OutOfFlips(problem) { problem.given == flips.size }
  claim if succeeds {
    result.owners.size == result.items.size and result.items.size <= limit
  }

  claim if succeeds { has_no_repeats(result.items, identity) }

  // Only the limit can keep an item out.
  claim if succeeds and result.items.size < limit {
    not has_items_left(a, result.items, identity) and not has_items_left(b, result.items, identity)
  }

  claim if succeeds {
    is_balanced_throughout(pinless.a, pinless.b, identity, result.items, expected.pickers)
  }

  // A pinned item is at its position, or last in a shorter list, and has no owner.
  claim if succeeds and in_force(pin, limit) is some(pinned) {
    identical(result.items.get(min(pinned.position, result.items.size - 1)), some(pinned.item))
      and every at, item in result.items {
        if identity(item) == identity(pinned.item) { result.owners[at] == :neither }
      }
  }

  if pin is some(pinned) and (pinned.position < limit or limit == Size.largest()) {
    var page = draft(a, b, identity, flips, limit - 1, some(identity(pinned.item)))
    position = min(pinned.position, page.items.size)
    proof pin_keeps_the_balance(
      pinless.a,
      pinless.b,
      identity,
      drafted(pinless.a, pinless.b, identity, flips, limit - 1),
      position,
      pinned.item,
    )
    page.items.insert(position, pinned.item)
    page.owners.insert(position, :neither)
    return page
  }

  draft(a, b, identity, flips, limit, none)
}

// Drafts up to `limit` items, and passes over the pinned one. Filtering that out of the rankings
// beforehand would read them to their ends.
fn draft<Item: Copy, Id: Key>(
  a: [Item],
  b: [Item],
  identity: pure fn(Item) -> Id,
  flips: [Bool],
  limit: Size,
  pinned_id: Id?,
) -> Blend<Item> fails OutOfFlips {
  from a, b

  spec pinless_a = without_id(a, pinned_id, identity)
  spec pinless_b = without_id(b, pinned_id, identity)
  spec expected = drafted(pinless_a, pinless_b, identity, flips, limit)

  claim terminates
  claim succeeds == (expected succeeds)
  claim if succeeds {
    identical(result.items, expected.items) and result.owners == expected.owners
  }

  claim if flips.size >= flips_needed(a.size, b.size, limit) { succeeds }
  claim if fails OutOfFlips(problem) { problem.given == flips.size }
  claim if succeeds {
    result.owners.size == result.items.size and result.items.size <= limit
  }

  claim if succeeds { has_no_repeats(result.items, identity) }
  claim if succeeds {
    every item in result.items { identity(item) != pinned_id }
  }

  claim if succeeds and result.items.size < limit {
    not has_items_left(pinless_a, result.items, identity)
      and not has_items_left(pinless_b, result.items, identity)
  }

  claim if succeeds {
    is_balanced_throughout(pinless_a, pinless_b, identity, result.items, expected.pickers)
  }

  depth = fair_depth_within(a, b, identity, limit, pinned_id)
  spec var pickers = List<Owner>()
  var items = List<Item>(), owners = List<Owner>(), shown = Set<Id>()
  var next_a: Size = 0, next_b: Size = 0, picks_a: Size = 0, picks_b: Size = 0
  var has_opening = false
  while items.size < limit {
    invariant drafted(pinless_a, pinless_b, identity, flips, items.size) returns so_far
      and identical(items, so_far.items)
      and pickers == so_far.pickers
      and owners == so_far.owners
    invariant owners.size == items.size and pickers.size == items.size and items.size <= limit
    invariant every id: Id {
      shown.has(id) == any item in items { identity(item) == id }
    }

    invariant has_no_repeats(items, identity)
    invariant every item in items { identity(item) != pinned_id }
    invariant next_a <= a.size
      and every at in 0..next_a { is_taken(a[at], items, pinned_id, identity) }
    invariant next_b <= b.size
      and every at in 0..next_b { is_taken(b[at], items, pinned_id, identity) }
    invariant picks_a == pickers.count_of(:a) and picks_b == pickers.count_of(:b)
    invariant has_opening == pickers.has(:neither)
    invariant picks_a + Int(has_opening) <= next_a and picks_b + Int(has_opening) <= next_b
    invariant picks_a + picks_b + Int(has_opening) <= items.size
    invariant is_balanced_throughout(pinless_a, pinless_b, identity, items, pickers)

    next_a = skip_taken(a, next_a, identity, shown, pinned_id)
    next_b = skip_taken(b, next_b, identity, shown, pinned_id)
    a_has_more = next_a < a.size
    b_has_more = next_b < b.size
    prove every at in 0..next_a { is_taken(a[at], items, pinned_id, identity) }
    prove every at in 0..next_b { is_taken(b[at], items, pinned_id, identity) }
    prove if a_has_more { not shown.has(identity(a[next_a])) }
    prove if b_has_more { not shown.has(identity(b[next_b])) }
    proof first_unshown_is_best(a, items, next_a, pinned_id, identity)
    proof first_unshown_is_best(b, items, next_b, pinned_id, identity)
    if not a_has_more and not b_has_more { break }

    prove (picks_a == 0 and picks_b == 0) == pickers.all(picker => picker == :neither)
    is_shared = picks_a == 0
      and picks_b == 0
      and a_has_more
      and b_has_more
      and identity(a[next_a]) == identity(b[next_b])

    proof stays_ended(pinless_a, pinless_b, identity, flips, items.size + 1, limit)
    is_from_a = if is_shared {
      flip_at(0, flips)
    } else if a_has_more and b_has_more {
      is_turn_of_a(picks_a, picks_b, has_opening, flips)
    } else {
      a_has_more
    }

    item = if is_from_a { a[next_a] } else { b[next_b] }
    if is_from_a or is_shared { next_a += 1 }
    if not is_from_a or is_shared { next_b += 1 }
    picker: Owner = if is_shared { :neither } else if is_from_a { :a } else { :b }
    match picker {
      :a => picks_a += 1
      :b => picks_b += 1
      :neither => has_opening = true
    }

    spec pickers += [picker]
    owners.push(if items.size < depth { picker } else { :neither })
    shown.put(identity(item))
    items.push(item)
  }

  Blend { items, owners }
}

// Returns the fair depth of the items that aren't pinned, or `limit` if that's smaller. It doesn't
// read the ranking that's ahead in distinct items, so a long run of repeats there costs nothing if
// the other ends first.
fn fair_depth_within<Item, Id: Key>(
  a: [Item],
  b: [Item],
  identity: pure fn(Item) -> Id,
  limit: Size,
  pinned_id: Id?,
) -> Size {
  claim result == min(
    fair_depth(without_id(a, pinned_id, identity), without_id(b, pinned_id, identity), identity),
    limit,
  )

  var seen_a = Set<Id>(), seen_b = Set<Id>(), next_a: Size = 0, next_b: Size = 0
  loop {
    decreases (a.size - next_a) + (b.size - next_b)
    invariant has_seen(seen_a, a, next_a, pinned_id, identity)
      and has_seen(seen_b, b, next_b, pinned_id, identity)
    invariant min(seen_a.size, seen_b.size) <= limit

    depth = min(seen_a.size, seen_b.size)
    needs_a = seen_a.size == depth
    needs_b = seen_b.size == depth
    if depth == limit or (needs_a and next_a == a.size) or (needs_b and next_b == b.size) {
      proof no_fewer_than_a_prefix(a, next_a, pinned_id, identity)
      proof no_fewer_than_a_prefix(b, next_b, pinned_id, identity)
      return depth
    }

    if needs_a {
      id = identity(a[next_a])
      if id != pinned_id { seen_a.put(id) }
      next_a += 1
    }

    if needs_b {
      id = identity(b[next_b])
      if id != pinned_id { seen_b.put(id) }
      next_b += 1
    }
  }
}

// Returns the first position from `start` on whose item is neither pinned nor shown, or else the
// ranking's size.
fn skip_taken<Item, Id: Key>(
  ranking: [Item],
  start: Size,
  identity: pure fn(Item) -> Id,
  shown: Set<Id>,
  pinned_id: Id?,
) -> Size {
  claim start <= result <= max(start, ranking.size)
  claim every at in start..result {
    identity(ranking[at]) == pinned_id or shown.has(identity(ranking[at]))
  }

  var at = start
  while at < ranking.size {
    id = identity(ranking[at])
    if id != pinned_id and not shown.has(id) { break }
    at += 1
  }

  at
}

// The ranking that's behind finishes the round. If they're level, the next flip starts a new one.
fn is_turn_of_a(picks_a: Size, picks_b: Size, has_opening: Bool, flips: [Bool]) -> Bool {
  if picks_a != picks_b { return picks_a < picks_b }
  flip_at(picks_a + Int(has_opening), flips)
}

fn flip_at(index: Int, flips: [Bool]) -> Bool {
  flips.get(index) else fail OutOfFlips { given: flips.size }
}
