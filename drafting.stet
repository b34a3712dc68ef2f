// Blends two rankings into one list, by letting them pick in turn.

part of teamdraft

// Which ranking earns the credit if an item is chosen. `neither` marks the opening that they share,
// the positions below the fair depth, and a pinned item.
pub type Owner = a | b | neither
pub Owner is Json

// The list to show. `owners[i]` is the owner of `items[i]`.
pub data Blend<Item> { items: List<Item>, owners: List<Owner> }

// An item to show at a fixed position, which is counted from 0.
pub data Pin<Item> { item: Item, position: Size }

// The draft needed more flips than it was given. Making one up would bias the trial.
pub data OutOfFlips { given: Size }

OutOfFlips is Shown {
  fn text(self) -> Text {
    "the draft needs more than {@given.with_noun("flip", "flips")}"
  }
}

// Returns a number of flips that's enough to blend any rankings of these sizes.
pub fn flips_needed(a_size: Size, b_size: Size, limit: Size = Size.largest()) -> Size {
  // `blend` claims that it's enough, which any huge number would be.
  claim result <= a_size and result <= b_size and result <= limit and 2 * result <= limit + 2

  if limit == 0 { return 0 }
  min(min(a_size, b_size), limit / 2 + 1)
}

// Blends the rankings `a` and `b`, which each have their best item first. Two items are the same if
// `identity` gives equal values for them.
//
// The list opens with the items that both rankings start with, in the same order. Neither owns
// them, and they use up no turns. Such an opening, however long, takes the first flip, which shows
// `a`'s versions of its items if it's true, and `b`'s if it's false.
//
// Then in each round, both rankings add their best item that isn't shown yet. Each round takes the
// next flip, and `a` goes first if it's true. Once a ranking has nothing left, the other adds the
// rest, with no flips.
//
// A ranking owns its picks down to the fair depth, which is the smaller of the rankings' counts of
// distinct items. Neither owns a later position, since one could win there by outlasting the other.
//
// A `pin` puts its item at its position, or last if the rankings run out first, and neither owns
// it. The other positions are drafted as if neither ranking held that item. A pin whose position is
// at or past the limit is ignored. With no limit, which is the same as one of 2^56, no pin is.
//
// The list stops at `limit` items, counting a pinned one, and neither ranking is read past that
// many distinct items.
pub fn blend<Item: Copy, Id: Key>(
  a: [Item],
  b: [Item],
  identity: pure fn(Item) -> Id,
  flips: [Bool],
  limit: Size = Size.largest(),
  pin: Pin<Item>? = none,
) -> Blend<Item> fails OutOfFlips {
  spec expected = laid_out(a, b, identity, flips, limit, pin)
  spec pinless = without_pin(a, b, identity, limit, pin)

  claim terminates
  claim succeeds == (expected succeeds)
  claim if succeeds {
    identical(result.items, expected.items) and result.owners == expected.owners
  }

  claim if flips.size >= flips_needed(a.size, b.size, limit) { succeeds }
  claim if fails OutOfFlips(problem) { problem.given == flips.size }
  claim if succeeds {
    result.owners.size == result.items.size and result.items.size <= limit
  }

  claim if succeeds { has_no_repeats(result.items, identity) }

  // Only the limit can keep an item out.
  claim if succeeds and result.items.size < limit {
    not has_items_left(a, result.items, identity) and not has_items_left(b, result.items, identity)
  }

  claim if succeeds {
    is_balanced_throughout(pinless.a, pinless.b, identity, result.items, expected.pickers)
  }

  // A pinned item is at its position, or last in a shorter list, and has no owner.
  claim if succeeds and in_force(pin, limit) is some(pinned) {
    identical(result.items.get(min(pinned.position, result.items.size - 1)), some(pinned.item))
      and every at, item in result.items {
        if identity(item) == identity(pinned.item) { result.owners[at] == :neither }
      }
  }

  proof turns_add_new_items(pinless.a, pinless.b, identity, flips, pinless.limit)
  proof drafts_are_balanced(pinless.a, pinless.b, identity, flips, pinless.limit)
  proof few_flips_are_enough(pinless.a, pinless.b, identity, flips, pinless.limit)
  if pin is some(pinned) and (pinned.position < limit or limit == Size.largest()) {
    var page = draft(a, b, identity, flips, limit - 1, some(identity(pinned.item)))
    position = min(pinned.position, page.items.size)
    proof pin_keeps_the_balance(
      pinless.a,
      pinless.b,
      identity,
      drafted(pinless.a, pinless.b, identity, flips, pinless.limit),
      position,
      pinned.item,
    )
    page.items.insert(position, pinned.item)
    page.owners.insert(position, :neither)
    return page
  }

  draft(a, b, identity, flips, limit, none)
}

// Drafts up to `limit` items, and passes over the pinned one. Filtering that out of the rankings
// beforehand would read them to their ends.
fn draft<Item: Copy, Id: Key>(
  a: [Item],
  b: [Item],
  identity: pure fn(Item) -> Id,
  flips: [Bool],
  limit: Size,
  pinned_id: Id?,
) -> Blend<Item> fails OutOfFlips {
  from a, b

  spec pinless_a = without_id(a, pinned_id, identity)
  spec pinless_b = without_id(b, pinned_id, identity)
  spec expected = drafted(pinless_a, pinless_b, identity, flips, limit)

  claim terminates
  claim succeeds == (expected succeeds)
  claim if succeeds {
    identical(result.items, expected.items) and result.owners == expected.owners
  }

  claim if fails OutOfFlips(problem) { problem.given == flips.size }
  claim if succeeds { result.owners.size == result.items.size }

  depth = fair_depth_within(a, b, identity, limit, pinned_id)
  var items = List<Item>(), owners = List<Owner>(), shown = Set<Id>()
  var next_a: Size = 0, next_b: Size = 0, picks = Picks {}
  shown.reserve(depth)  // The list is at least this long.
  while items.size < limit {
    // The laws that compare two blends need this, to know that both calls return.
    decreases limit - items.size
    invariant drafted(pinless_a, pinless_b, identity, flips, items.size) returns so_far
      and identical(items, so_far.items)
      and owners == so_far.owners
      and picks.is_count_of(so_far.pickers)
    invariant items.size <= limit and has_just_the_ids_of(shown, items, identity)
    invariant is_taken_up_to(a, next_a, items, pinned_id, identity)
    invariant is_taken_up_to(b, next_b, items, pinned_id, identity)

    // Find each ranking's best item that's left.
    next_a = skip_taken(a, next_a, identity, shown, pinned_id)
    next_b = skip_taken(b, next_b, identity, shown, pinned_id)
    proof first_unshown_is_best(a, items, next_a, pinned_id, identity)
    proof first_unshown_is_best(b, items, next_b, pinned_id, identity)
    if next_a == a.size and next_b == b.size { break }

    // Take one of them. In the opening, both rankings move on.
    proof stays_ended(pinless_a, pinless_b, identity, flips, items.size + 1, limit)
    turn = next_turn(a[next_a..], b[next_b..], identity, picks, flips)
    item = if turn.is_from_a { a[next_a] } else { b[next_b] }
    if turn.picker != :b { next_a += 1 }
    if turn.picker != :a { next_b += 1 }
    picks.add(turn.picker)

    // Show it. Its picker owns it only down to the fair depth.
    owners.push(if items.size < depth { turn.picker } else { :neither })
    shown.put(identity(item))
    items.push(item)
  }

  Blend { items, owners }
}

// How many items each ranking has picked, and whether a shared opening came before them.
data Picks { a: Size = 0, b: Size = 0, has_opening: Bool = false }

inline fn Picks.add(edit self, picker: Owner) {
  match picker {
    :a => @a += 1
    :b => @b += 1
    :neither => @has_opening = true
  }
}

// In the shared opening, neither ranking is the picker, but the item's version is still one's.
data Turn { picker: Owner, is_from_a: Bool }

// Says who adds the next item. Each ranking starts at its best item that's left, or else is empty.
inline fn next_turn<Item, Id: Key>(
  a: [Item],
  b: [Item],
  identity: pure fn(Item) -> Id,
  picks: Picks,
  flips: [Bool],
) -> Turn {
  both_have_more = a.size > 0 and b.size > 0
  if both_have_more and picks.a == 0 and picks.b == 0 and identity(a[0]) == identity(b[0]) {
    return Turn { picker: :neither, is_from_a: flip_at(0, flips) }
  }

  is_from_a = if both_have_more { is_turn_of_a(picks, flips) } else { a.size > 0 }
  Turn { picker: if is_from_a { :a } else { :b }, is_from_a }
}

// The ranking that's behind finishes the round. If they're level, the next flip starts a new one.
fn is_turn_of_a(picks: Picks, flips: [Bool]) -> Bool {
  if picks.a != picks.b { return picks.a < picks.b }
  flip_at(picks.a + Int(picks.has_opening), flips)
}

fn flip_at(index: Int, flips: [Bool]) -> Bool {
  flips.get(index) else fail OutOfFlips { given: flips.size }
}

// Returns the fair depth of the items that aren't pinned, or `limit` if that's smaller. It doesn't
// read the ranking that's ahead in distinct items, so a long run of repeats there costs nothing if
// the other ends first.
fn fair_depth_within<Item, Id: Key>(
  a: [Item],
  b: [Item],
  identity: pure fn(Item) -> Id,
  limit: Size,
  pinned_id: Id?,
) -> Size {
  claim result == min(
    fair_depth(without_id(a, pinned_id, identity), without_id(b, pinned_id, identity), identity),
    limit,
  )

  var seen_a = Set<Id>(), seen_b = Set<Id>(), next_a: Size = 0, next_b: Size = 0
  loop {
    decreases (a.size - next_a) + (b.size - next_b)
    invariant has_seen(seen_a, a, next_a, pinned_id, identity)
      and has_seen(seen_b, b, next_b, pinned_id, identity)
    invariant min(seen_a.size, seen_b.size) <= limit

    depth = min(seen_a.size, seen_b.size)
    needs_a = seen_a.size == depth
    needs_b = seen_b.size == depth
    if depth == limit or (needs_a and next_a == a.size) or (needs_b and next_b == b.size) {
      proof no_fewer_than_a_prefix(a, next_a, pinned_id, identity)
      proof no_fewer_than_a_prefix(b, next_b, pinned_id, identity)
      return depth
    }

    if needs_a {
      id = identity(a[next_a])
      if id != pinned_id { seen_a.put(id) }
      next_a += 1
    }

    if needs_b {
      id = identity(b[next_b])
      if id != pinned_id { seen_b.put(id) }
      next_b += 1
    }
  }
}

// Returns the first position from `start` on whose item is neither pinned nor shown, or else the
// ranking's size.
fn skip_taken<Item, Id: Key>(
  ranking: [Item],
  start: Size,
  identity: pure fn(Item) -> Id,
  shown: Set<Id>,
  pinned_id: Id?,
) -> Size {
  claim start <= result <= max(start, ranking.size)
  claim every at in start..result {
    identity(ranking[at]) == pinned_id or shown.has(identity(ranking[at]))
  }

  claim if ranking.get(result) is some(item) {
    identity(item) != pinned_id and not shown.has(identity(item))
  }

  var at = start
  while at < ranking.size {
    id = identity(ranking[at])
    if id != pinned_id and not shown.has(id) { break }
    at += 1
  }

  at
}
