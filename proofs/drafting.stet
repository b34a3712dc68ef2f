// Lemmas about the draft.

part of teamdraft

// Once a draft has run out of flips or of items, more turns change nothing.
proof fn stays_ended<Item, Id: Key>(
  a: [Item],
  b: [Item],
  identity: fn(Item) -> Id,
  flips: [Bool],
  turns: Int,
  more: Int,
) {
  require 0 <= turns <= more

  about drafted(a, b, identity, flips, turns), drafted(a, b, identity, flips, more)
  claim if drafted(a, b, identity, flips, turns) returns draft {
    if not has_items_left(a, draft.items, identity)
        and not has_items_left(b, draft.items, identity) {
      identical(drafted(a, b, identity, flips, more), draft)
    }
  } else {
    not (drafted(a, b, identity, flips, more) succeeds)
  }

  if turns < more { stays_ended(a, b, identity, flips, turns, more - 1) }
}
