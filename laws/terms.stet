// Terms that several of these files use. Those of the draft itself are in ../draft_rules.stet.

import ../teamdraft { Owner, Pin, in_force, is_among }

pub spec fn mirrored(owner: Owner) -> Owner {
  match owner {
    :a => :b
    :b => :a
    :neither => :neither
  }
}

pub spec fn may_own<Item, Id: Key>(
  owner: Owner,
  item: Item,
  a: [Item],
  b: [Item],
  identity: fn(Item) -> Id,
) -> Bool {
  match owner {
    :a => is_among(item, a, identity)
    :b => is_among(item, b, identity)
    :neither => is_among(item, a, identity) and is_among(item, b, identity)
  }
}

// Where the item at this position would be, if a pin hadn't moved it down.
pub spec fn place_in_draft<Item>(at: Int, limit: Int, pin: Pin<Item>?) -> Int {
  if in_force(pin, limit) is some(pinned) and pinned.position < at { at - 1 } else { at }
}
