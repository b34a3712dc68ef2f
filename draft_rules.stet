// The terms that the claims on `blend` are written in. They share no code with it.

part of teamdraft

pub spec fn is_among<Item: Exact, Id: Exact>(
  item: Item,
  items: [Item],
  identity: fn(Item) -> Id,
) -> Bool {
  any other in items { identity(other) == identity(item) }
}

pub spec fn has_items_left<Item: Exact, Id: Exact>(
  ranking: [Item],
  shown: [Item],
  identity: fn(Item) -> Id,
) -> Bool {
  any item in ranking { not is_among(item, shown, identity) }
}

pub spec fn has_no_repeats<Item: Exact, Id: Exact>(
  items: [Item],
  identity: fn(Item) -> Id,
) -> Bool {
  every i in 0..items.size {
    every j in 0..i { identity(items[i]) != identity(items[j]) }
  }
}

pub spec fn is_balanced(owners: [Owner]) -> Bool {
  -1 <= owners.count_of(:a) - owners.count_of(:b) <= 1
}
