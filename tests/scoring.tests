import teamdraft { Credit, NoSuchPosition, Trial }

fn choosing(chosen: [Int]) -> Trial { Trial { owners: [:neither, :a, :b, :b, :a], chosen } }

test "the ranking that picked more of the chosen items wins" {
  expect choosing([4, 2, 1]).credit() == Credit { a: 2, b: 1 }
  expect choosing([4, 2, 1]).outcome() == :win
  expect choosing([3]).outcome() == :loss
  expect choosing([1, 2]).outcome() == :tie
}

test "choosing nothing, or only the shared opening, is a tie" {
  expect choosing([0]).credit() == Credit { a: 0, b: 0 }
  expect choosing([0]).outcome() == :tie
  expect choosing([]).outcome() == :tie
  expect Trial { owners: [], chosen: [] }.outcome() == :tie
}

test "an item that's chosen again counts once" {
  expect choosing([1, 2, 1, 1]).credit() == Credit { a: 1, b: 1 }
}

test "a position outside the list is refused" {
  bad = each(-1, 5, Int.min_value(), Int.max_value())
  expect choosing([1, bad]).outcome() fails NoSuchPosition { position: bad, list_size: 5 }
}
