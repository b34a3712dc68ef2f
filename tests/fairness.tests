// People whose choices say nothing about the rankings must not make either one win.

import teamdraft { Pin, Tally, Trial, blend }
import ./helpers { all_flips, blend_letters, low_bits, p_at }

// One trial for each way that the flips can fall and each position that a person can choose.
fn tally_of_blind_choices(
  a: Str,
  b: Str,
  flip_count: Size,
  limit: Size? = none,
  pin: Pin<u8>? = none,
) -> Tally {
  var total = Tally.new()
  for flips in all_flips(flip_count) {
    owners = blend_letters(a, b, flips, limit, pin).owners
    for position in 0..owners.size { total.add(Trial { owners, chosen: [position] }) }
  }

  total
}

test "a ranking doesn't win by outlasting one of the same size" {
  expect tally_of_blind_choices("PQR", "XPQ", 2) == Tally { wins: 6, losses: 6, ties: 4 }
}

test "a ranking doesn't win by being longer" {
  expect tally_of_blind_choices("ABC", "QRSTUVWXYZ", 3, limit: 10)
    == Tally { wins: 12, losses: 12, ties: 56 }
}

test "a ranking doesn't win by outlasting a longer one" {
  expect tally_of_blind_choices("PQRS", "XYZPQR", 4) == Tally { wins: 32, losses: 32, ties: 48 }
}

test "a list that stops at the fair depth has an owner for each position" {
  expect tally_of_blind_choices("PQR", "XPQ", 4, limit: 3)
    == Tally { wins: 24, losses: 24, ties: 0 }
  expect tally_of_blind_choices("PQRS", "XYZPQR", 4, limit: 4)
    == Tally { wins: 32, losses: 32, ties: 0 }
}

test "a ranking doesn't win because the other holds the pinned item" {
  expect tally_of_blind_choices(each("PA", "AP"), "XYZ", 2, pin: p_at(each(0..=5)))
    == Tally { wins: 2, losses: 2, ties: 16 }
}

test "wherever the rankings hold a pinned item, no flips move it or give it an owner" {
  (a, b) = (each("PABC", "APBC", "ABCP", "XPA", "P"), each("PXY", "XPA", "ABP", "XYZ"))
  (position, limit) = (each(0..4), each(4, 10))
  others = Set.of("{a}{b}".bytes).size - 1
  for flips in all_flips(3) {
    shown = blend_letters(a, b, flips, limit, p_at(position))
    expect shown.items.count(letter => letter == 'P') == 1
    expect shown.items[min(position, others)] == 'P'
    expect shown.owners[min(position, others)] == :neither
  }
}

test "someone who chooses by position alone favors neither of two orders of the same items" {
  b = each("PQRST", "PQTSR", "PRSTQ", "QRSTP", "TSRQP")
  habit = low_bits(each(0..32), 5)
  chosen = [0, 1, 2, 3, 4].filter(position => habit[position])

  var total = Tally.new()
  for flips in all_flips(3) {
    owners = blend_letters("PQRST", b, flips).owners
    total.add(Trial { owners, chosen })
  }

  expect total.wins == total.losses
}

// With few pages, generated rankings often overlap and repeat themselves. Four flips are enough.
type Page = Int where 0 <= it <= 6
type Place = Int where 0 <= it <= 8

test "choosing any positions, whatever they hold, favors neither of any two rankings" (
  opening: [Page],
  rest_a: [Page],
  rest_b: [Page],
  page_size: Place?,
  promoted: (Page, Place)?,
  habit: [Place],
) {
  (a, b) = ((opening + rest_a).map(page => Int(page)), (opening + rest_b).map(page => Int(page)))
  limit: Size = page_size else Size.largest()
  pin = promoted.map(((item, position)) => Pin<Int> { item, position })

  var total = Tally.new()
  for flips in all_flips(4) {
    owners = blend(a, b, page => page, flips, limit, pin).owners
    chosen = habit.map(place => Int(place)).filter(position => position < owners.size)
    total.add(Trial { owners, chosen })
  }

  expect total.wins == total.losses
}

data Hit { url: Text, has_poor_snippet: Bool = false }

test "a ranking doesn't win because people pass over its version of the opening" {
  a = [Hit { url: "S", has_poor_snippet: true }, Hit { url: "A" }, Hit { url: "B" }]
  b = [Hit { url: "S" }, Hit { url: "X" }, Hit { url: "Y" }]

  var total = Tally.new()
  for flips in all_flips(3) {
    shown = blend(a, b, hit => hit.url, flips)
    position = if shown.items[0].has_poor_snippet { 1 } else { 0 }
    total.add(Trial { owners: shown.owners, chosen: [position] })
  }

  expect total == Tally { wins: 2, losses: 2, ties: 4 }
}

// This is where that fairness ends. It follows from the spec's draft, and README warns of it.
test "the ranking that places an item lower can own it however the flips fall" {
  for flips in all_flips(6) {
    shown = blend_letters("ABCDEFGHIJ", "EAFBDCGHIJ", flips, limit: 10)
    position = shown.items.find('D') else panic("all ten items fit")
    expect shown.owners[position] == :b
  }
}
