import teamdraft { Credit, OutOfFlips, Pin, Trial, blend, flips_needed }
import ./helpers { blend_letters, spelled }

test "each round's flip says who goes first" {
  expect spelled("PQRS", "WXYZ", [true, true], limit: 4) == "PWQX abab"
  expect spelled("PQRS", "WXYZ", [true, false], limit: 4) == "PWXQ abba"
  expect spelled("PQRS", "WXYZ", [false, true], limit: 4) == "WPQX baab"
  expect spelled("PQRS", "WXYZ", [false, false], limit: 4) == "WPXQ baba"
}

test "below the fair depth, the flips still say who goes first" {
  expect spelled("PQ", "XY", [true, true]) == "PXQY ab--"
  expect spelled("PQ", "XY", [true, false]) == "PXYQ ab--"
  expect spelled("PQ", "XY", [false, true]) == "XPQY ba--"
  expect spelled("PQ", "XY", [false, false]) == "XPYQ ba--"
}

test "neither ranking owns a position below the fair depth" {
  expect spelled("PQR", "XPQ", [true, true]) == "PXQR aba-"
  expect spelled("PQR", "XPQ", [true, false]) == "PXQR abb-"
  expect spelled("", "XY", []) == "XY --"
}

test "repeats don't add to the fair depth" { expect spelled("PPP", "XYZ", [false]) == "XPYZ b---" }

test "a choice below the fair depth is valid, and earns nothing" {
  flips = [true, false, true]
  expect spelled("ABC", "XYZ", flips) == "AXYBCZ abb---"

  owners = blend_letters("ABC", "XYZ", flips).owners
  trial = Trial { owners, chosen: [1, 3, 4] }
  expect trial.credit() == Credit { a: 0, b: 1 }
  expect trial.outcome() == :loss
}

test "a ranking whose best item is taken adds its next best" {
  expect spelled("PQRS", "QRPT", [true, false]) == "PQRST abba-"
}

test "a ranking that repeats an item shows it once, and loses no turn" {
  expect spelled("PPPQ", "XY", [true, true]) == "PXQY ab--"
  expect spelled("PPPQRS", "WXYZ", [true, true], limit: 4) == "PWQX abab"
}

test "a repeat in another version is still a repeat" {
  expect spelled("AaBbC", "XYZ", [false, true, true]) == "XABYCZ baa---"
}

test "when one ranking runs out, the other adds the rest without flips" {
  expect spelled("P", "XYZ", [true]) == "PXYZ a---"
  expect spelled("PQR", "", []) == "PQR ---"
  expect spelled("", "", []) == " "
}

test "running out of flips is a failure, and spare ones are ignored" {
  expect spelled("PQ", "XY", [true]) fails OutOfFlips { given: 1 }
  expect "{OutOfFlips { given: 1 }}" == "the draft needs more than 1 flip"
  expect spelled("P", "X", [false, true, true]) == "XP b-"
}

test "a shared opening belongs to neither, and uses up no turn" {
  expect spelled("OPQ", "OXY", [true, true, false]) == "OPXYQ -ab--"
  expect spelled("OPQRS", "OWXYZ", [true, true, false], limit: 5) == "OPWXQ -abba"
  expect spelled("PQR", "PQR", [false]) == "PQR ---"
  expect spelled("PQ", "PQRS", [true]) == "PQRS ----"
}

test "an opening's flip isn't enough for the round after it" {
  expect spelled("SAB", "SXY", [true], limit: 1) == "S -"
  expect spelled("SAB", "SXY", [true], limit: 2) fails OutOfFlips { given: 1 }
  expect spelled("SAB", "SXY", [], limit: 1) fails OutOfFlips { given: 0 }
}

test "a repeat doesn't end the shared opening" {
  expect spelled("PPQR", "PQPX", [true, true]) == "PQRX --a-"
}

test "agreeing again after a difference isn't part of the opening" {
  expect spelled("PQRS", "QPRS", [true, false]) == "PQRS abba"
}

test "a shared opening counts toward the fair depth" {
  (a, b) = ("ABCDE", "abcdefghij")
  expect spelled(a, b, [true], limit: 10) == "ABCDEfghij ----------"

  owners = blend_letters(a, b, [true], limit: 10).owners
  expect Trial { owners, chosen: [7] }.outcome() == :tie
}

test "the list stops at its limit, even inside a round or the opening" {
  expect spelled("PQR", "XYZ", [true, false], limit: 3) == "PXY abb"
  expect spelled("PQR", "PQR", [true], limit: 2) == "PQ --"
  expect spelled("PQR", "XYZ", [], limit: 0) == " "
}

test "flips_needed allows for an opening, unless the limit is 0" {
  expect [10, 9, 2, 1, 0].map(limit => flips_needed(10, 10, limit)) == [6, 5, 2, 1, 0]
  expect flips_needed(3, 10, 10) == 3
  expect flips_needed(10, 3) == 3
  expect flips_needed(Size.largest(), Size.largest()) == Size.largest() / 2 + 1
}

fn expect_to_use(count: Size, a: Str, b: Str, limit: Size) {
  _ = spelled(a, b, List.filled(count, true), limit)
  if count > 0 {
    expect spelled(a, b, List.filled(count - 1, true), limit) fails OutOfFlips { .. }
  }
}

test "rankings that share just their first item use every flip that flips_needed asks for" {
  a = "OPQR"[..each(0..=4)]
  b = "OXYZ"[..each(0..=4)]
  limit = each(0..=9)
  expect_to_use(flips_needed(a.size, b.size, limit), a, b, limit)
}

test "rankings with nothing in common use one flip for each round" {
  a = "PQRS"[..each(0..=4)]
  b = "WXYZ"[..each(0..=4)]
  limit = each(0..=9)
  expect_to_use(min(min(a.size, b.size), limit.ceil_div(2)), a, b, limit)
}

data Hit { url: Text, score: F64 }

test "items are matched by identity, and the picker's version is shown" {
  a = [Hit { url: "/tea", score: 0.9 }, Hit { url: "/mug", score: 0.8 }]
  b = [Hit { url: "/mug", score: 7.0 }, Hit { url: "/tea", score: 6.0 }]
  expect blend(a, b, hit => hit.url, [true]).items == [a[0], b[0]]
}

test "the first flip says whose version of a shared item is shown" {
  a = [Hit { url: "/tea", score: 0.9 }]
  b = [Hit { url: "/tea", score: 6.0 }]
  expect blend(a, b, hit => hit.url, [true]).items == a
  expect blend(a, b, hit => hit.url, [false]).items == b
}

test "an opening has a flip of its own, and the rounds use the flips after it" {
  expect spelled("SAB", "sxy", [true, false, true]) == "SxABy -ba--"
  expect spelled("SAB", "sxy", [false, false, true]) == "sxABy -ba--"
}

test "an opening has one flip, however long it is" {
  expect spelled("STA", "stx", [true, false]) == "STxA --b-"
  expect spelled("STA", "stx", [false, true]) == "stAx --a-"
}

test "items and identities may be borrowed text" {
  a = "tea mug".words().list()
  b = "pot tea".words().list()
  expect blend(a, b, word => word, [false, true]).items == ["pot", "tea", "mug"]
}

test "a short list doesn't read the rest of long rankings" {
  a = List.filled_by(1000, i => 2 * i)
  b = List.filled_by(1000, i => 2 * i + 1)
  blended = blend(a, b, n => if n < 10 { n } else { panic("read too far") }, [true, true], limit: 4)
  expect blended.items == [0, 1, 2, 3]
}

type Page = Int where 0 <= it <= 7

// Puts a trap, which is -1, just after the ranking's first `limit` distinct pages.
fn with_trap(pages: [Page], limit: Size) -> List<Int> {
  var ranking = List<Int>()
  for page in pages {
    if Set.of(ranking).size < limit { ranking.push(page) }
  }

  if Set.of(ranking).size == limit { ranking.push(-1) }
  ranking
}

test "no ranking is read past as many distinct items as the limit, with a pin or without" (
  a: [Page],
  b: [Page],
  flips: [Bool; 8],
  limit: Page,
  item: Page,
  position: Page,
) {
  pins: List<Pin<Int>?> = [none, Pin<Int> { item, position }]
  for pin in pins {
    blended = blend(
      with_trap(a, limit),
      with_trap(b, limit),
      page => if page >= 0 { page } else { panic("read too far") },
      flips,
      limit,
      pin,
    )
    expect blended
      == blend(a.map(page => Int(page)), b.map(page => Int(page)), page => page, flips, limit, pin)
  }
}

test "a long run of repeats isn't read once the other ranking has set the fair depth" {
  (short, repeating) = ([7, 7, 7, 7], [1, 2] + List.filled(1000, 3) + [99])
  is_swapped = each(false, true)
  blended = blend(
    if is_swapped { repeating[..] } else { short[..] },
    if is_swapped { short[..] } else { repeating[..] },
    n => if n < 10 { n } else { panic("read too far") },
    [is_swapped],
    limit: 4,
  )
  expect blended.items == [1, 7, 2, 3]
}

test "long rankings in opposite orders meet in the middle" {
  size = 200_000
  a = List.filled_by(size, i => i)
  blended = blend(a, a.reversed(), n => n, List.filled(size / 2, true))
  expect blended.items
    == List.filled_by(size, at => if at % 2 == 0 { at / 2 } else { size - 1 - at / 2 })
}

test "long rankings in opposite orders meet in the middle around a pin" {
  size = 200_000
  a = List.filled_by(size + 1, i => i)
  pin = Pin { item: size, position: 0 }
  blended = blend(a, a.reversed(), n => n, List.filled(size / 2, true), pin: pin)
  expect blended.items
    == [size] + List.filled_by(size, at => if at % 2 == 0 { at / 2 } else { size - 1 - at / 2 })
}

test "long rankings of URLs in opposite orders meet in the middle" {
  size = 200_000
  a = List.filled_by(size, i => "/pages/{i}")
  blended = blend(a, a.reversed(), url => url, List.filled(size / 2, false))
  expect blended.items
    == List.filled_by(size, at => a[if at % 2 == 1 { at / 2 } else { size - 1 - at / 2 }])
}
