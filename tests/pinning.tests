import teamdraft { Credit, OutOfFlips, Pin, Study, Trial, blend }
import ./helpers { spelling }

const usual_flips: List<Bool> = [true, false, true, true]

// Blends rankings of letters with P pinned, and spells the result.
fn pinned_at(
  position: Size,
  limit: Size = Size.largest(),
  a: Str = "ABCD",
  b: Str = "WXYZ",
  flips: [Bool] = usual_flips,
) -> Text {
  spelling(blend(a.bytes, b.bytes, letter => letter, flips, limit, Pin { item: 'P', position }))
}

test "a pinned item has no owner, and later items move down with theirs" {
  expect pinned_at(0, limit: 5) == "PAWXB -abba"
}

test "a pin inside a round takes no turn and no flip" {
  expect pinned_at(1, limit: 4) == "APWX a-bb"
  expect pinned_at(1, limit: 4, flips: usual_flips.map(flip => not flip)) == "WPAB b-aa"
}

test "a pin doesn't count toward the fair depth" { expect pinned_at(2) == "AWPXBCYDZ ab-ba----" }

test "a pin doesn't end a shared opening" {
  expect pinned_at(1, limit: 5, a: "STAB", b: "STXY") == "SPTXA ---ba"

  // Here `b`'s versions are in lower case.
  pin = Pin<u8> { item: 'P', position: 1 }
  blended = blend("STAB".bytes, "stxy".bytes, letter => letter.lower_ascii(), usual_flips, 5, pin)
  expect spelling(blended) == "SPTxA ---ba"
}

test "a pinned item comes last if the rankings run out before its position" {
  expect pinned_at(5, limit: 10, a: "A", b: "X") == "AXP a--"
  expect pinned_at(5, limit: 10, a: "", b: "", flips: []) == "P -"
  expect pinned_at(Size.largest() - 1, a: "A", b: "X") == "AXP a--"
}

test "a pin counts toward the limit, and one at or past the limit is ignored" {
  expect pinned_at(3, limit: 4) == "AWXP abb-"
  expect pinned_at(4, limit: 4) == "AWXB abba"
  expect pinned_at(0, limit: 0) == " "
  expect pinned_at(10, limit: 10, a: "A", b: "X") == "AX a-"
}

const largest: Size = 1 << 56

test "with no limit, or one of 2^56, a pin at the largest position comes last and earns nothing" {
  (a, b, flips, expected) = each(
    ("ABCD", "WXYZ", usual_flips, "AWXBCYDZP abba-----"),
    ("PBCD", "WXYZ", List.filled(4, true), "BWCXDYZP aba-----"),
    ("PBCD", "WXYZ", List.filled(4, false), "WBXCYDZP bab-----"),
    ("", "", List<Bool>(), "P -"),
  )
  pin = Pin<u8> { item: 'P', position: largest }
  shown = blend(a.bytes, b.bytes, letter => letter, flips, pin: pin)
  expect spelling(shown) == expected
  expect blend(a.bytes, b.bytes, letter => letter, flips, largest, pin) == shown
  expect Trial { owners: shown.owners, chosen: [shown.items.size - 1] }.outcome() == :tie
}

test "any smaller limit ignores a pin at the largest position" {
  expect pinned_at(largest, limit: each(10, largest - 1)) == "AWXBCYDZ abba----"
}

test "no flip is needed for an item that no longer fits" {
  expect pinned_at(0, limit: 3, flips: [true]) == "PAW -ab"
  expect pinned_at(0, limit: 4, flips: [true]) fails OutOfFlips { given: 1 }
  expect pinned_at(0, limit: 1, flips: []) == "P -"
}

test "choosing a pinned item is valid, and earns nothing" {
  pin = Pin<u8> { item: 'P', position: 0 }
  owners = blend("ABCD".bytes, "WXYZ".bytes, letter => letter, usual_flips, 5, pin).owners
  pin_alone = Trial { owners, chosen: [0] }
  expect pin_alone.credit() == Credit { a: 0, b: 0 }
  expect pin_alone.outcome() == :tie
  expect Trial { owners, chosen: [0, 1] }.outcome() == :win
  expect Trial { owners, chosen: [0, 2] }.outcome() == :loss

  var study = Study.new()
  study.record("ann", pin_alone)
  expect study.visitors().silent == 1
}

test "a ranking that holds the pinned item passes over it, and loses no turn" {
  a = each("PABCD", "APBCD", "ABCDP", "PAPBCD")
  b = each("WXYZ", "WPXYZ")
  expect pinned_at(0, limit: 5, a: a, b: b) == "PAWXB -abba"
  expect pinned_at(4, limit: 5, a: a, b: b) == "AWXBP abba-"
}

test "a ranking's copy of the pinned item doesn't add to the fair depth" {
  expect pinned_at(0, a: "AP", b: "WXY") == "PAWXY -a---"
  expect pinned_at(2, a: "P", b: "WX", flips: []) == "WXP ---"
}

test "a ranking's copy of the pinned item doesn't end a shared opening, or make one" {
  expect pinned_at(0, a: "SPTA", b: "STX") == "PSTXA ---b-"
  expect pinned_at(0, a: "PA", b: "PX", flips: [true]) == "PAX -a-"
  expect pinned_at(0, a: "PAB", b: "ABP") == "PAB ---"
}

test "an ignored pin leaves its item to the rankings" {
  expect pinned_at(4, limit: 4, a: "PBCD") == "PWXB abba"
  expect pinned_at(4, limit: 4, a: "PBCD", flips: [true; 4]) == "PWBX abab"
}

test "a pinned item is matched by identity, and the pin's version is shown" {
  pin = Pin { item: ("/tea", "pinned"), position: 1 }
  a = [("/tea", "a"), ("/mug", "a")]
  b = [("/tea", "b"), ("/pot", "b")]
  expect blend(a, b, hit => hit.0, [true], pin: pin).items == [a[1], pin.item, b[1]]
}

test "a pinned item may be borrowed text" {
  words = "tea mug pot".words().list()
  pin = Pin { item: words[1], position: 0 }
  expect blend(words[..2], words[2..], word => word, [false], pin: pin).items
    == ["mug", "pot", "tea"]
}
