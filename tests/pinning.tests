import teamdraft { Credit, OutOfFlips, Pin, Study, Trial, blend }
import ./helpers { blend_letters, largest, p_at, spelled }

const usual_flips: List<Bool> = [true, false, true, true]

test "a pinned item has no owner, and later items move down with theirs" {
  expect spelled("ABCD", "WXYZ", usual_flips, limit: 5, pin: p_at(0)) == "PAWXB -abba"
}

test "a pin inside a round takes no turn and no flip" {
  expect spelled("ABCD", "WXYZ", usual_flips, limit: 4, pin: p_at(1)) == "APWX a-bb"

  opposite = usual_flips.map(flip => not flip)
  expect spelled("ABCD", "WXYZ", opposite, limit: 4, pin: p_at(1)) == "WPAB b-aa"
}

test "a pin doesn't count toward the fair depth" {
  expect spelled("ABCD", "WXYZ", usual_flips, pin: p_at(2)) == "AWPXBCYDZ ab-ba----"
}

test "a pin doesn't end a shared opening" {
  expect spelled("STAB", "STXY", usual_flips, limit: 5, pin: p_at(1)) == "SPTXA ---ba"
  expect spelled("STAB", "stxy", usual_flips, limit: 5, pin: p_at(1)) == "SPTxA ---ba"
}

test "an opening with a pin inside it still takes its flip" {
  expect spelled("ABC", "abc", [false], pin: p_at(1)) == "aPbc ----"
  expect spelled("ABC", "abc", [], pin: p_at(1)) fails OutOfFlips { given: 0 }
  expect "{OutOfFlips { given: 0 }}" == "the draft needs more than 0 flips"
}

test "a pinned item comes last if the rankings run out before its position" {
  expect spelled("A", "X", usual_flips, limit: 10, pin: p_at(5)) == "AXP a--"
  expect spelled("", "", [], limit: 10, pin: p_at(5)) == "P -"
  expect spelled("A", "X", usual_flips, pin: p_at(largest - 1)) == "AXP a--"
}

test "a pin counts toward the limit, and one at or past the limit is ignored" {
  expect spelled("ABCD", "WXYZ", usual_flips, limit: 4, pin: p_at(3)) == "AWXP abb-"
  expect spelled("ABCD", "WXYZ", usual_flips, limit: 4, pin: p_at(4)) == "AWXB abba"
  expect spelled("ABCD", "WXYZ", usual_flips, limit: 0, pin: p_at(0)) == " "
  expect spelled("A", "X", usual_flips, limit: 10, pin: p_at(10)) == "AX a-"
}

test "with no limit, or one of 2^56, a pin at the largest position comes last and earns nothing" {
  (a, b, flips, expected) = each(
    ("ABCD", "WXYZ", usual_flips, "AWXBCYDZP abba-----"),
    ("PBCD", "WXYZ", List.filled(4, true), "BWCXDYZP aba-----"),
    ("PBCD", "WXYZ", List.filled(4, false), "WBXCYDZP bab-----"),
    ("", "", List<Bool>(), "P -"),
  )
  pin = p_at(largest)
  expect spelled(a, b, flips, pin: pin) == expected

  shown = blend_letters(a, b, flips, pin: pin)
  expect blend_letters(a, b, flips, largest, pin) == shown
  expect Trial { owners: shown.owners, chosen: [shown.items.size - 1] }.outcome() == :tie
}

test "any smaller limit ignores a pin at the largest position" {
  expect spelled("ABCD", "WXYZ", usual_flips, limit: each(10, largest - 1), pin: p_at(largest))
    == "AWXBCYDZ abba----"
}

test "no flip is needed for an item that no longer fits" {
  expect spelled("ABCD", "WXYZ", [true], limit: 3, pin: p_at(0)) == "PAW -ab"
  expect spelled("ABCD", "WXYZ", [true], limit: 4, pin: p_at(0)) fails OutOfFlips { given: 1 }
  expect spelled("ABCD", "WXYZ", [], limit: 1, pin: p_at(0)) == "P -"
}

test "choosing a pinned item is valid, and earns nothing" {
  owners = blend_letters("ABCD", "WXYZ", usual_flips, limit: 5, pin: p_at(0)).owners
  pin_alone = Trial { owners, chosen: [0] }
  expect pin_alone.credit() == Credit { a: 0, b: 0 }
  expect pin_alone.outcome() == :tie
  expect Trial { owners, chosen: [0, 1] }.outcome() == :win
  expect Trial { owners, chosen: [0, 2] }.outcome() == :loss

  var study = Study.new()
  study.record("ann", pin_alone)
  expect study.visitors().silent == 1
}

test "a ranking that holds the pinned item passes over it, and loses no turn" {
  a = each("PABCD", "APBCD", "ABCDP", "PAPBCD")
  b = each("WXYZ", "WPXYZ")
  expect spelled(a, b, usual_flips, limit: 5, pin: p_at(0)) == "PAWXB -abba"
  expect spelled(a, b, usual_flips, limit: 5, pin: p_at(4)) == "AWXBP abba-"
}

test "rankings that hold only the pinned item add nothing, and need no flip" {
  expect spelled("pp", "p", [], limit: 10, pin: p_at(3)) == "P -"
}

test "a ranking's copy of the pinned item doesn't add to the fair depth" {
  expect spelled("AP", "WXY", usual_flips, pin: p_at(0)) == "PAWXY -a---"
  expect spelled("P", "WX", [], pin: p_at(2)) == "WXP ---"
}

test "a ranking's copy of the pinned item doesn't end a shared opening, or make one" {
  expect spelled("SPTA", "STX", usual_flips, pin: p_at(0)) == "PSTXA ---b-"
  expect spelled("PA", "PX", [true], pin: p_at(0)) == "PAX -a-"
  expect spelled("PAB", "ABP", usual_flips, pin: p_at(0)) == "PAB ---"
}

test "an ignored pin leaves its item to the rankings" {
  expect spelled("PBCD", "WXYZ", usual_flips, limit: 4, pin: p_at(4)) == "PWXB abba"
  expect spelled("PBCD", "WXYZ", [true; 4], limit: 4, pin: p_at(4)) == "PWBX abab"
}

test "a pinned item is matched by identity, and the pin's version is shown" {
  pin = Pin { item: ("/tea", "pinned"), position: 1 }
  a = [("/tea", "a"), ("/mug", "a")]
  b = [("/tea", "b"), ("/pot", "b")]
  expect blend(a, b, hit => hit.0, [true], pin: pin).items == [a[1], pin.item, b[1]]
}

test "an identity of none is like any other, and isn't taken for the lack of a pin" {
  (a, b) = ([-1, 1], [2, -2])
  expect blend(a, b, n => Size.of(n), [true, true]).items == [-1, 2, 1]

  pin = Pin { item: -3, position: 1 }
  expect blend(a, b, n => Size.of(n), [true], pin: pin).items == [1, -3, 2]
}

test "a pinned item may be borrowed text" {
  words = "tea mug pot".words().list()
  pin = Pin { item: words[1], position: 0 }
  expect blend(words[..2], words[2..], word => word, [false], pin: pin).items
    == ["mug", "pot", "tea"]
}
