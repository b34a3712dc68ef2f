// Helpers that blend letters, make flips and build studies for the other tests.

import teamdraft { Blend, Pin, Study, Trial, blend }

// The most that a count, a limit or a position can be. It's the documented number and not
// `Size.largest()`, so that the tests don't take their limit from the code.
pub const largest: Size = 1 << 56

// Each letter is an item, and its upper and lower case are two versions of it.
pub fn blend_letters(
  a: Str,
  b: Str,
  flips: [Bool],
  limit: Size? = none,
  pin: Pin<u8>? = none,
) -> Blend<u8> {
  match limit {
    some(size) => blend(a.bytes, b.bytes, letter => letter.lower_ascii(), flips, size, pin)
    none => blend(a.bytes, b.bytes, letter => letter.lower_ascii(), flips, pin: pin)
  }
}

// Spells that blend as the list and then its owners, with a dash for neither.
pub fn spelled(a: Str, b: Str, flips: [Bool], limit: Size? = none, pin: Pin<u8>? = none) -> Text {
  blended = blend_letters(a, b, flips, limit, pin)
  marks = blended.owners.map(owner => if owner == :neither { "-" } else { owner.name })
  "{blended.items.utf8_lossy()} {marks.join("")}"
}

// Pins the letter P.
pub fn p_at(position: Size) -> Pin<u8> { Pin { item: 'P', position } }

// Unpacks `count` bits, lowest first. Any beyond the eighth are false.
pub fn low_bits(bits: Int, count: Size) -> List<Bool> {
  List.filled_by(count, at => at < 8 and ((bits >> at) & 1) == 1)
}

// Every way that `count` flips can fall.
pub fn all_flips(count: Size) -> List<List<Bool>> {
  require count <= 8

  List.filled_by(1 << count, bits => low_bits(bits, count))
}

// W is a win, L is a loss and D is a tie with credit. O chooses an unowned item, and N nothing.
pub fn trial(letter: Str) -> Trial {
  chosen: List<Int> = match letter {
    "W" => [0]
    "L" => [1]
    "D" => [0, 1]
    "O" => [2]
    "N" => []
    else => panic("no trial has that letter")
  }

  Trial { owners: [:a, :b, :neither], chosen }
}

// Takes each visitor's name and trials, as in ("ann", "W W L").
pub fn study_of(visitors: [(Str, Str)]) -> Study {
  var study = Study.new()
  for (name, letters) in visitors {
    for letter in letters.words() { study.record(name, trial(letter)) }
  }

  study
}

// A study in which each voter has one trial.
pub fn voting(for_a: Int, for_b: Int) -> Study {
  var study = Study.new()
  for number in 0..for_a { study.record("a{number}", trial("W")) }
  for number in 0..for_b { study.record("b{number}", trial("L")) }
  study
}
