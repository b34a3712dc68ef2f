// Helpers that spell blends and build studies for the other tests.

import teamdraft { Blend, Study, Trial }

// Spells a blend of letters as the list and then its owners, with a dash for neither.
pub fn spelling(blended: Blend<u8>) -> Text {
  marks = blended.owners.map(owner => if owner == :neither { "-" } else { owner.name })
  "{blended.items.utf8_lossy()} {marks.join("")}"
}

// W is a win, L is a loss and D is a tie with credit. O chooses an unowned item, and N nothing.
pub fn trial(letter: Str) -> Trial {
  chosen: List<Int> = match letter {
    "W" => [0]
    "L" => [1]
    "D" => [0, 1]
    "O" => [2]
    "N" => []
    else => panic("no trial has that letter")
  }

  Trial { owners: [:a, :b, :neither], chosen }
}

// Takes each visitor's name and trials, as in ("ann", "W W L").
pub fn study_of(visitors: [(Str, Str)]) -> Study {
  var study = Study.new()
  for (name, letters) in visitors {
    for letter in letters.words() { study.record(name, trial(letter)) }
  }

  study
}

// A study in which each voter has one trial.
pub fn voting(for_a: Int, for_b: Int) -> Study {
  var study = Study.new()
  for number in 0..for_a { study.record("a{number}", trial("W")) }
  for number in 0..for_b { study.record("b{number}", trial("L")) }
  study
}
