// This file is only here for its proofs, and the package's users can't import it.

import ./teamdraft { Blend, Owner, Trial, blend, drafted, has_items_left, is_among }

// Two hits can have the same identity and still differ.
pub data Hit { page: Int, version: Int }

pub fn page_of(hit: Hit) -> Int { hit.page }

// A generic function is proved for the types and the closure that it's called with.
pub fn blend_hits(a: [Hit], b: [Hit], flips: [Bool], limit: Size) -> Blend<Hit> {
  blend(a, b, page_of, flips, limit)
}

pub spec fn mirrored(owner: Owner) -> Owner {
  match owner {
    :a => :b
    :b => :a
    :neither => :neither
  }
}

// Swapping the rankings and the flips gives the same list, with the owners mirrored.
pub proof fn swapping_mirrors_the_owners(
  a: [Hit],
  b: [Hit],
  flips: [Bool],
  opposite: [Bool],
  limit: Size,
) {
  require opposite == flips.map(flip => not flip)

  claim if blend(a, b, page_of, flips, limit) returns blended {
    blend(b, a, page_of, opposite, limit).items == blended.items
      and blend(b, a, page_of, opposite, limit).owners == blended.owners.map(mirrored)
  }

  drafts_mirror(a, b, flips, opposite, limit)
}

// So the same choices earn each ranking what the other had.
pub proof fn mirrored_owners_mirror_the_credit(trial: Trial, swapped: Trial) {
  require swapped.owners == trial.owners.map(mirrored) and swapped.chosen == trial.chosen

  claim if trial.credit() returns credit {
    swapped.credit().a == credit.b and swapped.credit().b == credit.a
  }
}

proof fn drafts_mirror(a: [Hit], b: [Hit], flips: [Bool], opposite: [Bool], turns: Int) {
  require opposite == flips.map(flip => not flip)

  claim if drafted(a, b, page_of, flips, turns) returns draft {
    drafted(b, a, page_of, opposite, turns) returns swapped
      and swapped.items == draft.items
      and swapped.owners == draft.owners.map(mirrored)
  }

  if turns > 0 {
    drafts_mirror(a, b, flips, opposite, turns - 1)
    if drafted(a, b, page_of, flips, turns - 1) returns before { counts_mirror(before.owners) }
  }
}

proof fn counts_mirror(owners: [Owner]) {
  claim owners.map(mirrored).count_of(:a) == owners.count_of(:b)
  claim owners.map(mirrored).count_of(:b) == owners.count_of(:a)
}
