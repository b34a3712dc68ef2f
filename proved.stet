// This file is only here for its proofs, and the package's users can't import it.

import ./teamdraft { Blend, Owner, Trial, best_left, blend, drafted, has_items_left, is_among }

// Two hits can have the same identity and still differ.
pub data Hit { page: Int, version: Int }

pub fn page_of(hit: Hit) -> Int { hit.page }

// A generic function is proved for the types and the closure that it's called with.
pub fn blend_hits(a: [Hit], b: [Hit], flips: [Bool], limit: Size) -> Blend<Hit> {
  blend(a, b, page_of, flips, limit)
}

pub spec fn mirrored(owner: Owner) -> Owner {
  match owner {
    :a => :b
    :b => :a
    :neither => :neither
  }
}

// Swapping the rankings and the flips gives the same list, with the owners mirrored.
pub proof fn swapping_mirrors_the_owners(
  a: [Hit],
  b: [Hit],
  flips: [Bool],
  opposite: [Bool],
  limit: Size,
) {
  require opposite == flips.map(flip => not flip)

  claim if blend(a, b, page_of, flips, limit) returns blended {
    blend(b, a, page_of, opposite, limit).items == blended.items
      and blend(b, a, page_of, opposite, limit).owners == blended.owners.map(mirrored)
  }

  drafts_mirror(a, b, flips, opposite, limit)
}

// So the same choices earn each ranking what the other had.
pub proof fn mirrored_owners_mirror_the_credit(trial: Trial, swapped: Trial) {
  require swapped.owners == trial.owners.map(mirrored) and swapped.chosen == trial.chosen

  claim if trial.credit() returns credit {
    swapped.credit().a == credit.b and swapped.credit().b == credit.a
  }
}

pub spec fn open_alike(a: [Hit], b: [Hit], size: Int) -> Bool {
  0 <= size <= min(a.size, b.size) and every at in 0..size { a[at].page == b[at].page }
}

// However long the opening that the rankings share, neither owns an item of it.
pub proof fn shared_opening_has_no_owner(
  a: [Hit],
  b: [Hit],
  size: Size,
  flips: [Bool],
  limit: Size,
) {
  require open_alike(a, b, size)

  claim if blend(a, b, page_of, flips, limit) returns blended {
    every at, hit in blended.items {
      if is_among(hit, a[..size], page_of) { blended.owners[at] == :neither }
    }
  }

  opening_comes_first(a, b, size, flips, limit)
}

// The rest are steps toward those laws.

proof fn drafts_mirror(a: [Hit], b: [Hit], flips: [Bool], opposite: [Bool], turns: Int) {
  require opposite == flips.map(flip => not flip)

  claim if drafted(a, b, page_of, flips, turns) returns draft {
    drafted(b, a, page_of, opposite, turns) returns swapped
      and swapped.items == draft.items
      and swapped.owners == draft.owners.map(mirrored)
  }

  if turns > 0 {
    drafts_mirror(a, b, flips, opposite, turns - 1)
    if drafted(a, b, page_of, flips, turns - 1) returns before { counts_mirror(before.owners) }
  }
}

proof fn counts_mirror(owners: [Owner]) {
  claim owners.map(mirrored).count_of(:a) == owners.count_of(:b)
  claim owners.map(mirrored).count_of(:b) == owners.count_of(:a)
}

proof fn opening_comes_first(a: [Hit], b: [Hit], size: Size, flips: [Bool], turns: Int) {
  require open_alike(a, b, size)

  claim if drafted(a, b, page_of, flips, turns) returns draft {
    draft.owners.size == draft.items.size and every at, hit in draft.items {
      if is_among(hit, a[..size], page_of) or has_items_left(a[..size], draft.items, page_of) {
        draft.owners[at] == :neither
      }
    }
  }

  if turns > 0 {
    opening_comes_first(a, b, size, flips, turns - 1)
    if drafted(a, b, page_of, flips, turns - 1) returns before {
      agree_in_opening(a, b, size, before.items)
    }
  }
}

proof fn agree_in_opening(a: [Hit], b: [Hit], size: Size, shown: [Hit]) {
  require open_alike(a, b, size)

  claim if has_items_left(a[..size], shown, page_of) {
    best_left(a, shown, page_of) is some(from_a)
      and best_left(b, shown, page_of) is some(from_b)
      and from_a.page == from_b.page
  }
}
