// This file is only here for its proofs, and the package's users can't import it.

import ./teamdraft { Blend, blend }

// Two hits can have the same identity and still differ.
pub data Hit { page: Int, version: Int }

// A generic function is proved for the types and the closure that it's called with.
pub fn blend_hits(a: [Hit], b: [Hit], flips: [Bool], limit: Size) -> Blend<Hit> {
  blend(a, b, hit => hit.page, flips, limit)
}
