// A generic function or law is only proved for the types and the closures that it's called with, so
// this file calls each with six kinds of item and identity. Users can't import it, or any in laws/.

import ./laws/experiment
import ./laws/ownership
import ./laws/pinning
import ./laws/shared_opening { is_whole_opening }
import ./teamdraft { Blend, Pin, Trial, blend, laid_out, without_pin }

// These laws aren't generic, so importing them is all that it takes to have them proved with the
// rest.
import ./laws/logs
import ./laws/scoring
import ./laws/studies

// Two items can have the same identity and still differ.
pub data Hit { page: Int, url: Text, score: F64 }

pub fn page_of(hit: Hit) -> Int { hit.page }
pub fn url_of(hit: Hit) -> Text { hit.url }
pub fn borrowed_url_of(hit: Hit) -> Str { hit.url }
pub fn page_and_url_of(hit: Hit) -> (Int, Text) { (hit.page, hit.url) }
pub fn same_page(page: Int) -> Int { page }
pub fn same_url(url: Text) -> Text { url }

pub type Matching = by_page | by_url | by_borrowed_url | by_page_and_url

pub fn blend_hits(
  a: [Hit],
  b: [Hit],
  matching: Matching,
  flips: [Bool],
  limit: Size,
  pin: Pin<Hit>?,
) -> Blend<Hit> {
  match matching {
    :by_page => blend_with_laws(a, b, page_of, flips, limit, pin)
    :by_url => blend_with_laws(a, b, url_of, flips, limit, pin)
    :by_borrowed_url => blend_with_laws(a, b, borrowed_url_of, flips, limit, pin)
    :by_page_and_url => blend_with_laws(a, b, page_and_url_of, flips, limit, pin)
  }
}

pub fn blend_pages(a: [Int], b: [Int], flips: [Bool], limit: Size, pin: Pin<Int>?) -> Blend<Int> {
  blend_with_laws(a, b, same_page, flips, limit, pin)
}

pub fn blend_urls(
  a: [Text],
  b: [Text],
  flips: [Bool],
  limit: Size,
  pin: Pin<Text>?,
) -> Blend<Text> {
  blend_with_laws(a, b, same_url, flips, limit, pin)
}

fn blend_with_laws<Item: Copy, Id: Key>(
  a: [Item],
  b: [Item],
  identity: pure fn(Item) -> Id,
  flips: [Bool],
  limit: Size,
  pin: Pin<Item>?,
) -> Blend<Item> {
  // This shows that a user can build a claim of their own on `blend`'s.
  claim if succeeds {
    result.owners == laid_out(a, b, identity, flips, limit, pin).owners
  }

  // This has the laws proved for these types.
  proof cite_laws(a, b, identity, flips, limit, pin)
  blend(a, b, identity, flips, limit, pin)
}

// Citing a law once has it proved for all arguments of those types. Add any new generic law here.
proof fn cite_laws<Item: Copy, Id: Key>(
  a: [Item],
  b: [Item],
  identity: pure fn(Item) -> Id,
  flips: [Bool],
  limit: Size,
  pin: Pin<Item>?,
) {
  pinless = without_pin(a, b, identity, limit, pin)
  opposite = flips.map(flip => not flip)
  ownership.opposite_flips_exchange_the_owners(a, b, identity, flips, opposite, limit, pin)
  if is_whole_opening(a, pinless.a, pinless.b, identity) {
    shared_opening.opening_flip_only_picks_versions(a, b, identity, a, [true], [false], limit, pin)
  }

  ownership.swapping_mirrors_the_owners(a, b, identity, flips, opposite, limit, pin)
  shared_opening.shared_opening_has_no_owner(a, b, identity, [], flips, limit, pin)
  ownership.owners_offered_their_items(a, b, identity, flips, limit, pin)
  if pin is some(pinned) {
    trial = Trial { owners: [], chosen: [] }
    pinning.flips_never_move_a_pin(a, b, identity, flips, opposite, limit, pinned)
    pinning.choosing_a_pin_earns_nothing(a, b, identity, flips, limit, pinned, 0, trial, trial)
    pinning.with_no_limit_a_pin_always_holds(a, b, identity, flips, opposite, pinned)
    pinning.a_pin_past_the_limit_is_ignored(a, b, identity, flips, limit, pinned)
  }

  experiment.swapping_mirrors_the_tally<Item, Id>([], [], identity)
  experiment.openings_never_change_the_tally<Item, Id>([], [], [], identity)
  experiment.openings_alone_give_ties<Item, Id>([], [], identity)
}
