// Compares the package with a slow draft that's played a round at a time, as the spec tells it.

import json
import teamdraft { Blend, Owner, Pin, Tally, Trial, blend, flips_needed }
import ./helpers { all_flips, low_bits }

// With few pages, generated rankings often overlap and repeat themselves.
type Page = Int where 0 <= it <= 7
data Hit { page: Page, version: u8 }

// Each page's URL. They all differ, though a careless comparison would confuse some.
const urls: List<Text> = [
  "",
  "/tea",
  "/Tea",
  "/tea ",
  "/caf\u{e9}",
  "/cafe\u{301}",
  "/guides".repeat(40) + "/1",
  "/guides".repeat(40) + "/2",
]

// A hit as a user would hold it. Its versions share a `url`, and each has its own `tracked_url`.
data Link { url: Text, tracked_url: Text, hit: Hit }

fn links_to(hits: [Hit]) -> List<Link> {
  hits.map(hit => Link {
    url: urls[hit.page],
    tracked_url: "{urls[hit.page]}?from={hit.version}",
    hit,
  })
}

// Each ranking holds just the hits that it has left.
type Model { a: List<Hit>, b: List<Hit>, picks: List<(Hit, Owner)> = [] }

fn Model.show(edit self, hit: Hit, owner: Owner) {
  @picks.push((hit, owner))
  @a.retain(other => other.page != hit.page)
  @b.retain(other => other.page != hit.page)
}

fn Model.take_turn(edit self, owner: Owner) {
  best = if owner == :a { @a.first() } else { @b.first() }
  if best is some(hit) { @show(hit, owner) }
}

fn model_blend(a: [Hit], b: [Hit], flips: [Bool], limit: Size) -> Blend<Hit> {
  var model = Model { a, b }
  while model.picks.size < limit and model.a.size > 0 and model.b.size > 0 {
    if model.a[0].page != model.b[0].page { break }
    model.show(if flips[0] { model.a[0] } else { model.b[0] }, :neither)
  }

  var next_flip = if model.picks.is_empty() { 0 } else { 1 }
  while model.picks.size < limit and model.a.size + model.b.size > 0 {
    a_goes_first = model.a.is_empty() or model.b.is_empty() or flips[next_flip]
    model.take_turn(if a_goes_first { :a } else { :b })
    model.take_turn(if a_goes_first { :b } else { :a })
    next_flip += 1
  }

  picks = model.picks.first_items(limit)
  fair_depth = min(Set.of(a.map(hit => hit.page)).size, Set.of(b.map(hit => hit.page)).size)
  Blend {
    items: picks.map(pick => pick.0),
    owners: List.filled_by(picks.size, at => if at < fair_depth { picks[at].1 } else { :neither }),
  }
}

// The rankings lose the pinned page and draft one item fewer, and the pin goes in among those.
fn model_page(a: [Hit], b: [Hit], flips: [Bool], limit: Size, pin: Pin<Hit>?) -> Blend<Hit> {
  pinned = pin else return model_blend(a, b, flips, limit)
  has_limit = limit < 1 << 56
  if has_limit and pinned.position >= limit { return model_blend(a, b, flips, limit) }

  rest = model_blend(
    a.filter(hit => hit.page != pinned.item.page),
    b.filter(hit => hit.page != pinned.item.page),
    flips,
    limit - 1,
  )
  above = rest.items.first_items(pinned.position).size
  Blend {
    items: rest.items[..above] + [pinned.item] + rest.items[above..],
    owners: rest.owners[..above] + [Owner.neither] + rest.owners[above..],
  }
}

// Matches items by a number, a text, a part that's borrowed from a text, and a tuple.
fn expect_to_match_model(
  a: [Hit],
  b: [Hit],
  flips: [Bool],
  limit: Size = Size.largest(),
  pin: Pin<Hit>? = none,
) {
  modeled = model_page(a, b, flips, limit, pin)
  expect blend(a, b, hit => hit.page, flips, limit, pin) == modeled

  (links_a, links_b) = (links_to(a), links_to(b))
  link_pin = pin.map(pinned => Pin { item: links_to([pinned.item])[0], position: pinned.position })
  expected = Blend { items: links_to(modeled.items), owners: modeled.owners }
  expect blend(links_a, links_b, link => link.url, flips, limit, link_pin) == expected
  expect blend(links_a, links_b, link => link.tracked_url.cut('?').0, flips, limit, link_pin)
    == expected
  expect blend(links_a, links_b, link => (link.url.size, link.url), flips, limit, link_pin)
    == expected
}

test "a blend matches the model" (
  opening: [Page],
  rest_a: [Hit],
  rest_b: [Hit],
  bits: u8,
  limit: u8,
) {
  a = opening.map(page => Hit { page, version: 1 }) + rest_a
  b = opening.map(page => Hit { page, version: 2 }) + rest_b
  flips = low_bits(bits, flips_needed(a.size, b.size, limit))
  expect_to_match_model(a, b, flips, limit)
}

// A little more than there are pages, so that some lists are full and others run out.
type Place = Int where 0 <= it <= 10

test "a blend with a pin matches the model" (
  opening: [Page],
  rest_a: [Hit],
  rest_b: [Hit],
  bits: u8,
  limit: Place,
  item: Hit,
  position: Place,
) {
  a = opening.map(page => Hit { page, version: 1 }) + rest_a
  b = opening.map(page => Hit { page, version: 2 }) + rest_b
  flips = low_bits(bits, flips_needed(a.size, b.size, limit))
  expect_to_match_model(a, b, flips, limit, Pin { item, position })
}

test "a blend whose limit and pin are at or near 2^56 matches the model" (
  a: [Hit],
  b: [Hit],
  bits: u8,
  item: Hit,
) {
  (limit, position) = (Size.largest() - each(0..3), Size.largest() - each(0..3))
  flips = low_bits(bits, flips_needed(a.size, b.size, limit))
  expect_to_match_model(a, b, flips, limit, Pin { item, position })
}

test "a blend of any texts matches the model" (
  texts: [Text; 8],
  pages_a: [Page],
  pages_b: [Page],
  bits: u8,
) {
  // Equal texts are one page to the model.
  pages = texts.map(text => texts.find(text) else panic("it came from this list"))
  a = pages_a.map(page => Hit { page: pages[page], version: 1 })
  b = pages_b.map(page => Hit { page: pages[page], version: 2 })
  flips = low_bits(bits, flips_needed(a.size, b.size))
  modeled = model_blend(a, b, flips, Size.largest())

  expect blend(
    pages_a.map(page => texts[page]),
    pages_b.map(page => texts[page]),
    text => text,
    flips,
  ) == Blend { items: modeled.items.map(hit => texts[hit.page]), owners: modeled.owners }
}

// Every ranking of up to three hits from four pages, including those with repeats.
fn small_rankings(version: u8) -> List<List<Hit>> {
  var rankings: List<List<Hit>> = [[]], at = 0
  while rankings[at].size < 3 {
    for page in 0..4 { rankings.push(rankings[at] + [Hit { page, version }]) }
    at += 1
  }

  rankings
}

test "every small blend matches the model" {
  rankings_b = small_rankings(2)
  for a in small_rankings(1) {
    for b in rankings_b {
      for flips in all_flips(flips_needed(a.size, b.size)) { expect_to_match_model(a, b, flips) }
    }
  }
}

test "every small blend with a pin matches the model" {
  (limit, position) = each((1, 0), (2, 2), (3, 1), (4, 3), (9, 0), (9, 8))
  pin = Pin { item: Hit { page: 0, version: 3 }, position }
  rankings_b = small_rankings(2)
  for a in small_rankings(1) {
    for b in rankings_b {
      for flips in all_flips(flips_needed(a.size, b.size, limit)) {
        expect blend(a, b, hit => hit.page, flips, limit, pin)
          == model_page(a, b, flips, limit, pin)
      }
    }
  }
}

// One person's search. The bits of `habit` say which positions they choose.
data Visit {
  opening: List<Hit>,
  a: List<Hit>,
  b: List<Hit>,
  bits: u8,
  limit: u8,
  habit: u8,
  ends_the_day: Bool,
}

test "visits that are blended by URL, logged and merged each day give the model's tally" (
  visits: [Visit],
) {
  var total = Tally.new(), today = Tally.new(), leads = List<Int>()
  for visit in visits {
    (a, b) = (visit.opening + visit.a, visit.opening + visit.b)
    flips = low_bits(visit.bits, flips_needed(a.size, b.size, visit.limit))
    var chosen = List<Int>(), lead = 0
    for position, owner in model_blend(a, b, flips, visit.limit).owners {
      if not low_bits(visit.habit, 8)[position] { continue }
      chosen.push(position)
      lead += Int(owner == :a) - Int(owner == :b)
    }

    leads.push(lead)

    owners = blend(links_to(a), links_to(b), link => link.url, flips, visit.limit).owners
    today.add(json.decode<Trial>(json.encode(Trial { owners, chosen })))
    if visit.ends_the_day {
      total.merge(json.decode<Tally>(json.encode(today)))
      today = Tally.new()
    }
  }

  total.merge(today)
  expect total == Tally {
    wins: leads.count(lead => lead > 0),
    losses: leads.count(lead => lead < 0),
    ties: leads.count(lead => lead == 0),
  }
}
