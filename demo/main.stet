// Tries a new ranking (`a`) against the current one (`b`), with simulated visitors. They all make
// the same query, to keep this short. A real study should cover many different ones.

import random
import teamdraft { Blend, Study, Trial }

// `appeal` is the chance that a visitor chooses the page, which a real team wouldn't know.
data Page { url: Text, appeal: F64 }

const page_size = 5
const visitor_count = 200

const shop = Page { url: "/tea", appeal: 0.6 }
const green = Page { url: "/tea/green", appeal: 0.4 }
const brewing = Page { url: "/guides/brewing", appeal: 0.3 }
const pots = Page { url: "/teapots", appeal: 0.2 }
const towels = Page { url: "/tea-towels", appeal: 0.1 }
const team = Page { url: "/about/team", appeal: 0.02 }

const candidate: List<Page> = [shop, green, brewing, pots, towels]
const current: List<Page> = [shop, towels, green, pots, team]

fn search(edit rng: random.Rng) -> Blend<Page> {
  flip_count = teamdraft.flips_needed(candidate.size, current.size, page_size)
  flips = List.filled_by(flip_count, _ => rng.chance(0.5))
  teamdraft.blend(candidate, current, page => page.url, flips, page_size)
}

fn visit(pages: [Page], edit rng: random.Rng) -> List<Int> {
  var chosen = List<Int>()
  for position, page in pages {
    if rng.chance(page.appeal) { chosen.push(position) }
  }

  chosen
}

fn main() {
  var rng = random.new(7)  // A fixed seed makes the demo print the same each time.

  Console.print("One visitor's list, with each item's owner:")
  sample = search(edit rng)
  for position, page in sample.items {
    Console.print("  {position}  {page.url.pad_end(16)} {sample.owners[position].name}")
  }

  var study = Study.new()
  for number in 0..1000 {
    shown = search(edit rng)
    trial = Trial { owners: shown.owners, chosen: visit(shown.items, edit rng) }
    study.record("visitor {number % visitor_count}", trial)
  }

  tally = study.tally
  Console.print(
    "The new ranking won {tally.wins} trials, lost {tally.losses} and tied {tally.ties}."
  )

  visitors = study.visitors()
  Console.print(
    "Of the visitors, {visitors.for_a} were for it, {visitors.for_b} against, "
      + "{visitors.undecided} undecided and {visitors.silent} silent."
  )
  Console.print("{study.verdict(risk: 0.05)}")
}
