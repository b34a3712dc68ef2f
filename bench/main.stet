// Times a blend of a million items, and a study of ten million trials from a million visitors. It
// fails if a step is far too slow.
//
// `stet prove` takes each program by itself. If this one didn't blend, it would list the steps in
// drafting.stet as "Not proved, since this program doesn't build their code".

import json
import teamdraft { Blend, Pin, Study, Trial }

const ranking_size = 1_000_000
const visitor_count = 1_000_000

// A close vote takes the longest to judge.
const votes_for_a = 501_000

data TooSlow { step: Text }

fn timed<T, E>(step: Str, limit: Duration, work: fn() -> T fails E) -> T {
  start = Clock.monotonic()
  answer = work()
  taken = Clock.monotonic() - start
  Log.line("{step} took {taken}")
  if taken >= limit { fail TooSlow { step } }
  answer
}

fn large_blend() -> Blend<Int> {
  a = List.filled_by(ranking_size, page => page)
  flips = List.filled(teamdraft.flips_needed(a.size, a.size), true)
  teamdraft.blend(a, a.reversed(), page => page, flips, pin: Pin { item: 7, position: 2 })
}

fn large_study() -> Study {
  var study = Study.new()
  for search in 0..10 * visitor_count {
    // This scatters the visitors, and gives each ten trials.
    visitor = search * 7919 % visitor_count
    trial = Trial {
      owners: [:a, :b, :b, :a, :a, :b, :a, :b, :b, :a],
      chosen: [if visitor < votes_for_a { 0 } else { 1 }],
    }

    study.record("visitor-{visitor}", trial)
  }

  study
}

fn main() {
  owners = timed("blending", 1m, large_blend).owners
  Console.print("blended: {owners.size} items, {owners.count(owner => owner == :a)} owned by a")

  var study = timed("recording", 1m, large_study)
  Console.print("{timed("the verdict", 1s, () => study.verdict(0.05))}")

  logged = timed("writing", 1m, () => json.encode(study))
  read_back = timed("reading", 1m, () => json.decode<Study>(logged))
  Console.print("read back unchanged: {read_back == study}")

  timed("merging", 1m, () => study.merge(read_back))
  Console.print("merged: {study.tally.wins} wins, {study.visitors().for_a} visitors for a")
}
