// Tests of README.md's examples. new_user.sh copies this into a new project, as the tests of a
// main.stet that holds those examples. The `.in` keeps `stet test` from running it here.

import json
import ./helpers { all_flips, trial }

type Page = Int where 0 <= it <= 15

type StuckCoin { side: Int }

StuckCoin is Random {
  fn below(self, _n: Int) -> Int { @side }
  fn bytes(self, _n: Int) -> List<u8> { panic("the example only flips coins") }
}

test "a page is full, and opposite flips exchange its owners" (pages_a: [Page], pages_b: [Page]) {
  a = pages_a.map(page => Hit { url: "/{page}" })
  b = pages_b.map(page => Hit { url: "/{page}" })
  heads = with Random = StuckCoin { side: 0 } { page_for(a, b).owners }
  tails = with Random = StuckCoin { side: 1 } { page_for(a, b).owners }
  expect heads.map(owner => owner == :a) == tails.map(owner => owner == :b)
  expect heads.map(owner => owner == :b) == tails.map(owner => owner == :a)
  expect heads.size == min(10, Set.of(pages_a + pages_b).size)
}

test "an editor's pick is third, or else last, and has no owner" (pages_a: [Page], pages_b: [Page]) {
  a = pages_a.map(page => Hit { url: "/{page}" })
  b = pages_b.map(page => Hit { url: "/{page}" })
  shown = with Random = StuckCoin { side: each(0, 1) } { page_with_pick(a, b, Hit { url: "/0" }) }
  expect shown.items.size == min(10, Set.of(pages_a + pages_b + [0]).size)

  position = min(2, shown.items.size - 1)
  expect shown.items[position].url == "/0" and shown.owners[position] == :neither
}

const logged: [u8] = embed "study.json"

test "the study that's shown as JSON can be read" {
  expect json.decode<Study>(logged).tally == teamdraft.Tally { wins: 2, losses: 1, ties: 3 }
}

const guide: [u8] = embed "guide.md"

test "README shows the votes by which the ranking that places the wanted item lower wins" {
  (a, b) = ("A B C D E F G H I J", "E A F B D C G H I J")
  var study = Study.new()
  for visitor, flips in all_flips(6) {
    shown = teamdraft.blend(a.words().list(), b.words().list(), item => item, flips, limit: 10)
    position = shown.items.find("D") else panic("all ten items fit")
    study.record("{visitor}", Trial { owners: shown.owners, chosen: [position] })
  }

  verdict = study.verdict(risk: 0.05)
  expect guide.contains("| `a` | `{a}` | fourth | {verdict.votes_for_a} |")
  expect guide.contains("| `b` | `{b}` | fifth | {verdict.votes_for_b} |")
}

test "totaling the days again keeps the verdict, and merging one of them again reverses it" {
  var monday = Study.new(), tuesday = Study.new()
  for visitor in 0..6 {
    for _ in 0..3 { monday.record("{visitor}", trial("W")) }
    for _ in 0..2 { tuesday.record("{visitor}", trial("L")) }
  }

  var days = Map<Text, Study>()
  days["Monday"] = monday
  for _ in 0..3 {
    days["Tuesday"] = tuesday
    verdict = total_of(days).verdict(risk: 0.05)
    expect verdict.winner == :a and verdict.p_value == 0.03125
    expect (verdict.votes_for_a, verdict.votes_for_b) == (6, 0)
  }

  var total = total_of(days)
  total.merge(tuesday)
  reversed = total.verdict(risk: 0.05)
  expect reversed.winner == :b and (reversed.votes_for_a, reversed.votes_for_b) == (0, 6)
}

type Day = monday | tuesday | wednesday
type Visitor = ann | bo | cy
data Visit { day: Day, visitor: Visitor, is_win: Bool }

fn study_of(visits: [Visit]) -> Study {
  var study = Study.new()
  for visit in visits { study.record(visit.visitor.name, trial(if visit.is_win { "W" } else { "L" })) }
  study
}

test "a total counts each trial once, however often and in whatever order the days are saved" (
  visits: [Visit],
  saves: [Day],
) {
  var days = Map<Text, Study>()
  for at, day in saves {
    days[day.name] = study_of(visits.filter(visit => visit.day == day))
    expect total_of(days) == study_of(visits.filter(visit => saves[..at + 1].has(visit.day)))
  }
}
