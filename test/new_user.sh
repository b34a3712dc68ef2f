#!/bin/sh
# Adds the package to an empty project, and checks that README.md's examples do what it says.
set -eu

package=$PWD
scratch=$(mktemp -d)
trap 'rm -rf "$scratch"' EXIT

stet new "$scratch/user" tool empty
cd "$scratch/user"

report=$(stet add "$package" search/teamdraft 2>&1) || { echo "$report"; exit 1; }
case $report in
  *"unproved guard"*) echo "$report"; exit 1 ;;
esac

# Prints README.md's blocks in this language.
readme_blocks() {
  awk -v language="$1" '$0 == "```" language { inside = 1; next } /^```$/ { inside = 0 } inside' "$package/README.md"
}

readme_blocks stet > src/main.stet
readme_blocks json > src/study.json
cp "$package/README.md" src/guide.md
printed=$(stet run src/main.stet)
[ "$printed" = "$(readme_blocks text)" ] || { echo "The example printed: $printed"; exit 1; }

cat > src/main.tests <<'END'
import json

type Page = Int where 0 <= it <= 15

type StuckCoin { side: Int }

StuckCoin is Random {
  fn below(self, _n: Int) -> Int { @side }
  fn bytes(self, _n: Int) -> List<u8> { panic("the example only flips coins") }
}

test "a page is full, and opposite flips exchange its owners" (pages_a: [Page], pages_b: [Page]) {
  a = pages_a.map(page => Hit { url: "/{page}" })
  b = pages_b.map(page => Hit { url: "/{page}" })
  heads = with Random = StuckCoin { side: 0 } { page_for(a, b).owners }
  tails = with Random = StuckCoin { side: 1 } { page_for(a, b).owners }
  expect heads.map(owner => owner == :a) == tails.map(owner => owner == :b)
  expect heads.map(owner => owner == :b) == tails.map(owner => owner == :a)
  expect heads.size == min(10, Set.of(pages_a + pages_b).size)
}

test "an editor's pick is third, or else last, and has no owner" (pages_a: [Page], pages_b: [Page]) {
  a = pages_a.map(page => Hit { url: "/{page}" })
  b = pages_b.map(page => Hit { url: "/{page}" })
  shown = with Random = StuckCoin { side: each(0, 1) } { page_with_pick(a, b, Hit { url: "/0" }) }
  expect shown.items.size == min(10, Set.of(pages_a + pages_b + [0]).size)

  position = min(2, shown.items.size - 1)
  expect shown.items[position].url == "/0" and shown.owners[position] == :neither
}

const logged: [u8] = embed "study.json"

test "the study that's shown as JSON can be read" {
  expect json.decode<Study>(logged).tally == teamdraft.Tally { wins: 2, losses: 1, ties: 3 }
}

const guide: [u8] = embed "guide.md"

test "README shows the votes by which the ranking that places the wanted item lower wins" {
  (a, b) = ("A B C D E F G H I J", "E A F B D C G H I J")
  var study = Study.new()
  for bits in 0..64 {
    flips = List.filled_by(6, at => ((bits >> at) & 1) == 1)
    shown = teamdraft.blend(a.words().list(), b.words().list(), item => item, flips, limit: 10)
    position = shown.items.find("D") else panic("all ten items fit")
    study.record("{bits}", Trial { owners: shown.owners, chosen: [position] })
  }

  verdict = study.verdict(risk: 0.05)
  expect guide.contains("| `a` | `{a}` | fourth | {verdict.votes_for_a} |")
  expect guide.contains("| `b` | `{b}` | fifth | {verdict.votes_for_b} |")
}

const win = Trial { owners: [:a, :b], chosen: [0] }
const loss = Trial { owners: [:a, :b], chosen: [1] }

test "totaling the days again keeps the verdict, and merging one of them again reverses it" {
  var monday = Study.new(), tuesday = Study.new()
  for visitor in 0..6 {
    for _ in 0..3 { monday.record("{visitor}", win) }
    for _ in 0..2 { tuesday.record("{visitor}", loss) }
  }

  var days = Map<Text, Study>()
  days["Monday"] = monday
  for _ in 0..3 {
    days["Tuesday"] = tuesday
    verdict = total_of(days).verdict(risk: 0.05)
    expect verdict.winner == :a and verdict.p_value == 0.03125
    expect (verdict.votes_for_a, verdict.votes_for_b) == (6, 0)
  }

  var total = total_of(days)
  total.merge(tuesday)
  reversed = total.verdict(risk: 0.05)
  expect reversed.winner == :b and (reversed.votes_for_a, reversed.votes_for_b) == (0, 6)
}

type Day = monday | tuesday | wednesday
type Visitor = ann | bo | cy
data Visit { day: Day, visitor: Visitor, is_win: Bool }

fn study_of(visits: [Visit]) -> Study {
  var study = Study.new()
  for visit in visits { study.record(visit.visitor.name, if visit.is_win { win } else { loss }) }
  study
}

test "a total counts each trial once, however often and in whatever order the days are saved" (
  visits: [Visit],
  saves: [Day],
) {
  var days = Map<Text, Study>()
  for at, day in saves {
    days[day.name] = study_of(visits.filter(visit => visit.day == day))
    expect total_of(days) == study_of(visits.filter(visit => saves[..at + 1].has(visit.day)))
  }
}
END
stet test

# Someone who chooses everything has preferred neither ranking.
sed 's/chosen: \[position\]/& + List.filled_by(shown.items.size, at => at)/' src/main.stet > src/choose_all.stet
printed=$(stet run src/choose_all.stet)
expected="0 won, 0 lost, 8 tied
No winner at risk 0.05: 0 votes for a and 0 for b, a's share unknown (interval 0 to 1), p = 1"
[ "$printed" = "$expected" ] || { echo "Choosing everything gave: $printed"; exit 1; }
