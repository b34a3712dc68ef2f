import json
import teamdraft { NoSuchPosition, Study, Tally, Trial }
import ./helpers { largest, study_of, trial }

// The counts are the wins, the losses, the credited ties and the uncredited ties.
fn visitor(name: Str, counts: [Int; 4]) -> Text {
  fields = ["wins", "losses", "credited_ties", "uncredited_ties"]
  trials = List.filled_by(4, at => "\"{fields[at]}\":{counts[at]}").join(",")
  "\{\"name\":\"{name}\",\"trials\":\{{trials}}}"
}

fn listing(visitors: [Text]) -> Text { "\{\"visitors\":[{visitors.join(",")}]}" }

test "a study is written as four counts for each visitor" {
  expect json.encode(Study.new()) == `{"visitors":[]}`
  expect json.encode(study_of([("ann", "W L L D D D N O N O"), ("", "W")]))
    == listing([visitor("ann", [1, 2, 3, 4]), visitor("", [1, 0, 0, 0])])
}

test "visitors are listed in the order that they were first counted, which equality ignores" {
  var first = Study.new()
  expect first.record("cy", Trial { owners: [:a], chosen: [1] }) fails NoSuchPosition { .. }
  for name in ["bo", "ann"] { first.record(name, trial("W")) }
  second = study_of([("cy", "L"), ("ann", "L"), ("al", "L")])

  var into_first = copy first, into_second = copy second
  into_first.merge(second)
  into_second.merge(first)

  (al, ann) = (visitor("al", [0, 1, 0, 0]), visitor("ann", [1, 1, 0, 0]))
  (bo, cy) = (visitor("bo", [1, 0, 0, 0]), visitor("cy", [0, 1, 0, 0]))
  expect json.encode(into_first) == listing([bo, ann, cy, al])
  expect json.encode(into_second) == listing([cy, ann, al, bo])
  expect into_first == into_second
}

test "any names read back unchanged" (names: [Text]) {
  odd: List<Text> = ["", "\"\\\n\u{0}", "\u{feff}", "\u{fffd}", "\u{1f375}", "\u{e9}", "e\u{301}"]
  study = study_of((names + odd).map(name => (name[..], "W D")))
  expect json.decode<Study>(json.encode(study)) == study
}

test "a study whose totals are all at the limit is read" {
  logged =
    listing([visitor("ann", [largest, 1, 1, 0]), visitor("bo", [0, largest - 1, 1, largest - 2])])
  study = json.decode<Study>(logged)
  expect study.tally == Tally { wins: largest, losses: largest, ties: largest }
  expect json.encode(study) == logged
}

test "a count that's negative, or takes a total past the limit, is refused" {
  var counts = [1, 1, 1, 1]
  counts[each(0..4)] = each(-1, Int.min_value(), largest, largest + 1, Int.max_value())
  logged = listing([visitor("ann", [1, 1, 1, 1]), visitor("bo", counts)])
  expect json.decode<Study>(logged) fails json.Error { .. }
}

test "any other study that no trials could have made is refused" {
  ann = visitor("ann", [1, 0, 0, 0])
  logged = each(
    listing([ann, visitor("bo", [0, 0, 0, 0])]),
    listing([ann, ann]),
    listing([ann, visitor("bo", [1, 0, 0, 0]), visitor(`\u0061nn`, [0, 1, 0, 0])]),
    listing([visitor("ann", [0, 0, largest, 1])]),
    // These wins add up to 2^64, which would wrap around to 0.
    listing(List.filled_by(256, number => visitor("{number}", [largest, 0, 0, 0]))),
  )
  expect json.decode<Study>(logged) fails json.Error { .. }
}

test "a study with a field that's missing, repeated or fractional is refused" {
  ann = visitor("ann", [1, 0, 0, 0])
  logged = each(
    `{"wins":1,"losses":0,"ties":0}`,
    listing([ann.replace(`"name":"ann",`, "")]),
    listing([ann.replace(`"losses":0,`, "")]),
    listing([ann.replace(`"losses":0`, `"losses":0.5`)]),
    listing([ann.replace(`"losses":0`, `"losses":0,"losses":2`)]),
    "\{\"visitors\":[{ann}],\"visitors\":[{ann}]}",
  )
  expect json.decode<Study>(logged) fails json.Error { .. }
}
