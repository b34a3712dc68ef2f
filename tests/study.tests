import json
import teamdraft { NoSuchPosition, Study, Tally, TallyFull, Trial, VisitorCounts }
import ./helpers { study_of, trial, voting }

test "a visitor counts once, however many trials they have" {
  var study = voting(0, 9)
  for _ in 0..100 { study.record("ann", trial("W")) }
  expect study.tally == Tally { wins: 100, losses: 9, ties: 0 }
  expect study.visitors() == VisitorCounts { for_a: 1, for_b: 9, undecided: 0, silent: 0 }
}

test "a visitor's kind goes by their wins and losses, whatever the margins" {
  var study = study_of([("ann", "W W L"), ("bo", "W L"), ("cy", "D"), ("di", "N O"), ("ed", "L L")])
  study.record("ed", Trial { owners: [:a, :b, :a, :b, :a, :b], chosen: [0, 2, 4] })
  expect study.tally == Tally { wins: 4, losses: 4, ties: 3 }
  expect study.visitors() == VisitorCounts { for_a: 1, for_b: 1, undecided: 2, silent: 1 }
}

test "one trial with credit ends a visitor's silence for good" {
  study = study_of([("ann", each("D N O", "N O D", "N W N L N"))])
  expect study.visitors() == VisitorCounts { for_a: 0, for_b: 0, undecided: 1, silent: 0 }
}

test "any text is a name, and names match exactly" {
  names: List<Text> = ["", " ", "ann", "Ann", "ann ", "ann\u{0}", "\u{e9}", "e\u{301}"]
  var study = Study.new()
  for name in names + names { study.record(name, trial("W")) }
  expect study.visitors().for_a == names.size
}

test "a trial with a bad position changes nothing, and adds no visitor" {
  before = each(Study.new(), study_of([("ann", "W")]))
  var study = copy before
  expect study.record("ann", Trial {
    owners: [:a, :b, :neither],
    chosen: [3],
  }) fails NoSuchPosition { position: 3, list_size: 3 }

  expect study == before
  expect Study.new().visitors() == VisitorCounts { for_a: 0, for_b: 0, undecided: 0, silent: 0 }
}

test "a visitor who's in both of two merged studies is judged on all their trials" {
  var studies: List<Study> = [
    study_of([("ann", "W W"), ("bo", "N"), ("", "W")]),
    study_of([("ann", "L L L"), ("bo", "D"), ("Ann", "W")]),
  ]
  is_logged_first = each(false, true)
  if is_logged_first {
    studies = studies.map(study => json.decode<Study>(json.encode(study)))
  }

  first = each(0, 1)
  var merged = copy studies[first]
  merged.merge(studies[1 - first])
  expect merged.tally == Tally { wins: 4, losses: 3, ties: 2 }
  expect merged.visitors() == VisitorCounts { for_a: 2, for_b: 1, undecided: 1, silent: 0 }
}

// A study in which ann has had this trial 2^56 times.
fn full_of(letter: Str) -> Study {
  var study = study_of([("ann", letter)])
  for _ in 0..56 { study.merge(study) }
  study
}

test "a study that's full of wins refuses another, and still takes a loss" {
  var study = full_of("W")
  expect study.record("bo", trial("W")) fails TallyFull {}
  expect study.merge(study_of([("al", "L"), ("bo", "W")])) fails TallyFull {}
  expect study.tally == Tally { wins: 1 << 56, losses: 0, ties: 0 }
  expect study.visitors() == VisitorCounts { for_a: 1, for_b: 0, undecided: 0, silent: 0 }

  study.record("bo", trial("L"))
  expect study.visitors() == VisitorCounts { for_a: 1, for_b: 1, undecided: 0, silent: 0 }
}

test "no count passes the limit, which both kinds of tie share" {
  (full, next) = each(("W", "W"), ("L", "L"), ("D", "D"), ("D", "N"), ("N", "D"), ("N", "O"))
  name = each("ann", "bo")
  var study = full_of(full)
  expect study.record(name, trial(next)) fails TallyFull {}
  expect study.merge(study_of([(name, next)])) fails TallyFull {}
  expect study == full_of(full)
}
