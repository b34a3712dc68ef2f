import teamdraft { NoSuchPosition, Study, Tally, Trial, VisitorCounts }
import ./helpers { study_of, trial, voting }

test "a visitor counts once, however many trials they have" {
  var study = voting(0, 9)
  for _ in 0..100 { study.record("ann", trial("W")) }
  expect study.tally == Tally { wins: 100, losses: 9, ties: 0 }
  expect study.visitors() == VisitorCounts { for_a: 1, for_b: 9, undecided: 0, silent: 0 }
}

test "a visitor's kind goes by their wins and losses, whatever the margins" {
  var study = study_of([("ann", "W W L"), ("bo", "W L"), ("cy", "D"), ("di", "N O"), ("ed", "L L")])
  study.record("ed", Trial { owners: [:a, :b, :a, :b, :a, :b], chosen: [0, 2, 4] })
  expect study.tally == Tally { wins: 4, losses: 4, ties: 3 }
  expect study.visitors() == VisitorCounts { for_a: 1, for_b: 1, undecided: 2, silent: 1 }
}

test "one trial with credit ends a visitor's silence for good" {
  study = study_of([("ann", each("D N O", "N O D", "N W N L N"))])
  expect study.visitors() == VisitorCounts { for_a: 0, for_b: 0, undecided: 1, silent: 0 }
}

test "any text is a name, and names match exactly" {
  names: List<Text> = ["", " ", "ann", "Ann", "ann ", "ann\u{0}", "\u{e9}", "e\u{301}"]
  var study = Study.new()
  for name in names + names { study.record(name, trial("W")) }
  expect study.visitors().for_a == names.size
}

test "a trial with a bad position changes nothing, and adds no visitor" {
  before = each(Study.new(), study_of([("ann", "W")]))
  var study = copy before
  expect study.record("ann", Trial {
    owners: [:a, :b, :neither],
    chosen: [3],
  }) fails NoSuchPosition { position: 3, list_size: 3 }

  expect study == before
  expect Study.new().visitors() == VisitorCounts { for_a: 0, for_b: 0, undecided: 0, silent: 0 }
}
