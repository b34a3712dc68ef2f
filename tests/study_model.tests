// Compares a study with a plain list of every trial, which is searched again for each visitor.

import json
import teamdraft { Owner, Study, Trial, VisitorCounts, tally }

// With few names and servers, a visitor often has several trials, in several studies.
type Name = ann | bo | cy | di | ed
type Server = Int where 0 <= it <= 2

// `page` has each position's owner, and whether it was chosen.
data Search { name: Name, server: Server, page: List<(Owner, Bool)> }

fn Search.trial(self) -> Trial {
  Trial {
    owners: @page.map(((owner, _)) => owner),
    chosen: List.filled_by(@page.size, at => at).filter(at => @page[at].1),
  }
}

fn Search.credit(self, owner: Owner) -> Int { @page.count(entry => entry == (owner, true)) }

fn count_slowly(searches: [Search]) -> VisitorCounts {
  var counts = VisitorCounts { for_a: 0, for_b: 0, undecided: 0, silent: 0 }
  for name in Name.all {
    theirs = searches.filter(search => search.name == name)
    if theirs.is_empty() { continue }

    wins = theirs.count(search => search.credit(:a) > search.credit(:b))
    losses = theirs.count(search => search.credit(:a) < search.credit(:b))
    if wins > losses {
      counts.for_a += 1
    } else if losses > wins {
      counts.for_b += 1
    } else if theirs.all(search => search.credit(:a) == 0 and search.credit(:b) == 0) {
      counts.silent += 1
    } else {
      counts.undecided += 1
    }
  }

  counts
}

fn recorded(searches: [Search]) -> Study {
  var study = Study.new()
  for search in searches { study.record(search.name.name, search.trial()) }
  study
}

test "a study agrees with a list of its trials" (searches: [Search]) {
  study = recorded(searches)
  expect study.tally == tally(searches.map(search => search.trial()))
  expect study.visitors() == count_slowly(searches)
  expect json.decode<Study>(json.encode(study)) == study
}

test "reordering the trials and splitting them among servers gives an equal study" (
  searches: [Search],
) {
  var merged = Study.new()
  for server in 0..=2 {
    merged.merge(recorded(searches.reversed().filter(search => search.server == server)))
  }

  expect merged == recorded(searches)
  expect merged.visitors() == count_slowly(searches)
  expect merged.verdict(0.5) == recorded(searches).verdict(0.5)
}

test "mirroring the owners exchanges the votes and the winner" (searches: [Search]) {
  mirrored = searches.map(search => Search {
    ..search,
    page: search.page.map(((owner, is_chosen)) => (opposite(owner), is_chosen)),
  })

  // So few visitors can only give a winner at a high risk.
  one = recorded(searches).verdict(0.5)
  other = recorded(mirrored).verdict(0.5)
  expect (other.votes_for_a, other.votes_for_b) == (one.votes_for_b, one.votes_for_a)
  expect (other.winner == :a, other.winner == :b) == (one.winner == :b, one.winner == :a)
  expect other.p_value == one.p_value
}

table opposite(owner: Owner) -> Owner {
  :a       => :b
  :b       => :a
  :neither => :neither
}
