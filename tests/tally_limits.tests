// A tally that's read from JSON can hold any counts, however few trials were really run.

import json
import teamdraft { NoSuchPosition, Outcome, Owner, Tally, TallyFull, Trial }
import ./helpers { largest }

// A tally with this count of one outcome, and one of each of the others.
fn tally_with(outcome: Outcome, count: Size) -> Tally {
  match outcome {
    :win => Tally { wins: count, losses: 1, ties: 1 }
    :loss => Tally { wins: 1, losses: count, ties: 1 }
    :tie => Tally { wins: 1, losses: 1, ties: count }
  }
}

test "merging into a logged tally that's full is refused, and changes nothing" {
  logged = `{"wins":1,"losses":72057594037927936,"ties":0}`
  var total = json.decode<Tally>(logged)
  expect total.merge(Tally { wins: 1, losses: 1, ties: 1 }) fails TallyFull {}
  expect json.encode(total) == logged
  expect "{TallyFull {}}" == "a tally can't hold more than 2^56 wins, losses or ties"
}

test "a merge can take each count up to the limit, and no further" {
  outcome = each(Outcome.all)
  var total = tally_with(outcome, largest - 5)
  expect total.merge(tally_with(outcome, each(6, largest))) fails TallyFull {}
  expect total == tally_with(outcome, largest - 5)

  total.merge(tally_with(outcome, 5))
  expect [total.wins, total.losses, total.ties]
    == Outcome.all.map(counted => if counted == outcome { largest } else { 2 })
}

fn trial_ending_in(outcome: Outcome) -> Trial {
  owner: Owner = match outcome {
    :win => :a
    :loss => :b
    :tie => :neither
  }

  Trial { owners: [owner], chosen: [0] }
}

test "adding a trial can take each count up to the limit, and no further" {
  outcome = each(Outcome.all)
  var total = tally_with(outcome, largest - 1)
  total.add(trial_ending_in(outcome))
  expect total.add(trial_ending_in(outcome)) fails TallyFull {}
  expect total == tally_with(outcome, largest)
}

test "one full count doesn't stop the others, or hide a bad position" {
  var total = tally_with(:loss, largest)
  total.add(trial_ending_in(:win))
  total.add(trial_ending_in(:tie))
  expect total.add(Trial { owners: [:b], chosen: [0, 1] }) fails NoSuchPosition { position: 1, .. }
  expect total == Tally { wins: 2, losses: largest, ties: 2 }
}

test "a logged tally is refused if a count is impossible or missing" {
  logged = each(
    `{"wins":-1,"losses":0,"ties":0}`,
    `{"wins":0,"losses":72057594037927937,"ties":0}`,
    `{"wins":0,"losses":0,"ties":0.5}`,
    `{"wins":1,"losses":2}`,
  )
  expect json.decode<Tally>(logged) fails json.Error { .. }
}
