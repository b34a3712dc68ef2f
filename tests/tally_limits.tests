// A tally that's read from JSON can hold any counts, however few trials were really run.

import json
import teamdraft { Outcome, Tally, TallyFull }

const largest = 1 << 56

// A tally with this count of one outcome, and one of each of the others.
fn tally_with(outcome: Outcome, count: Size) -> Tally {
  match outcome {
    :win => Tally { wins: count, losses: 1, ties: 1 }
    :loss => Tally { wins: 1, losses: count, ties: 1 }
    :tie => Tally { wins: 1, losses: 1, ties: count }
  }
}

test "merging into a logged tally that's full is refused, and changes nothing" {
  logged = `{"wins":1,"losses":72057594037927936,"ties":0}`
  var total = json.decode<Tally>(logged)
  expect total.merge(Tally { wins: 1, losses: 1, ties: 1 }) fails TallyFull {}
  expect json.encode(total) == logged
  expect "{TallyFull {}}" == "a tally can't hold more than 2^56 wins, losses or ties"
}

test "a merge can take each count up to the limit, and no further" {
  outcome = each(Outcome.all)
  var total = tally_with(outcome, largest - 5)
  expect total.merge(tally_with(outcome, each(6, largest))) fails TallyFull {}
  expect total == tally_with(outcome, largest - 5)

  total.merge(tally_with(outcome, 5))
  expect [total.wins, total.losses, total.ties]
    == Outcome.all.map(counted => if counted == outcome { largest } else { 2 })
}

test "a logged tally is refused if a count is impossible or missing" {
  logged = each(
    `{"wins":-1,"losses":0,"ties":0}`,
    `{"wins":0,"losses":72057594037927937,"ties":0}`,
    `{"wins":0,"losses":0,"ties":0.5}`,
    `{"wins":1,"losses":2}`,
  )
  expect json.decode<Tally>(logged) fails json.Error { .. }
}
