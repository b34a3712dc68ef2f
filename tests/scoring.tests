import json
import teamdraft { BadTrial, Credit, NoSuchPosition, Owner, Tally, Trial, tally }

fn choosing(chosen: [Int]) -> Trial { Trial { owners: [:neither, :a, :b, :b, :a], chosen } }

test "the ranking that owns more of the chosen items wins" {
  expect choosing([4, 2, 1]).credit() == Credit { a: 2, b: 1 }
  expect choosing([4, 2, 1]).outcome() == :win
  expect choosing([3]).outcome() == :loss
  expect choosing([1, 2]).outcome() == :tie
}

test "choosing nothing, or only the shared opening, is a tie" {
  expect choosing([0]).credit() == Credit { a: 0, b: 0 }
  expect choosing([0]).outcome() == :tie
  expect choosing([]).outcome() == :tie
  expect Trial { owners: [], chosen: [] }.outcome() == :tie
}

test "an item that's chosen again counts once" {
  expect choosing([1, 2, 1, 1]).credit() == Credit { a: 1, b: 1 }
}

test "a position outside the list is refused" {
  bad = each(-1, 5, Int.min_value(), Int.max_value())
  expect choosing([1, bad]).outcome() fails NoSuchPosition { position: bad, list_size: 5 }
}

test "a refusal names the first bad position that was chosen" {
  trial = Trial { owners: [:a], chosen: [0, 7, -1] }
  expect trial.credit() fails NoSuchPosition { position: 7, list_size: 1 }
  expect "{NoSuchPosition { position: 7, list_size: 1 }}"
    == "a list of 1 item has no position 7, counting from 0"
}

test "each trial counts once, however wide its margin" {
  trials = [
    choosing([1, 4]),
    choosing([2]),
    choosing([3]),
    choosing([]),
    choosing([0]),
    choosing([1, 2]),
  ]
  expect tally(trials) == Tally { wins: 1, losses: 2, ties: 3 }

  split = each(0..=trials.size)
  var merged = tally(trials[..split])
  merged.merge(tally(trials[split..]))
  expect merged == tally(trials)
}

test "a tally that's merged with itself doubles" {
  var total = Tally { wins: 1, losses: 2, ties: 3 }
  total.merge(total)
  expect total == Tally { wins: 2, losses: 4, ties: 6 }
}

test "a refused trial leaves the tally as it was" {
  var total = tally([choosing([1])])
  expect total.add(choosing([2, 9])) fails NoSuchPosition { .. }
  expect total == Tally { wins: 1, losses: 0, ties: 0 }
}

test "a batch names its first bad trial" {
  trials = [choosing([1]), choosing([5]), choosing([-1])]
  expect tally(trials) fails BadTrial { index: 1, .. }
  _ = tally(trials) catch e {
    expect "{e}" == "trial 1: a list of 5 items has no position 5, counting from 0"
  }
}

test "owners are logged as JSON, and scored once the choices are known" {
  logged = json.encode(choosing([]).owners)
  expect logged == `["neither","a","b","b","a"]`
  expect Trial { owners: json.decode<List<Owner>>(logged), chosen: [2] }.outcome() == :loss
}

test "trials and tallies are read and written as JSON" {
  trial = json.decode<Trial>(`{"owners":["neither","b","a"],"chosen":[2]}`)
  expect json.encode(tally([trial])) == `{"wins":1,"losses":0,"ties":0}`
  expect json.encode(tally([])) == `{"wins":0,"losses":0,"ties":0}`
}

test "a logged trial that lacks its choices isn't taken for a tie" {
  expect json.decode<Trial>(`{"owners":["a","b"],"clicked":[0]}`) fails json.Error { .. }
}
