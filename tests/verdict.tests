import teamdraft { BadRisk, Interval, Side, Study }
import ./helpers { study_of, trial, voting }

fn is_within_a_millionth(found: F64, expected: F64) -> Bool {
  (found / expected - 1.0).abs() <= 1e-6
}

// The known ends are rounded to seven places.
fn rounds_to(interval: Interval, low: F64, high: F64) -> Bool {
  interval.low.round_to(7) == low and interval.high.round_to(7) == high
}

test "a heavy user is outvoted" {
  var study = voting(0, 9)
  for _ in 0..100 { study.record("ann", trial("W")) }
  verdict = study.verdict(0.05)
  expect verdict.winner == :b
  expect (verdict.votes_for_a, verdict.votes_for_b) == (1, 9)
  expect verdict.p_value == 0.021484375 and verdict.share == 0.1
  expect rounds_to(verdict.interval, 0.0025286, 0.4450161)

  stricter = study.verdict(0.01)
  expect stricter.winner is none
  expect rounds_to(stricter.interval, 0.0005011, 0.5442871)
}

test "equal votes give no winner, at any risk" {
  study = study_of([("ann", "W W L"), ("bo", "W L"), ("cy", "D"), ("di", "N O"), ("ed", "L L W")])
  verdict = study.verdict(each(0.05, 0.5))
  expect verdict.winner is none and verdict.p_value == 1.0 and verdict.share == 0.5
  expect rounds_to(study.verdict(0.05).interval, 0.0125791, 0.9874209)
}

// The votes for each side, the winner, the p-value and the interval's ends.
const known_verdicts: List<(Int, Int, Side?, F64, F64, F64)> = [
  (5, 0, none, 0.0625, 0.4781762, 1.0),
  (6, 0, :a, 0.03125, 0.5407419, 1.0),
  (60, 40, none, 0.05688793, 0.4972092, 0.6967052),
  (61, 39, :a, 0.03520020, 0.5073145, 0.7059896),
  (440, 130, :a, 2.407542e-40, 0.7352450, 0.8057684),
  (9860, 10_140, :b, 0.04851246, 0.4860476, 0.4999544),
  (9861, 10_139, none, 0.05014688, 0.4860976, 0.5000044),
]

test "verdicts on both sides of a risk of 0.05 have the known figures" {
  (for_a, for_b, winner, p_value, low, high) = each(known_verdicts)
  verdict = voting(for_a, for_b).verdict(0.05)
  expect verdict.winner == winner
  expect verdict.share == F64(for_a) / F64(for_a + for_b)
  expect is_within_a_millionth(verdict.p_value, p_value)
  expect rounds_to(verdict.interval, low, high)
}

test "a side wins just when the interval lies on its side of a half" (for_a: u8, for_b: u8) {
  study = voting(for_a, for_b)
  for risk in [0.000000001, 0.05, 0.49] {
    verdict = study.verdict(risk)
    expect (verdict.winner == :a) == (verdict.interval.low > 0.5)
    expect (verdict.winner == :b) == (verdict.interval.high < 0.5)
  }
}

test "a p-value that equals the risk gives a winner" {
  (votes, risk) = each((2, 0.5), (5, 0.0625))
  expect voting(votes, 0).verdict(risk).winner == :a
  expect voting(votes, 0).verdict(risk.nextafter(0.0)).winner is none
}

test "silent and undecided visitors don't vote" {
  var study = voting(6, 0)
  for number in 0..50 {
    study.record("silent {number}", trial("N"))
    study.record("undecided {number}", trial("D"))
  }

  expect study.verdict(0.05) == voting(6, 0).verdict(0.05)
}

test "with no voters there's no winner and no share" {
  verdict = each(Study.new(), study_of([("ann", "N")])).verdict(0.05)
  expect verdict.winner is none and verdict.share is none and verdict.p_value == 1.0
  expect verdict.interval == Interval { low: 0.0, high: 1.0 }
}

test "the risk has to be from 0.000000001 to 0.5, even with no voters" {
  study = each(Study.new(), voting(6, 0))
  for risk in [0.000000001, 0.5] { expect study.verdict(risk).risk == risk }

  just_outside = [0.000000001.nextafter(0.0), 0.5.nextafter(1.0)]
  for risk in just_outside[..] + [0.0, -0.05, 0.95, F64.nan(), F64.infinity()] {
    expect study.verdict(risk) fails BadRisk { .. }
  }

  expect "{BadRisk { risk: 0.95 }}" == "the risk must be from 0.000000001 to 0.5, not 0.95"
}

test "over every way that 10 indifferent visitors can vote, false winners stay within the risk" {
  risk = each(0.5, 0.05, 0.01)
  var false_winners = 0
  for preferences in 0..1024 {
    var study = Study.new()
    for visitor in 0..10 {
      preferred = trial(if ((preferences >> visitor) & 1) == 1 { "W" } else { "L" })
      searches = if visitor == 0 { 50 } else { 1 }
      for _ in 0..searches { study.record("{visitor}", preferred) }
    }

    if study.verdict(risk).winner is not none { false_winners += 1 }
  }

  expect 0.0 < F64(false_winners) / 1024.0 <= risk
}

test "a verdict prints as one line" {
  expect "{voting(1, 9).verdict(0.05)}"
    == "Ranking b wins at risk 0.05: 1 vote for a and 9 for b, "
      + "a's share 0.1 (interval 0.002529 to 0.445016), p = 0.0214844"
  expect "{voting(9861, 10_139).verdict(0.05)}"
    == "No winner at risk 0.05: 9,861 votes for a and 10,139 for b, "
      + "a's share 0.49305 (interval 0.486098 to 0.500004), p = 0.0501469"
  expect "{Study.new().verdict(0.000000001)}"
    == "No winner at risk 0.000000001: 0 votes for a and 0 for b, "
      + "a's share unknown (interval 0 to 1), p = 1"
}

test "one vote gives no winner, even at the largest risk" {
  expect "{voting(1, 0).verdict(0.5)}"
    == "No winner at risk 0.5: 1 vote for a and 0 for b, a's share 1 (interval 0.25 to 1), p = 1"
}

test "at the smallest risk, it takes 31 votes to win" {
  expect "{voting(30, 0).verdict(0.000000001)}"
    == "No winner at risk 0.000000001: 30 votes for a and 0 for b, "
      + "a's share 1 (interval 0.48974 to 1), p = 1.86265e-9"
  expect "{voting(31, 0).verdict(0.000000001)}"
    == "Ranking a wins at risk 0.000000001: 31 votes for a and 0 for b, "
      + "a's share 1 (interval 0.501149 to 1), p = 9.31323e-10"
}

test "a tiny p-value never prints as 0" {
  (for_a, for_b, ending) = each(
    (440, 130, "p = 2.40754e-40"),
    (997, 0, "p = 1.49322e-300"),
    (998, 0, "p < 1e-300"),
    (2000, 0, "p < 1e-300"),
  )
  line = "{voting(for_a, for_b).verdict(0.05)}"
  expect line.starts_with("Ranking a wins") and line.ends_with(ending)
}
