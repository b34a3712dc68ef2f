// Says which ranking a study's visitors prefer, with one vote for each visitor.

part of teamdraft

pub type Side = a | b

// The voters are the visitors who are for `a` or for `b`.
pub data Verdict {
  winner: Side?,  // None doesn't mean that the rankings are equal.
  votes_for_a: Size,
  votes_for_b: Size,
  share: F64?,  // `a`'s share of the voters, or none if there aren't any.
  interval: Interval,
  p_value: F64,  // From the exact two-sided sign test. Below 1e-300, it may be 0.
  risk: F64,
}

// The exact (Clopper-Pearson) interval for `a`'s share, with half the risk in each tail.
pub data Interval { low: F64, high: F64 }

pub Verdict is Shown {
  fn text(self) -> Text {
    headline = if @winner is some(side) { "Ranking {side.name} wins" } else { "No winner" }
    share = if @share is some(known) { to_six_places(known) } else { "unknown" }
    interval = "{to_six_places(@interval.low)} to {to_six_places(@interval.high)}"
    p_value = if @p_value < 1e-300 { "p < 1e-300" } else { "p = {to_six_digits(@p_value)}" }
    "{headline} at risk {@risk.without_exponent()}: "
      + "{@votes_for_a.with_noun("vote", "votes")} for a and {@votes_for_b.with_commas()} for b, "
      + "a's share {share} (interval {interval}), {p_value}"
  }
}

// With fewer places, a large study's interval would seem to reach a half when it doesn't.
fn to_six_places(number: F64) -> Text { number.round_to(6).without_exponent() }

// Rounds to significant digits, so that a tiny p-value doesn't print as 0.
fn to_six_digits(number: F64) -> F64 {
  exponent = (number.log10().floor() - 5.0).to_int() else return number
  digits = (number / F64.from_decimal(1, exponent)).round().to_int() else return number
  F64.from_decimal(digits, exponent)
}

// The risk isn't from 0.000000001 to 0.5. It may be a confidence, such as 0.95, or a percentage.
pub data BadRisk { risk: F64 }

BadRisk is Shown {
  fn text(self) -> Text { "the risk must be from 0.000000001 to 0.5, not {@risk}" }
}

// `risk` is the chance of a false winner that you accept, such as 0.05. It holds for one look at a
// time chosen beforehand, and not for looking again until there's a winner.
pub fn Study.verdict(self, risk: F64) -> Verdict fails BadRisk {
  claim succeeds == (0.000000001 <= risk <= 0.5)
  claim if succeeds {
    result.votes_for_a == @visitors().for_a and result.votes_for_b == @visitors().for_b
  }

  claim if succeeds { (result.winner is not none) == (result.p_value <= risk) }
  claim if succeeds {
    (result.share is none) == (result.votes_for_a + result.votes_for_b == 0)
  }

  claim if succeeds and result.votes_for_a == 0 { result.interval.low == 0.0 }
  claim if succeeds and result.votes_for_b == 0 { result.interval.high == 1.0 }
  claim if succeeds and result.votes_for_a == result.votes_for_b { result.p_value == 1.0 }

  // Whatever the p-value, no side wins without more votes than the other.
  claim if succeeds and result.winner == :a { result.votes_for_a > result.votes_for_b }
  claim if succeeds and result.winner == :b { result.votes_for_b > result.votes_for_a }

  if not 1e-9 <= risk <= 0.5 { fail BadRisk { risk } }

  visitors = @visitors()
  Verdict.of(visitors.for_a, visitors.for_b, risk)
}

fn Verdict.of(votes_for_a: Size, votes_for_b: Size, risk: F64) -> Verdict {
  voters = votes_for_a + votes_for_b
  leader: Side = if votes_for_a > votes_for_b { :a } else { :b }
  p_value = binomial.p_value(min(votes_for_a, votes_for_b), max(votes_for_a, votes_for_b))
  Verdict {
    winner: if p_value <= risk { leader } else { none },
    votes_for_a,
    votes_for_b,
    share: if voters > 0 { F64(votes_for_a) / F64(voters) } else { none },
    interval: Interval {
      low: binomial.lowest_share(votes_for_a, votes_for_b, risk / 2.0),
      high: 1.0 - binomial.lowest_share(votes_for_b, votes_for_a, risk / 2.0),
    },
    p_value,
    risk,
  }
}
