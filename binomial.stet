// Exact statistics for votes between two sides.

// The two-sided sign test: twice the chance that one fair coin for each vote gives no more than
// `fewer` heads, capped at 1. It takes a step for each of the smaller side's votes.
pub fn p_value(fewer: Size, more: Size) -> F64 {
  require fewer <= more

  if more - fewer <= 1 { return 1.0 }  // Just these reach the cap.

  // The ways that the coins can fall are counted without logarithms, so that a small study's
  // p-value has no rounding at all, and one that equals the risk isn't taken to be just over it.
  votes = fewer + more
  var ways = 1.0, all_ways = 1.0, power_of_two = 1 - votes
  for heads in 0..fewer {
    ways = ways * F64(votes - heads) / F64(heads + 1)
    all_ways += ways

    // The counts would overflow from about a thousand votes on, and scaling them loses nothing.
    if all_ways > 1e100 {
      ways = ways.ldexp(-64)
      all_ways = all_ways.ldexp(-64)
      power_of_two += 64
    }
  }

  all_ways.ldexp(power_of_two)
}

// The low end of the Clopper-Pearson interval: the share at which a side would get this many votes
// or more with a chance of just `tail`, which is under a half.
pub fn lowest_share(votes: Size, against: Size, tail: F64) -> F64 {
  if votes == 0 { return 0.0 }

  // At the share that it got, that chance is a half or more, so the answer is lower.
  var low = 0.0, high = F64(votes) / F64(votes + against)
  for _ in 0..64 {
    middle = (low + high) / 2.0
    if chance_of_at_least(votes, against, middle) < tail { low = middle } else { high = middle }
  }

  low
}

// The chance that a side with this share gets `votes` or more, out of `votes + against`. The share
// is at most the one that it got, so each further vote is less likely, and the sum can stop early.
fn chance_of_at_least(votes: Size, against: Size, share: F64) -> F64 {
  ln_ways = ln_factorial(votes + against) - ln_factorial(votes) - ln_factorial(against)
  var chance = (ln_ways + F64(votes) * share.ln() + F64(against) * (-share).log1p()).exp()
  var total = chance
  for gained in 0..against {
    chance *= F64(against - gained) / F64(votes + gained + 1) * share / (1.0 - share)
    if chance <= total * F64.epsilon() { break }
    total += chance
  }

  total
}

fn ln_factorial(number: Int) -> F64 { (F64(number) + 1.0).ln_gamma() }
