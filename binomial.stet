// Exact statistics for votes between two sides.

// The two-sided sign test: twice the chance that one fair coin for each vote gives no more than
// `fewer` heads, capped at 1. It takes a step for each of the smaller side's votes.
pub fn p_value(fewer: Size, more: Size) -> F64 {
  require fewer <= more

  if more - fewer <= 1 { return 1.0 }  // Just these reach the cap.

  // The ways that the coins can fall are counted without logarithms, so that a small study's
  // p-value has no rounding at all, and one that equals the risk isn't taken to be just over it.
  votes = fewer + more
  var ways = 1.0, all_ways = 1.0, power_of_two = 1 - votes
  for heads in 0..fewer {
    ways = ways * F64(votes - heads) / F64(heads + 1)
    all_ways += ways

    // The counts would overflow from about a thousand votes on, and scaling them loses nothing.
    if all_ways > 1e100 {
      ways = ways.ldexp(-64)
      all_ways = all_ways.ldexp(-64)
      power_of_two += 64
    }
  }

  all_ways.ldexp(power_of_two)
}
