// Takes the chance of each number of heads, and returns those after one more coin.
fn with_one_more_coin(chances: [F64], chance_of_heads: F64) -> List<F64> {
  var next = List.filled(chances.size + 1, 0.0)
  for heads, chance in chances {
    next[heads] += chance * (1.0 - chance_of_heads)
    next[heads + 1] += chance * chance_of_heads
  }

  next
}

test "every p-value of up to 1,200 votes agrees with Pascal's triangle, and up to 50 exactly" {
  var chances: List<F64> = [1.0]
  for votes in 0..=1200 {
    var tail = 0.0
    for fewer in 0..=votes / 2 {
      tail += chances[fewer]
      expected = min(2.0 * tail, 1.0)
      found = p_value(fewer, votes - fewer)
      if votes <= 50 {
        expect found == expected
      } else if expected < 1e-300 {
        expect 0.0 <= found < 1e-300
      } else {
        expect (found / expected - 1.0).abs() < 1e-12
      }
    }

    chances = with_one_more_coin(chances, 0.5)
  }
}

// These figures were worked out separately, in 50-digit decimals.
test "p-values are right for huge studies, and just above 1e-300" {
  (fewer, more, expected) = each(
    (0, 997, 1.493221790e-300),
    (15, 1090, 1.450028827e-299),
    (300, 1690, 1.536383578e-234),
    (482_000, 518_000, 7.538991619e-284),
    (499_000, 501_000, 4.560829987e-2),
    (499_999, 500_001, 9.992021156e-1),
    (4_997_000, 5_003_000, 5.782128532e-2),
  )
  expect (p_value(fewer, more) / expected - 1.0).abs() < 1e-9
}

test "a p-value that's too small for a float is 0" {
  expect p_value(each(0, 1, 300_000), each(700_000, 1 << 32)) == 0.0
}

test "at the lowest share, that many votes or more have just the tail's chance" {
  tail = each(5e-10, 0.025, 0.25)
  for voters in 1..=40 {
    for votes in 1..=voters {
      share = lowest_share(votes, voters - votes, tail)
      var chances: List<F64> = [1.0]
      for _ in 0..voters { chances = with_one_more_coin(chances, share) }
      expect (chances[votes..].sum() / tail - 1.0).abs() < 1e-9
    }
  }
}

// These were worked out in 50-digit decimals too.
test "lowest shares are right for huge studies, at the smallest and the largest risk" {
  (votes, against, tail, expected) = each(
    (1, 999_999, 5e-10, 0.0),
    (30, 999_970, 0.25, 0.000026147),
    (100_000, 900_000, 0.025, 0.099412670),
    (500_000, 500_000, 0.25, 0.499662255),
    (500_000, 500_000, 5e-10, 0.496944824),
    (999_997, 3, 5e-10, 0.999970078),
    (1_000_000, 0, 5e-10, 0.999978584),
  )
  expect (lowest_share(votes, against, tail) - expected).abs() < 1e-9
}
