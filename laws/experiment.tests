fn searching(a: Str, b: Str, flips: [Bool], chosen: [Int]) -> Search<Text> {
  Search {
    a: a.words().map(word => "/{word}"),
    b: b.words().map(word => "/{word}"),
    flips,
    limit: 4,
    chosen,
  }
}

fn sample_searches() -> List<Search<Text>> {
  [
    searching("tea green pots", "tea towels green", [true, false, true], [2]),  // a picked /green.
    searching("tea mug", "mug tea", [true], [0, 0]),  // a picked /tea.
    searching("tea mug", "tea pots", [true, false], [0, 1]),  // b picked /pots.
    searching("tea", "tea pots", [true], [0, 1]),  // /pots is below the fair depth.
    // /mug is in the opening.
    searching("tea tea mug pots", "tea mug tea jars", [true, true], [1]),
  ]
}

test "swapping the rankings and the flips exchanges the wins and the losses" {
  searches = sample_searches()
  swapped = searches.map(search => Search {
    ..search,
    a: search.b,
    b: search.a,
    flips: search.flips.map(flip => not flip),
  })

  expect run(searches, url => url) == Tally { wins: 2, losses: 1, ties: 2 }
  expect run(swapped, url => url) == Tally { wins: 1, losses: 2, ties: 2 }
}

test "choices in a shared opening change nothing, even if a ranking repeats part of it" {
  habit = each(0..4)
  in_opening = [0, 1].filter(position => ((habit >> position) & 1) == 1)
  later: List<List<Int>> = [[2], [2], [3], [], [2, 3], []]
  searches = later.map(
    chosen => searching(
      "tea tea mug pots cups",
      "tea mug tea jars lids",
      [true, true],
      in_opening + chosen,
    )
  )
  expect run(searches, url => url) == Tally { wins: 2, losses: 1, ties: 3 }
}

test "a pin inside a shared opening moves its end down, and changes no outcome" {
  pin = Pin<Text> { item: "/sale", position: each(0..=1) }
  searches = [1, 2, 3].map(position => Search {
    ..searching("tea sale pots cups", "tea jars lids", [true, true], [0, position]),
    pin,
  })

  expect run(searches, url => url) == Tally { wins: 1, losses: 1, ties: 1 }
}
