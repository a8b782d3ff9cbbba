import ./diaries { pair_of }

fn kept_of(typed: Str) -> Text { pair_of(typed, "Ben").red }

test "a name loses the spaces at its ends, and keeps up to 12 characters" {
  expect kept_of(" \u{a0}Mary Ann\t ") == "Mary Ann"
  expect kept_of("  Christabella  ") == "Christabella"
  expect kept_of("Christabellas") == "Christabella"
  expect kept_of("Christopher Robin") == "Christopher"
  expect kept_of("e\u{301}👍🏽".repeat(7)) == "e\u{301}👍🏽".repeat(6)
}

test "a blank name becomes its color" {
  expect pair_of("", "  ") == Pair { red: "Red", blue: "Blue" }
}

test "names that match, ignoring case, aren't a pair" {
  (red, blue) = each(
    (" ann ", "ANN"),
    ("blue", ""),
    (" ", "RED"),
    ("Zoë", "ZOE\u{308}"),
    ("Christabella1", "Christabella2"),
  )
  expect Pair.from_typed(red, blue) is none
}

test "a name that's a color keeps that color, whatever its case" {
  expect pair_of("RED", "Ben").rematch() == pair_of("RED", "Ben")
  expect pair_of("Ann", "blue").rematch() == pair_of("Ann", "blue")
  expect pair_of("blue", "Ann").rematch() == pair_of("Ann", "blue")
}

test "a pair's record follows their names, whatever their case or colors" {
  results = [
    PairResult { pair: pair_of("Ann", "Ben"), winner: :red },
    PairResult { pair: pair_of("BEN", "ann"), winner: :blue },
    PairResult { pair: pair_of("Ben", "Ann"), winner: :red },
    PairResult { pair: pair_of("Ann", "Cal"), winner: :red },
    PairResult { pair: pair_of("Cal", "Ben"), winner: none },
  ]
  expect pair_of("Ann", "Ben").tally(results) == Tally { red_wins: 2, blue_wins: 1, draws: 0 }
  expect pair_of("ben", "ANN").tally(results) == Tally { red_wins: 1, blue_wins: 2, draws: 0 }
  expect pair_of("Ben", "Cal").tally(results) == Tally { red_wins: 0, blue_wins: 0, draws: 1 }
  expect pair_of("Ann", "Dee").tally(results) == Tally { red_wins: 0, blue_wins: 0, draws: 0 }
}
