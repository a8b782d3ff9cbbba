import ./random_play { any_move }

fn finish_round(edit picnic: Picnic, edit rng: random.Rng) {
  while any_move(picnic.round, edit rng) is some(move) { expect picnic.apply(:play(move)) }
}

test "a picnic is three rounds, scored by the loads won, and the team behind leads" (seed: u32) {
  var picnic = Picnic(seed), rng = random.new(seed)
  var red = 0, blue = 0
  for course in Course.all {
    expect picnic.course == course and not picnic.is_over()
    expect picnic.round.mover() == (if red > blue { Team.blue } else { Team.red })
    expect not picnic.apply(:deal_again)
    finish_round(edit picnic, edit rng)
    for plank in picnic.round.planks {
      if plank.outcome == :won(:red) { red += plank.uncle.load }
      if plank.outcome == :won(:blue) { blue += plank.uncle.load }
    }

    expect (picnic.score(:red), picnic.score(:blue)) == (red, blue)
    expect picnic.apply(:deal_again) == (course != :supper)
  }

  expect picnic.is_over()
}

test "a seed always gives the same deal, and another seed gives another" {
  expect Picnic(7).round == Picnic(7).round
  expect Picnic(7).round.red != Picnic(8).round.red
}

test "a replay passes over a step that's refused" {
  move = Move { child: Picnic(7).round.red.hand[0], plank: 2, seat: 1 }
  expect Picnic.replay(7, [:deal_again, :play(move), :play(move)])
    == Picnic.replay(7, [:play(move)])
  expect Picnic.replay(7, [:play(move)]).round.moves_made == 1
}

test "each team gets each child a third of the time, whoever had them in the round before" {
  set_time_limit(120s)
  var dealt = Map<(Course, Team, Child), Int>(), kept = Map<(Course, Team), Int>()
  for seed in 0..9000 {
    for team in Team.all {
      var last_hand = List<Child>()
      for course in Course.all {
        round = deal(seed, course, :red)
        for child in round.side(team).hand {
          dealt.get_or_insert((course, team, child), 0) += 1
          if last_hand.has(child) { kept.get_or_insert((course, team), 0) += 1 }
        }

        last_hand = round.side(team).hand
      }
    }
  }

  // The margins are about four and a half standard deviations.
  expect dealt.size == 3 * 2 * 18 and dealt.all((_, times) => 2800 <= times <= 3200)
  expect kept.size == 2 * 2 and kept.all((_, times) => 17_600 <= times <= 18_400)
}
