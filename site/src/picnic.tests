import ./rounds { any_move }

fn finish_round(edit picnic: Picnic, edit rng: random.Rng) {
  while any_move(picnic.round, edit rng) is some(move) { expect picnic.apply(:play(move)) }
}

test "a picnic is three rounds, scored by the loads won, and the team behind leads" (seed: u32) {
  var picnic = Picnic(seed), rng = random.new(seed)
  var yours = 0, rivals = 0
  for course in Course.all {
    expect picnic.course == course and not picnic.is_over()
    expect picnic.round.mover() == (if yours > rivals { Team.rival } else { Team.you })
    expect not picnic.apply(:deal_again)
    finish_round(edit picnic, edit rng)
    for plank in picnic.round.planks {
      if plank.outcome == :won(:you) { yours += plank.uncle.load }
      if plank.outcome == :won(:rival) { rivals += plank.uncle.load }
    }

    expect (picnic.score(:you), picnic.score(:rival)) == (yours, rivals)
    expect picnic.apply(:deal_again) == (course != :supper)
  }

  expect picnic.is_over()
}

test "a seed always gives the same deal, and another seed gives another" {
  expect Picnic(7).round == Picnic(7).round
  expect Picnic(7).round.yours != Picnic(8).round.yours
}

test "a replay passes over a step that's refused" {
  move = Move { child: Picnic(7).round.yours.hand[0], plank: 2, seat: 1 }
  expect Picnic.replay(7, [:deal_again, :play(move), :play(move)])
    == Picnic.replay(7, [:play(move)])
  expect Picnic.replay(7, [:play(move)]).round.moves_made == 1
}
