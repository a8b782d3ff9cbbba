import random
import ./picnic { Picnic }
import ./round { Round }
import ./rounds { after, any_move, hide, round_of, show }

fn rival_suspects(round: Round, plank: PlankIndex, seat: Int) -> List<Child> {
  riders = Estimate(Sight(round, :rival)).guesses.flat_map(guess => guess.planks[plank].riders)
  Child.all.filter(child => riders.any(rider => rider.seat == seat and rider.child == child))
}

test "a hidden child is put at the average of the unseen cards, whoever it really is" {
  child = each(Child.kay, Child.rosa)

  // The deck weighs 90. Without these six it's 42 over 12 cards, which rounds up to 4.
  heavy = after(round_of([child], [:tess, :theo, :hana, :hugo, :juno, :jude]), [hide(child, 2, 1)])
  expect Estimate(Sight(heavy, :rival)).weight_in(2, 1) == 4

  // Without these it's 76 over 12, which rounds down to 6.
  light = after(round_of([child], [:dot, :dex, :bea, :bo, :mina, :opal]), [hide(child, 2, 1)])
  expect Estimate(Sight(light, :rival)).weight_in(2, 1) == 6
}

test "a child who would have raised the uncle isn't suspected, nor one who's in view" {
  round = after(round_of([:dot, :kit], [:bea, :bo]), [
    hide(:dot, 0, 5), show(:bea, 1, 1), show(:kit, 2, 1),
  ])
  expect rival_suspects(round, 0, 5)
    == [:dot, :dex, :mina, :milo, :kay, :opal, :otto, :rosa, :remy, :juno, :jude]
}

test "a child who was sent back is suspected only under a later blanket" {
  moves = [
    hide(:dot, 1, 1), show(:bea, 2, 2), show(:kit, 0, 1), show(:tess, 0, 5), hide(:dex, 2, 1),
  ]
  round = after(round_of([:dot, :dex, :kit], [:bea, :tess]), moves)
  expect not rival_suspects(round, 1, 1).has(:kit)
  expect rival_suspects(round, 2, 1).has(:kit)
}

test "a child who was sent back, and isn't in the hand, has to be under the blanket" {
  round =
    after(round_of([:kit], [:bea, :tess]), [show(:kit, 0, 1), show(:tess, 0, 5), hide(:kit, 2, 1)])
  expect rival_suspects(round, 2, 1) == [:kit]
}

test "a move's outcomes are counted over the cards that could be hidden" {
  round = after(round_of([:rosa], [:dot], leader: :rival), [hide(:dot, 0, 4)])
  outcomes = Estimate(Sight(round, :you)).outcomes(show(:rosa, 0, 5))

  // Rosa lifts 30. A hidden 1 or 2 leaves Ned down, and a hidden 8 or 9 beats her.
  expect outcomes.size == 17
  expect outcomes.count(outcome => outcome == :open) == 4
  expect outcomes.count(outcome => outcome == :won(:rival)) == 4
  expect outcomes.count(outcome => outcome == :won(:you)) == 9
}

test "the truth is always among the guesses" (seed: u32, team: Team) {
  var round = copy Picnic(seed).round, rng = random.new(seed)
  while any_move(round, edit rng) is some(move) {
    round = after(round, [move])
    expect Estimate(Sight(round, team)).guesses.any(
      guess => children_on(guess.planks) == children_on(round.planks)
        and guess.in_hand.all(child => round.side(team.other()).hand.has(child))
    )
  }
}

fn children_on(planks: [Plank]) -> List<Child> {
  planks.flat_map(plank => plank.riders.map(rider => rider.child))
}
