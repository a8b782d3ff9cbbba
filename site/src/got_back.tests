import random
import ./estimate { Estimate }
import ./picnic { Picnic }
import ./positions { gus_is_lost, lunch_after }
import ./random_play { any_move }
import ./round { Move }
import ./rounds { after, hide, show }
import ./sight { Sight }

fn blues_known(moves: [Move], viewer: Team? = none) -> List<Child> {
  known_in_hand(Sight(lunch_after(moves), viewer), :blue)
}

test "a row has the known children in the deck's order, and then the backs" {
  sight = Sight(lunch_after(gus_is_lost()), none)
  expect row_of(sight, :blue) == [:dex, :tess, none, none, none, none]
  expect row_of(sight, :red) == [none, none, none]
}

test "a blanket turns over everyone who could be under it, whoever is" {
  hidden = each(Child.dex, Child.tess, Child.mina)
  expect blues_known(gus_is_lost() + [hide(hidden, 0, 4)]) == []
}

test "a child who'd have raised the uncle from under the blanket stays known" {
  hidden = each(Child.dex, Child.mina)
  expect blues_known(gus_is_lost() + [hide(hidden, 0, 5)]) == [:tess]

  // Tess's 36 and Dex's 3 would be one short of Ned's 40, and with Bea's 4 they'd just reach it.
  before = gus_is_lost() + [hide(:mina, 0, 4), show(:hana, 1, 1)]
  expect blues_known(before + [show(:dex, 0, 3)]) == []
  expect blues_known(before + [show(:bea, 0, 2)]) == [:tess]
}

test "another blanket on the plank counts as a 1, except to the player who knows better" {
  before = gus_is_lost() + [hide(:mina, 0, 3)]
  expect blues_known(before + [hide(:hana, 0, 2)]) == []
  expect blues_known(before + [hide(:hana, 0, 2)], viewer: :red) == [:tess]

  // Tess's 45 and Bea's 4 would be one short of Raj's 50, so any child in seat 1 rules her out.
  on_raj = gus_is_lost() + [hide(:mina, 1, 5)]
  expect blues_known(on_raj + [hide(:hana, 0, 1), show(:bea, 1, 2)]) == []
  expect blues_known(on_raj + [hide(:hana, 1, 1), show(:bea, 1, 2)]) == [:tess]
}

test "the other team's blanket, or one that went down earlier, turns nobody over" {
  expect blues_known(gus_is_lost() + [show(:mina, 1, 1), hide(:hana, 0, 1)]) == [:dex, :tess]
  earlier = [show(:dot, 2, 1), hide(:mina, 1, 1), show(:theo, 2, 5), show(:dex, 2, 2)]
  expect blues_known(earlier[..] + [show(:hana, 2, 4)]) == [:dex]
}

test "a child who comes back again after the blanket went down is known again" {
  moves = gus_is_lost() + [hide(:mina, 1, 1), show(:hana, 0, 1), show(:dex, 0, 2)]
  expect blues_known(moves + [show(:theo, 0, 5)]) == [:dex]
}

test "when a blanket comes off, those who stayed in the hand are known again" {
  moves = gus_is_lost() + [hide(:dex, 0, 1), show(:hana, 0, 2)]
  expect blues_known(moves + [show(:otto, 0, 5)]) == [:tess]
  expect blues_known(moves + [show(:bea, 1, 1), show(:theo, 0, 5)]) == [:dex, :tess]
}

// The slow model looks in the real hand for the children who have been played.
test "whoever is known came back and is in the hand, and only a blanket leaves one out" (
  seed: u32,
  viewer: Team?,
) {
  var round = copy Picnic(seed).round, rng = random.new(seed), played = Set<Child>()
  while any_move(round, edit rng, first_blanket: 3) is some(move) {
    played.add(move.child)
    round = after(round, [move])
    sight = Sight(round, viewer)
    for team in Team.all {
      hand = round.side(team).hand
      back = Child.all.filter(child => played.has(child) and hand.has(child))
      known = known_in_hand(sight, team)
      expect known.all(child => back.has(child))
      if not sight.planks.any(plank => plank.has_secrets(team)) { expect known == back }
      expect row_of(sight, team).size == hand.size
      expect row_of(sight, team).filter_map(card => card) == known
    }
  }
}

test "a player knows whoever every guess leaves in the hand, unless blankets share a plank" (
  seed: u32,
  viewer: Team,
) {
  var round = copy Picnic(seed).round, rng = random.new(seed)
  while any_move(round, edit rng, first_blanket: 3) is some(move) {
    round = after(round, [move])
    sight = Sight(round, viewer)
    guesses = Estimate(Sight(round, viewer)).guesses
    certain = Child.all.filter(child => guesses.all(guess => guess.in_hand.has(child)))
    known = known_in_hand(sight, viewer.other())
    expect known.all(child => certain.has(child))
    if sight.planks.all(plank => plank.riders.count(rider => rider.child is none) <= 1) {
      expect known == certain
    }
  }
}
