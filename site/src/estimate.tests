import random
import ./picnic { Picnic }
import ./random_play { Turn, any_move }
import ./round { Round }
import ./rounds { after, hide, round_of, show }

fn rival_suspects(round: Round, plank: PlankIndex, seat: Int) -> List<Child> {
  riders = Estimate(Sight(round, :blue)).guesses.flat_map(guess => guess.planks[plank].riders)
  Child.all.filter(child => riders.any(rider => rider.seat == seat and rider.child == child))
}

test "each unseen card is guessed once for a hidden child, whoever it really is" {
  child = each(Child.kay, Child.rosa)
  held: List<Child> = each(
    [Child.tess, :theo, :hana, :hugo, :juno, :jude],
    [Child.dot, :dex, :bea, :bo, :mina, :opal],
  )
  round = after(round_of([child], held), [hide(child, 2, 1)])
  expect rival_suspects(round, 2, 1) == Child.all.filter(other => not held.has(other))
  expect Estimate(Sight(round, :blue)).guesses.size == 12
}

test "a child who would have raised the uncle isn't suspected, nor one who's in view" {
  round = after(round_of([:dot, :kit], [:bea, :bo]), [
    hide(:dot, 0, 5), show(:bea, 1, 1), show(:kit, 2, 1),
  ])
  expect rival_suspects(round, 0, 5)
    == [:dot, :dex, :mina, :milo, :kay, :opal, :otto, :rosa, :remy, :juno, :jude]
}

test "a child who was sent back is suspected only under a later blanket" {
  moves = [
    hide(:dot, 1, 1), show(:bea, 2, 2), show(:kit, 0, 1), show(:tess, 0, 5), hide(:dex, 2, 1),
  ]
  round = after(round_of([:dot, :dex, :kit], [:bea, :tess]), moves)
  expect not rival_suspects(round, 1, 1).has(:kit)
  expect rival_suspects(round, 2, 1).has(:kit)
}

test "a child who was sent back, and isn't in the hand, has to be under the blanket" {
  round =
    after(round_of([:kit], [:bea, :tess]), [show(:kit, 0, 1), show(:tess, 0, 5), hide(:kit, 2, 1)])
  expect rival_suspects(round, 2, 1) == [:kit]
}

test "two blankets cover two different children, and each pair is counted once" {
  round = after(round_of([:dot, :kay], [:tess, :theo, :hana, :hugo, :juno, :jude]), [
    hide(:dot, 2, 1), show(:tess, 1, 1), hide(:kay, 2, 2),
  ])
  pairs = Estimate(Sight(round, :blue)).guesses.map(guess => guess.planks[2].children_of(:red))

  // There are 12 unseen cards, and no two of them would raise Gus from these seats.
  expect pairs.size == 12 * 11 and Set.of(pairs).size == 12 * 11
  expect pairs.all(pair => pair[0] != pair[1])
}

test "a move's outcomes are counted over the cards that could be hidden" {
  round = after(round_of([:rosa], [:dot], leader: :blue), [hide(:dot, 0, 4)])
  outcomes = Estimate(Sight(round, :red)).outcomes(show(:rosa, 0, 5))

  // Rosa lifts 30. A hidden 1 or 2 leaves Ned down, and a hidden 8 or 9 beats her.
  expect outcomes.size == 17
  expect outcomes.count(outcome => outcome == :open) == 4
  expect outcomes.count(outcome => outcome == :won(:blue)) == 4
  expect outcomes.count(outcome => outcome == :won(:red)) == 9
}

test "the truth is always among the guesses" (seed: u32, team: Team) {
  var round = copy Picnic(seed).round, rng = random.new(seed)
  while any_move(round, edit rng) is some(move) {
    round = after(round, [move])
    expect Estimate(Sight(round, team)).guesses.any(
      guess => children_on(guess.planks) == children_on(round.planks)
        and guess.in_hand.all(child => round.side(team.other()).hand.has(child))
    )
  }
}

fn children_on(planks: [Plank]) -> List<Child> {
  planks.flat_map(plank => plank.riders.map(rider => rider.child))
}

test "the guesses are just the games that could have looked like this one" (
  seed: u32,
  first_blanket: Turn,
  team: Team,
) {
  set_time_limit(120s)
  start = Picnic(seed).round
  var round = copy start, moves = List<Move>(), rng = random.new(seed)
  while any_move(round, edit rng, first_blanket) is some(move) {
    moves.push(move)
    round = after(round, [move])
    sight = Sight(round, team)
    estimate = Estimate(sight)
    games = retellings(moves, sight).filter_map(told => act_out(told, start.side(team).hand, sight))
    expect estimate.guesses.map(describe).sorted() == games.map(describe).sorted()

    if round.mover() == team and any_move(round, edit rng) is some(next) {
      endings = games.map(
        game => after(Round { ..round, planks: game.planks }, [next]).planks[next.plank].outcome
      )
      outcomes = estimate.outcomes(next)
      for ending in [Outcome.open, :won(:red), :won(:blue), :tied, :stuck] {
        expect outcomes.count(other => other == ending) == endings.count(other => other == ending)
      }
    }
  }
}

fn riders_in_turn(sight: TeamSight) -> List<Spotted> {
  sight.planks.flat_map(plank => plank.riders).sorted_by(rider => rider.turn)
}

// These moves, with any child at all under each blanket that the team can't see beneath.
fn retellings(moves: [Move], sight: TeamSight) -> List<List<Move>> {
  var found: List<List<Move>> = [moves]
  for seen in riders_in_turn(sight).filter(seen => seen.child is none) {
    found = found.flat_map(told => Child.all.map(child => {
      var changed = copy told
      changed[seen.turn].child = child
      changed
    }))
  }

  found
}

// Deals the other team the children that it plays here, and plays the moves by the real rules.
// Returns none if there's no such deal, a move is refused, or the team would see something else.
// This knows nothing of how an Estimate counts cards, and has to stay that way.
fn act_out(moves: [Move], own_hand: [Child], sight: TeamSight) -> Guess? {
  movers = riders_in_turn(sight).map(seen => seen.team)
  var played = List<Child>()
  for turn, move in moves {
    if movers[turn] != sight.team() and not played.has(move.child) { played.push(move.child) }
  }

  if played.size > 6 or played.any(child => own_hand.has(child)) { return none }
  spare = Child.all.filter(child => not played.has(child) and not own_hand.has(child))
  other_hand = played + spare[..6 - played.size]
  var round = if sight.team() == :red {
    round_of(own_hand, other_hand)
  } else {
    round_of(other_hand, own_hand)
  }

  for turn, move in moves {
    if not round.play(movers[turn], move) { return none }
  }

  if Sight(round, sight.team()) != sight { return none }
  in_hand = round.side(sight.team().other()).hand.filter(child => played.has(child))
  Guess { planks: round.planks, in_hand }
}

fn describe(guess: Guess) -> Text {
  seated = children_on(guess.planks).map(child => child.title).join(" ")
  held = guess.in_hand.map(child => child.title).sorted().join(" ")
  "{seated}, holding {held}"
}
