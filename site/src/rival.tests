import ./picnic { Picnic }
import ./random_play { any_move }
import ./rounds { after, hide, round_of, show }
import ./sight { Sight }

// Plays a whole picnic, in which every move has to be allowed, and returns the winner.
fn contest(seed: Int, red: Captain, blue: Captain) -> Team? {
  var picnic = Picnic(seed), rng = random.new(seed)
  while not picnic.is_over() {
    if picnic.round.mover() is some(team) {
      captain = if team == :red { red } else { blue }
      expect picnic.apply(:play(choose(Sight(picnic.round, team), captain, edit rng)))
    } else {
      expect picnic.apply(:deal_again)
    }
  }

  picnic.ahead()
}

fn wins(captain: Captain, opponent: Captain, picnics: Size) -> Int {
  List.filled_by(picnics, seed => contest(seed, opponent, captain)).count(winner => winner == :blue)
}

test "each captain usually beats the one before" {
  set_time_limit(120s)
  expect wins(:felix, :poppy, 150) >= 100
  expect wins(:vera, :felix, 30) >= 18
}

test "Vera takes an uncle who would otherwise be lost" {
  start = round_of([:rosa, :opal, :juno], [:dot, :tess])
  var rng = random.new(each(0..5))
  move = choose(Sight(after(start, [show(:rosa, 2, 5)]), :blue), :vera, edit rng)
  expect move == show(:tess, 2, 4)
}

test "an imagined round looks like the real one, and has no child twice" (seed: u32) {
  var round = copy Picnic(seed).round, rng = random.new(seed)
  while any_move(round, edit rng) is some(move) {
    round = after(round, [move])
    team = round.mover() else return
    sight = Sight(round, team)
    imagined = imagine(sight, Estimate(sight), edit rng)
    seen = Sight(imagined, team)
    expect imagined.mover() == team and seen.hand == sight.hand and seen.planks == sight.planks
    expect seen.holding(team) == sight.holding(team)
    expect seen.holding(team.other()).children == sight.holding(team.other()).children

    seated = imagined.planks.flat_map(
      plank => plank.riders.filter(rider => not plank.outcome.sends_back(rider.team))
    )
    everyone = imagined.red.hand + imagined.blue.hand + seated.map(rider => rider.child)
    expect everyone.size == 12 and Set.of(everyone).size == 12
  }
}

test "the rival imagines each unseen child under your blanket about as often" {
  start = round_of([:dot], [:tess, :theo, :hana, :hugo, :juno, :jude])
  sight = Sight(after(start, [hide(:dot, 2, 1)]), :blue)
  estimate = Estimate(sight)
  var rng = random.new(1), times = Map<Child, Int>()
  for _ in 0..12_000 {
    times.get_or_insert(imagine(sight, estimate, edit rng).planks[2].riders[0].child, 0) += 1
  }

  expect times.size == 12
  expect times.all((child, count) => child.weight <= 6 and 850 <= count <= 1150)
}
