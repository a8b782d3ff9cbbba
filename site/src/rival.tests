import ./picnic { Picnic }
import ./rounds { after, round_of, show }

// Plays a whole picnic, in which every move has to be allowed, and returns the winner.
fn contest(seed: Int, yours: Captain, rivals: Captain) -> Team? {
  var picnic = Picnic(seed), rng = random.new(seed)
  while not picnic.is_over() {
    if picnic.round.mover() is some(team) {
      captain = if team == :you { yours } else { rivals }
      expect picnic.apply(:play(choose(Sight(picnic.round, team), captain, edit rng)))
    } else {
      expect picnic.apply(:deal_again)
    }
  }

  picnic.ahead()
}

fn wins(captain: Captain, opponent: Captain, picnics: Size) -> Int {
  List
    .filled_by(picnics, seed => contest(seed, opponent, captain))
    .count(winner => winner == :rival)
}

test "each captain usually beats the one before" {
  set_time_limit(120s)
  expect wins(:felix, :poppy, 150) >= 100
  expect wins(:vera, :felix, 30) >= 18
}

test "Vera takes an uncle who would otherwise be lost" {
  start = round_of([:rosa, :opal, :juno], [:dot, :tess])
  var rng = random.new(each(0..5))
  move = choose(Sight(after(start, [show(:rosa, 2, 5)]), :rival), :vera, edit rng)
  expect move == show(:tess, 2, 4)
}
