// Uncle Ned's load is 40.
fn under_ned(riders: [(Team, Child, Seat)]) -> Plank {
  var plank = Plank(:ned)
  for (team, child, seat) in riders { plank.seat(Rider { child, team, seat }) }
  plank
}

test "an uncle stays down one short of his load, and rises on it" {
  expect under_ned([(:you, :juno, 5), (:you, :kit, 1)]).outcome == :open
  expect under_ned([(:you, :juno, 5), (:you, :opal, 1)]).outcome == :won(:you)
}

test "lift wins an uncle, and not weight or the last move" {
  plank = under_ned([(:rival, :opal, 5), (:you, :tess, 2)])
  expect (plank.lift_of(:rival), plank.lift_of(:you)) == (25, 18)
  expect plank.outcome == :won(:rival)
}

test "a hidden child counts" {
  var plank = Plank(:ned)
  plank.seat(Rider { child: :hana, team: :rival, seat: 5, is_hidden: true })
  expect plank.outcome == :won(:rival)
}

test "equal lift raises him for nobody" {
  expect under_ned([(:you, :kit, 5), (:rival, :opal, 4)]).outcome == :tied
}

test "a full plank is stuck, unless its last child raises him" {
  four: List<(Team, Child, Seat)> = [
    (:you, :dot, 5), (:rival, :dex, 4), (:you, :kit, 3), (:you, :opal, 2),
  ]
  expect under_ned(four + [(:rival, :hana, 1)]).outcome == :stuck
  expect under_ned(four + [(:rival, :tess, 1)]).outcome == :won(:you)
}

test "a seat isn't free once it's taken, or its uncle is up" {
  expect not under_ned([(:you, :dot, 5)]).is_free(5)
  expect under_ned([(:you, :dot, 5)]).is_free(4)
  expect not under_ned([(:you, :tess, 5)]).is_free(4)
}
