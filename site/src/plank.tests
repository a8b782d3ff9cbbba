// Uncle Ned's load is 40.
fn under_ned(riders: [(Team, Child, Seat)]) -> Plank {
  var plank = Plank(:ned)
  for (team, child, seat) in riders { plank.seat(Rider { child, team, seat }) }
  plank
}

test "an uncle stays down one short of his load, and rises on it" {
  expect under_ned([(:red, :juno, 5), (:red, :kit, 1)]).outcome == :open
  expect under_ned([(:red, :juno, 5), (:red, :opal, 1)]).outcome == :won(:red)
}

test "lift wins an uncle, and not weight or the last move" {
  plank = under_ned([(:blue, :opal, 5), (:red, :tess, 2)])
  expect (plank.lift_of(:blue), plank.lift_of(:red)) == (25, 18)
  expect plank.outcome == :won(:blue)
}

test "a hidden child counts" {
  var plank = Plank(:ned)
  plank.seat(Rider { child: :hana, team: :blue, seat: 5, is_hidden: true })
  expect plank.outcome == :won(:blue)
}

test "equal lift raises him for nobody" {
  expect under_ned([(:red, :kit, 5), (:blue, :opal, 4)]).outcome == :tied
}

test "a full plank is stuck, unless its last child raises him" {
  four: List<(Team, Child, Seat)> = [
    (:red, :dot, 5), (:blue, :dex, 4), (:red, :kit, 3), (:red, :opal, 2),
  ]
  expect under_ned(four + [(:blue, :hana, 1)]).outcome == :stuck
  expect under_ned(four + [(:blue, :tess, 1)]).outcome == :won(:red)
}

test "a seat isn't free once it's taken, or its uncle is up" {
  expect not under_ned([(:red, :dot, 5)]).is_free(5)
  expect under_ned([(:red, :dot, 5)]).is_free(4)
  expect not under_ned([(:red, :tess, 5)]).is_free(4)
}
