import ./rounds { after, hide, round_of, show }

// Dot and Dex are hidden, Kay is face up, and Tess was uncovered as she raised Ned.
fn midway() -> Round {
  start = round_of([:dot, :kay, :theo], [:dex, :tess, :bea, :mina])
  after(start, [hide(:dot, 2, 1), hide(:dex, 2, 2), show(:kay, 1, 1), hide(:tess, 0, 5)])
}

fn seen_with(sight: Sight, team: Team) -> List<Child> {
  Child.all.filter(child => sight.owner_of(child) == team)
}

test "an onlooker sees no hand, and nobody who's under a blanket" {
  sight = Sight(midway(), none)
  expect sight.hand == []
  expect sight.moves().map(move => move.rider.child) == [none, none, :kay, :tess]
  expect seen_with(sight, :red) == [:kay] and seen_with(sight, :blue) == [:tess]
  expect sight.unseen().size == 16
  expect sight.holding(:red) == Holding { children: 1, blankets: 1 }
  expect sight.holding(:blue) == Holding { children: 2, blankets: 0 }
}

test "a player also sees their own hand, and under their own blankets" {
  (red, blue) = (Sight(midway(), :red), Sight(midway(), :blue))
  expect red.hand == [:theo] and blue.hand == [:bea, :mina]
  expect seen_with(red, :red) == [:dot, :kay, :theo] and seen_with(red, :blue) == [:tess]
  expect seen_with(blue, :red) == [:kay] and seen_with(blue, :blue) == [:dex, :bea, :mina, :tess]
}
