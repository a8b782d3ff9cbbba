import ./rounds { after, hide, round_of, show }

test "the losers all come back, and the winners stay" {
  start = round_of([:dot, :bea, :kit], [:rosa, :opal, :tess])
  round = after(start, [hide(:dot, 0, 4), show(:rosa, 0, 5), show(:bea, 0, 1), show(:opal, 0, 2)])
  expect round.red.hand == [:kit, :dot, :bea]
  expect round.blue.hand == [:tess]
  expect (round.score(:red), round.score(:blue)) == (0, 40)
  expect (round.red.blankets, round.blue.blankets) == (1, 2)
}

test "a tie sends everyone back, and scores nothing" {
  round = after(round_of([:kit], [:opal]), [show(:kit, 0, 5), show(:opal, 0, 4)])
  expect round.red.hand == [:kit] and round.blue.hand == [:opal]
  expect (round.score(:red), round.score(:blue)) == (0, 0)
}

test "a team with nobody left is skipped, until it gets a child back" {
  waiting = after(round_of([:dot], [:bea, :tess, :kit]), [show(:dot, 0, 1), show(:bea, 1, 1)])
  expect waiting.mover() == :blue
  expect after(waiting, [show(:tess, 0, 5)]).mover() == :red
}

test "the round ends when both hands are empty" {
  expect after(round_of([:dot], [:bea]), [show(:dot, 0, 1), show(:bea, 0, 2)]).mover() is none
}

test "a move is refused out of turn, on a taken seat, or with someone else's child" {
  var round = after(round_of([:dot, :dex], [:bea]), [show(:dot, 0, 5)])
  expect not round.play(:red, show(:dex, 1, 1))
  expect not round.play(:blue, show(:bea, 0, 5))
  expect not round.play(:blue, show(:dex, 1, 1))
  expect round.play(:blue, show(:bea, 1, 5))
}

test "there's no third blanket" {
  var round = after(round_of([:dot, :dex, :bo], []), [hide(:dot, 0, 1), hide(:dex, 0, 2)])
  expect not round.play(:red, hide(:bo, 0, 3))
  expect round.play(:red, show(:bo, 0, 3))
}
