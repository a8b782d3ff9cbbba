import random
import test_tabs { css, wait }
import ./diary { Diary }
import ./picnic { Picnic }
import ./plank { Rider }
import ./positions { lunch_after }
import ./random_play { Turn, any_move }
import ./round { Move, PlankIndex }
import ./rounds { after, hide, show }
import ./tabs { open_after, open_diary, take_turn }

test "the rival says what it makes of your hidden children" with test_tabs {
  // Only Dex has been shown, and the other 17 cards average 5.2.
  near = open_after([hide(:dot, 2, 1), show(:dex, 1, 1)])
  expect near.texts(css("#plank-2 .hunch[data-seat='1']")) == ["5?"]
    and near.count(css(".hunch")) == 1

  // Here an 8 or a 9 would have raised Ned, and the rest average 4.2.
  far = open_after([hide(:dot, 0, 5), show(:dex, 1, 1)])
  expect far.texts(css(".boast")) == ["“Seat 5 on Ned's plank? About 4, I'd say.”"]
}

test "each of two blankets gets its own guess" with test_tabs {
  tab = open_after([hide(:dot, 0, 5), show(:dex, 1, 1), hide(:kay, 2, 1), show(:bea, 1, 2)])
  expect tab.texts(css("#plank-0 .hunch")) == ["4?"]
  expect tab.texts(css("#plank-2 .hunch")) == ["6?"]
}

test "the rival's guess doesn't give away the child that it hid on the same plank" with test_tabs {
  beside_dex = open_after([hide(:dot, 0, 3), hide(:dex, 0, 4)]).texts(css(".hunch"))
  expect open_after([hide(:dot, 0, 3), hide(:tess, 0, 4)]).texts(css(".hunch")) == beside_dex
}

test "the rival allows for its own blanket, and doesn't say a weight that would have raised Raj"
    with test_tabs {
  set_time_limit(120s)
  tab = open_diary(Diary { seed: 102 })
  for move in [show(:hana, 0, 3), show(:remy, 1, 3), hide(:dot, 1, 1)] {
    take_turn(tab, move)
    wait(2s)
  }

  expect tab.texts(css(".move.team-blue")) == [
    "Poppy sat Rosa on Raj's plank: 6×4=24.",
    "Poppy hid someone on Raj's plank, in seat 5.",
    "Poppy sat Kit on Gus's plank: 4×2=8.",
  ]
  expect tab.texts(css(".hunch")) == ["2?"]
  expect tab.texts(css(".boast")) == ["“Seat 1 on Raj's plank? About 2, I'd say.”"]
}

test "beside the rival's blanket, the guess is the same whoever is under either" with test_tabs {
  (red, blue) = each((Child.kay, Child.dex), (:dot, :dex), (:kay, :bea), (:kay, :mina))
  expect open_after([hide(red, 0, 4), hide(blue, 0, 5)]).texts(css(".hunch")) == ["3?"]
}

test "with four blankets down, each of yours gets its own guess" with test_tabs {
  tab = open_after([hide(:kay, 0, 4), hide(:dex, 0, 5), hide(:remy, 2, 1), hide(:bea, 0, 3)])
  expect tab.texts(css("#plank-0 .hunch[data-seat='4']")) == ["3?"]
  expect tab.texts(css("#plank-2 .hunch[data-seat='1']")) == ["5?"]
  expect tab.count(css(".hunch")) == 2
}

test "with no blanket of the rival's, the guess goes by the children in view" with test_tabs {
  expect open_after([hide(:kay, 0, 5), show(:tess, 2, 1)]).texts(css(".hunch")) == ["4?"]
}

test "children who came back count only under a blanket that went down afterward" with test_tabs {
  blue_wins_gus = [show(:hugo, 2, 1), show(:tess, 2, 5), show(:theo, 2, 2)].list()
  (otto, kit) = (show(:otto, 1, 1), show(:kit, 1, 2))
  (moves, ways, weight, bubble) = each(
    (blue_wins_gus + [otto, hide(:dot, 0, 1), kit], 15, 72, "5?"),
    (blue_wins_gus + [otto, hide(:theo, 0, 1), kit], 15, 72, "5?"),
    ([hide(:dot, 0, 1), otto].list() + blue_wins_gus + [kit], 13, 55, "4?"),
  )
  fitting = ways_to_fill(lunch_after(moves))
  expect fitting.size == ways and fitting.sum(way => Int(way[0].weight)) == weight
  expect open_after(moves).texts(css(".hunch")) == [bubble]
}

test "a child who came back to a hand that's now empty is under the blanket" with test_tabs {
  tab = open_after([
    show(:kay, 1, 5), show(:dex, 0, 5), show(:remy, 2, 3), show(:kit, 1, 3), show(:theo, 0, 1),
    show(:mina, 0, 2), show(:hana, 2, 1), show(:otto, 0, 3), show(:dot, 1, 4), show(:tess, 0, 4),
    show(:hugo, 2, 4), show(:bea, 2, 5), hide(:theo, 1, 1),
  ])
  expect tab.texts(css(".hunch")) == ["9?"]
}

test "the spoken weight is an onlooker's count, which never rules out the truth" (
  seed: u32,
  first_blanket: Turn,
  favorite: PlankIndex,
) {
  set_time_limit(4m)
  var round = copy Picnic(seed).round, rng = random.new(seed)
  while any_move(round, edit rng, first_blanket) is some(move) {
    // This crowds one plank, so that both teams' blankets often share it.
    is_crowding = rng.chance(0.6) and round.planks[favorite].is_free(move.seat)
    round = after(round, [if is_crowding { Move { ..move, plank: favorite } } else { move }])
    (covered, ways) = (covered_riders(round), ways_to_fill(round))
    expect ways.has(covered.map(((_, rider)) => rider.child))

    var expected = List<Hunch>()
    for place, (at, rider) in covered {
      if rider.team == :blue { continue }
      average = F64(ways.sum(way => Int(way[place].weight))) / F64(ways.size)
      weight = (average + 0.5).floor().to_int() else panic("an average is a number")
      expected.push(Hunch { uncle: round.planks[at].uncle, seat: rider.seat, weight })

      // Some way has a child there who's at least that heavy, and leaves the uncle down.
      expect ways.any(way => way[place].weight >= weight)
    }

    expect said_aloud(round) == expected
  }
}

test "the ways that fit are as many as were counted by hand" {
  beside_her_own = after(Picnic(102).round, [
    show(:hana, 0, 3), show(:kit, 2, 2), show(:remy, 1, 3), hide(:dex, 1, 5),
    hide(:dot, 1, 1), show(:rosa, 1, 4),
  ])
  expect ways_to_fill(beside_her_own).size == 6

  two = lunch_after([hide(:kay, 0, 4), hide(:dex, 0, 5)])
  expect ways_to_fill(two).size == 116
  expect ways_to_fill(after(two, [hide(:remy, 2, 1), hide(:bea, 0, 3)])).size == 9240
}

// The rest is a slow model of an onlooker's count. It shares nothing with the page's code, and has
// to stay that way.

fn is_covered(round: Round, at: Int, rider: Rider) -> Bool {
  rider.is_hidden and round.planks[at].outcome == :open and round.mover() is not none
}

fn riders_of(round: Round) -> List<(Int, Rider)> {
  [0, 1, 2].flat_map(at => round.planks[at].riders.map(rider => (at, rider)))
}

fn covered_riders(round: Round) -> List<(Int, Rider)> {
  riders_of(round).filter(((at, rider)) => is_covered(round, at, rider))
}

type LastSeen = unseen | seated | sent_back(team: Team, turn: Int)

fn last_seen(round: Round, child: Child) -> LastSeen {
  (at, rider) = riders_of(round)
      .filter(((at, rider)) => rider.child == child and not is_covered(round, at, rider))
      .max_by(((_, rider)) => rider.turn)
    else return :unseen
  plank = round.planks[at]
  if plank.outcome == :open or plank.outcome == :won(rider.team) { return :seated }
  :sent_back(rider.team, plank.riders[plank.riders.size - 1].turn)
}

// Each way names a child for each of the covered riders.
fn ways_to_fill(round: Round) -> List<List<Child>> {
  covered = covered_riders(round)
  seen = Child.all.map(child => last_seen(round, child))
  var ways: List<List<Child>> = [[]]
  for (_, rider) in covered {
    able = Child.all.filter(child => match seen[Int(child)] {
      :unseen => true
      :seated => false
      :sent_back(team, turn) => team == rider.team and turn < rider.turn
    })

    ways =
      ways.flat_map(way => able.filter(child => not way.has(child)).map(child => way + [child]))
  }

  for at, plank in round.planks {
    if plank.outcome != :open { continue }
    ways.retain(way => {
      var lift = plank.riders.sum(rider => rider.child.weight * rider.seat)
      for place, (on, rider) in covered {
        if on == at {
          lift += (way[place].weight - rider.child.weight) * rider.seat
        }
      }

      lift < plank.uncle.load
    })
  }

  for team in Team.all {
    back = Child.all.filter(child => seen[Int(child)] is :sent_back(owner, _) and owner == team)
    ways.retain(way => back.count(child => not way.has(child)) <= round.side(team).hand.size)
  }

  ways
}
