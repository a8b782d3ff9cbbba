// The lemmas which show that the children who are known to be in a hand really are.
part of got_back

spec fn is_sight_of(round: Round, sight: Sight) -> Bool {
  has_no_doubles(round)
    and has_true_record(round)
    and sight.planks.size == plank_count
    and every at in 0..plank_count { looks_like(round.planks[at], sight.planks[at], sight.viewer) }
}

proof fn known_is_held(round: Round, sight: Sight, team: Team, child: Child) {
  require is_sight_of(round, sight)
  require came_back(sight, team, child) and not could_be_hidden(sight, team, child)
  claim round.side(team).hand.has(child) and was_returned(round, team, child)

  prove was_returned(round, team, child)
  prove copies(round, team, child) >= 1
  prove every at in 0..plank_count {
    every place, rider in round.planks[at].riders {
      if rider.child == child { sight.planks[at].riders[place].child == child }
    }
  } by {
    if rider.child == child and sight.planks[at].riders[place].child is none {
      hidden_is_suspected(round, sight, team, at, place)
    }
  }

  is_held_unless_seated(round, team, child)
}

// A child who really is under a blanket is among those who could be.
proof fn hidden_is_suspected(round: Round, sight: Sight, team: Team, at: PlankIndex, place: Int) {
  require is_sight_of(round, sight) and 0 <= place < round.planks[at].riders.size
  require sight.planks[at].riders[place].child is none
  require copies(round, team, round.planks[at].riders[place].child) >= 1
  claim could_be_hidden(sight, team, round.planks[at].riders[place].child)

  rider = round.planks[at].riders[place]
  sits_in_one_place(round, at, rider)

  // No child is on both teams, so the blanket is this team's.
  prove rider.team == team
  prove every other in 0..plank_count {
    every spot, seen in sight.planks[other].riders {
      if seen.child == rider.child {
        other != at and every earlier in round.planks[other].riders { earlier.turn < rider.turn }
      }
    }
  } by {
    if seen.child == rider.child { sat_there_earlier(round, at, place, other, spot) }
  }

  prove was_back_before(sight, rider.child, rider.turn)
  least_is_no_more(round.planks[at], sight.planks[at], sight.viewer, place)
}

proof fn sat_there_earlier(round: Round, at: PlankIndex, place: Int, other: PlankIndex, spot: Int) {
  require has_no_doubles(round) and has_true_record(round) and round.planks[at].outcome == :open
  require 0 <= place < round.planks[at].riders.size and 0 <= spot < round.planks[other].riders.size
  require round.planks[other].riders[spot].child == round.planks[at].riders[place].child

  spec rider = round.planks[at].riders[place]
  claim if other == at {
    spot == place
  } else {
    every earlier in round.planks[other].riders { earlier.turn < rider.turn }
  }

  sits_in_one_place(round, at, rider)
  same = round.planks[other].riders[spot]
  prove copies(round, same.team, rider.child) >= 1 and copies(round, rider.team, rider.child) >= 1
  prove same.team == rider.team
}

proof fn least_is_no_more(plank: Plank, seen: PlankSight, viewer: Team?, place: Int) {
  require looks_like(plank, seen, viewer) and 0 <= place < plank.riders.size
  claim least_lift(seen, plank.riders[place].seat, plank.riders[place].child)
    <= plank.riders.sum(rider => rider.child.weight * rider.seat)
}

proof fn held_came_back(round: Round, sight: Sight, team: Team, child: Child) {
  require is_sight_of(round, sight)
  require round.side(team).hand.has(child) and was_returned(round, team, child)
  claim came_back(sight, team, child)

  prove every at in 0..plank_count {
    every rider in round.planks[at].riders {
      if rider.child == child {
        rider.team == team and round.planks[at].outcome.sends_back(team)
      }
    }
  } by {
    if rider.child == child { held_was_sent_back(round, team, at, rider) }
  }

  prove seated_owner(sight.planks, child) == team
}
