// The lemmas which show that the children who are known to be in a hand really are.
part of got_back

proof fn known_is_held(round: Round, sight: Sight, team: Team, child: Child) {
  require is_sight_of(round, sight)
  require was_sent_back(sight, team, child, now)
    and not could_be_hidden(sight, blankets(sight), child)
  claim round.side(team).hand.has(child) and was_returned(round, team, child)

  prove every at in 0..plank_count {
    every place, rider in round.planks[at].riders {
      if rider.child == child { sight.planks[at].riders[place].child == child }
    }
  } by {
    if sight.planks[at].riders[place].child is none {
      hidden_is_turned_over(round, sight, at, place)
    }
  }

  is_held_unless_hidden(round, sight, team, child)
  prove every at in 0..plank_count {
    every rider in round.planks[at].riders {
      if rider.child == child { rider.team == team }
    }
  } by {
    if rider.child == child { held_was_sent_back(round, team, at, rider) }
  }
}

proof fn hidden_is_turned_over(round: Round, sight: Sight, at: PlankIndex, place: Int) {
  require is_sight_of(round, sight) and 0 <= place < round.planks[at].riders.size
  require sight.planks[at].riders[place].child is none

  spec rider = round.planks[at].riders[place]
  claim could_be_hidden(sight, blankets(sight), rider.child)

  hidden_is_suspected(round, sight, at, place)
  rider_is_light_enough(round.planks[at], sight, at, place)
  prove blankets_on(sight, at).has(blanket_over(rider, at))
  prove blankets(sight).has(blanket_over(rider, at))
}

proof fn held_came_back(round: Round, sight: Sight, team: Team, child: Child) {
  require is_sight_of(round, sight)
  require round.side(team).hand.has(child) and was_returned(round, team, child)
  claim was_sent_back(sight, team, child, now)

  prove every at in 0..plank_count {
    every rider in round.planks[at].riders {
      if rider.child == child {
        rider.team == team and round.planks[at].outcome.sends_back(team)
      }
    }
  } by {
    if rider.child == child { held_was_sent_back(round, team, at, rider) }
  }

  prove every at in 0..plank_count {
    every place, seen in sight.planks[at].riders {
      if seen.child == child {
        round.planks[at].riders[place].child == child and seen.team == team
      }
    }
  }

  prove not is_unseen(sight, child)
  prove not is_seen_with(sight, child, team.other())
  prove copies(round, team, child) >= 1 and not round.side(team.other()).hand.has(child)
  prove sight.owner_of(child) == team
}

// A child who's known to be one team's can't be under the other's blanket.
proof fn stays_face_up(sight: Sight, team: Team, child: Child) {
  require sight.owner_of(child) == team
  require every plank in sight.planks { not plank.has_secrets(team) }
  claim not could_be_hidden(sight, blankets(sight), child)

  prove every at in 0..plank_count {
    every blanket in blankets_on(sight, at) { blanket.team != team }
  }
}
