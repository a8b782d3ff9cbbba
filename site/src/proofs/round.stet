// The lemmas about where a round's children can be.
part of round

// A child who's on an open plank isn't in a hand, or anywhere else that they weren't sent back
// from.
pub proof fn sits_in_one_place(round: Round, at: PlankIndex, rider: Rider) {
  require has_no_doubles(round)
  require round.planks[at].outcome == :open and round.planks[at].riders.has(rider)
  claim not round.red.hand.has(rider.child) and not round.blue.hand.has(rider.child)
  claim every same in round.planks[at].riders {
    if same.child == rider.child { same == rider }
  }

  claim every other in 0..plank_count {
    every same in round.planks[other].riders {
      if other != at and same.child == rider.child {
        round.planks[other].outcome.sends_back(same.team)
      }
    }
  }

  prove copies(round, :red, rider.child) + copies(round, :blue, rider.child) <= 1
  prove seated(round.planks[at], rider.team, rider.child) >= 1
  prove every other in 0..plank_count {
    every same in round.planks[other].riders {
      seated(round.planks[other], same.team, same.child) >= 1
    }
  }
}

pub proof fn is_held_unless_seated(round: Round, team: Team, child: Child) {
  require copies(round, team, child) >= 1
  require every at in 0..plank_count {
    every rider in round.planks[at].riders {
      if rider.child == child { round.planks[at].outcome.sends_back(team) }
    }
  }

  claim round.side(team).hand.has(child)
}

// Wherever a child who's in a hand has sat, it was for that team, and they were sent back.
pub proof fn held_was_sent_back(round: Round, team: Team, at: PlankIndex, rider: Rider) {
  require has_no_doubles(round) and has_true_record(round)
  require round.side(team).hand.has(rider.child) and round.planks[at].riders.has(rider)
  claim rider.team == team and round.planks[at].outcome.sends_back(team)

  prove copies(round, rider.team, rider.child) >= 1
  prove copies(round, :red, rider.child) + copies(round, :blue, rider.child) <= 1
  prove in_hand(round, team, rider.child) >= 1
  prove seated(round.planks[at], rider.team, rider.child) >= 1
}

proof fn move_keeps_record(before: Round, after: Round, plank: PlankIndex, newcomer: Rider) {
  require after.planks[plank].riders == before.planks[plank].riders + [newcomer]
  require every at in 0..plank_count {
    at == plank or identical(after.planks[at], before.planks[at])
  }

  require before.planks[plank].outcome == :open
    and before.side(newcomer.team).hand.has(newcomer.child)
  require newcomer.turn == before.moves_made and after.moves_made == before.moves_made + 1
  require every team: Team, child: Child {
    copies(after, team, child) == copies(before, team, child)
  }

  claim if has_no_doubles(before) and has_true_record(before) { has_true_record(after) }

  if has_no_doubles(before) and has_true_record(before) {
    prove copies(before, newcomer.team, newcomer.child) >= 1
    prove every at in 0..plank_count {
      every rider in before.planks[at].riders {
        if at != plank and before.planks[at].outcome == :open {
          seated(after.planks[plank], rider.team, rider.child) == 0
        }
      }
    } by {
      sits_in_one_place(before, at, rider)
    }
  }
}
