// Card counting: what a team can work out about the children under the other team's blankets.
import ./family { Child, Team }
import ./plank { Outcome, Plank, Rider }
import ./round { Move, PlankIndex, plank_count }
import ./sight { Sight }

// One way that things could be. `in_hand` has the children that the other team must then hold.
pub data Guess { planks: [Plank; plank_count], in_hand: List<Child> }

// Every guess that fits what the team has seen. They're taken to be equally likely.
pub type Estimate { team: Team, pub readonly guesses: List<Guess> }

pub fn Estimate.new(sight: Sight) -> Estimate {
  sent_back = sight.sent_back_before(Int.max_value())
  guesses = line_ups(sight).filter_map(line_up => try_out(sight, line_up, sent_back))
  Estimate { team: sight.team, guesses }
}

// A line-up names a different child for each blanket, in the order of the planks' riders.
fn line_ups(sight: Sight) -> List<List<Child>> {
  var found: List<List<Child>> = [[]]
  for rider in sight.planks.flat_map(plank => plank.riders) {
    if rider.child is not none { continue }
    suspects = sight.unseen() + sight.sent_back_before(rider.turn)
    found = found.flat_map(
      so_far => suspects.filter(child => not so_far.has(child)).map(child => so_far + [child])
    )
  }

  found
}

// Returns none if the line-up can't be right, as when it would have raised an uncle who's down.
fn try_out(sight: Sight, line_up: [Child], sent_back: [Child]) -> Guess? {
  var planks = [
    Plank(sight.planks[0].uncle),
    Plank(sight.planks[1].uncle),
    Plank(sight.planks[2].uncle),
  ]
  var waiting = line_up.reversed()
  for at, seen in sight.planks {
    for rider in seen.riders {
      if not planks[at].is_free(rider.seat) { return none }
      child = rider.child else waiting.pop() else panic("a blanket has no suspect")
      planks[at].seat(Rider { child, team: rider.team, seat: rider.seat })
    }

    if planks[at].outcome != seen.outcome { return none }
  }

  in_hand = sent_back.filter(child => not line_up.has(child))
  if in_hand.size > sight.other_hand_size { return none }
  Guess { planks, in_hand }
}

// The average weight of the child in this seat over all the guesses, to the nearest whole number.
pub fn Estimate.weight_in(self, plank: PlankIndex, seat: Int) -> Int {
  total = @guesses.sum(guess => guess.planks[plank].riders.sum(rider => if rider.seat == seat {
    rider.child.weight
  } else {
    0
  }))

  (2 * total + @guesses.size) / (2 * @guesses.size)
}

// What this move would do to its plank, under each guess. It's empty if the seat isn't free.
pub fn Estimate.outcomes(self, move: Move) -> List<Outcome> {
  @guesses.filter_map(guess => {
    var plank = copy guess.planks[move.plank]
    if not plank.is_free(move.seat) { return none }
    plank.seat(move.rider(@team, 0))
    plank.outcome
  })
}
