// What the page takes from the two teams' estimates.
import ./estimate { Estimate }
import ./family { Uncle }
import ./plank { Outcome, Seat }
import ./round { Move }
import ./sight { Sight }

// A seat's tag. It's sure if the move ends this way whoever could be under the blankets.
pub data Chance { outcome: Outcome, is_sure: Bool }

const endings: List<Outcome> = [:won(:you), :won(:rival), :tied, :stuck]

// Each way in which this move might settle its plank.
pub fn chances(estimate: Estimate, move: Move) -> List<Chance> {
  outcomes = estimate.outcomes(move)
  endings
    .filter(outcome => outcomes.has(outcome))
    .map(outcome => Chance { outcome, is_sure: outcomes.all(other => other == outcome) })
}

// What the rival says that one of your hidden children weighs.
pub data Hunch { uncle: Uncle, seat: Seat, weight: Int }

// These are made from your sight. If the rival counted its own secret cards aloud, you could work
// them out from what it said.
pub fn hunches(yours: Sight) -> List<Hunch> {
  sight = yours.across_the_lawn()
  estimate = Estimate(sight)
  var found = List<Hunch>()
  for at, plank in sight.planks {
    for rider in plank.riders.filter(rider => rider.child is none) {
      found.push(Hunch {
        uncle: plank.uncle,
        seat: rider.seat,
        weight: estimate.weight_in(at, rider.seat),
      })
    }
  }

  found
}
