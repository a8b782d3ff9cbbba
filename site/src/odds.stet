// The figures that the page takes from the two teams' estimates.
import ./estimate { Estimate }
import ./family { Uncle }
import ./plank { Outcome, Seat }
import ./round { Move }
import ./sight { Sight }

pub data Chance { outcome: Outcome, percent: Int }

const endings: List<Outcome> = [:won(:you), :won(:rival), :tied, :stuck]

// Each way in which this move might settle its plank.
pub fn chances(estimate: Estimate, move: Move) -> List<Chance> {
  outcomes = estimate.outcomes(move)
  endings.filter(outcome => outcomes.has(outcome)).map(outcome => Chance {
    outcome,
    percent: percent(outcomes.count(other => other == outcome), outcomes.size),
  })
}

fn percent(part: Int, whole: Int) -> Int {
  require 0 < part <= whole

  // Rounding never passes a gamble off as a sure thing, or a long shot as hopeless.
  claim (result == 100) == (part == whole) and result > 0

  // From 1% to 99%, it's the nearest whole percent.
  claim if whole <= 100 * part <= 99 * whole { 2 * (result * whole - 100 * part).abs() <= whole }

  // Beyond those, a long shot is 1%, and all but a sure thing is 99%.
  claim if 100 * part < whole { result == 1 }
  claim if 99 * whole < 100 * part and part < whole { result == 99 }

  if part == whole { 100 } else { ((200 * part + whole) / (2 * whole)).clamp(1, 99) }
}

// What the rival says that one of your hidden children weighs.
pub data Hunch { uncle: Uncle, seat: Seat, weight: Int }

// These are made from your sight. If the rival counted its own secret cards aloud, you could work
// them out from what it said.
pub fn hunches(yours: Sight) -> List<Hunch> {
  sight = yours.across_the_lawn()
  estimate = Estimate(sight)
  var found = List<Hunch>()
  for at, plank in sight.planks {
    for rider in plank.riders.filter(rider => rider.child is none) {
      found.push(Hunch {
        uncle: plank.uncle,
        seat: rider.seat,
        weight: estimate.weight_in(at, rider.seat),
      })
    }
  }

  found
}
