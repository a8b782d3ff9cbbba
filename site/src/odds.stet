// What the page takes from the two teams' estimates.
import ./estimate { Estimate, could_end, ending_is_foreseen }
import ./family { Team, Uncle }
import ./picnic { Picnic }
import ./plank { Outcome, Seat }
import ./round { Move }
import ./sight { PlankSight, Sight }

// A seat's tag. It's sure if the move ends this way whoever could be under the blankets.
pub data Chance { outcome: Outcome, is_sure: Bool }

fn endings(team: Team) -> List<Outcome> { [:won(team), :won(team.other()), :tied, :stuck] }

// Each way in which this move might settle its plank.
pub fn chances(estimate: Estimate, move: Move) -> List<Chance> {
  // There's a tag for each ending that the cards allow, in this order, and none for staying open.
  spec order = [Outcome.won(estimate.team), :won(estimate.team.other()), :tied, :stuck]
  claim result.map(chance => chance.outcome)
    == order.filter(ending => could_end(estimate, move, ending))

  // It's sure just if the cards allow nothing else, not even staying open.
  claim every chance in result {
    chance.is_sure == every other: Outcome {
      other == chance.outcome or not could_end(estimate, move, other)
    }
  }

  outcomes = estimate.outcomes(move)
  endings(estimate.team)
    .filter(outcome => outcomes.has(outcome))
    .map(outcome => Chance { outcome, is_sure: outcomes.all(other => other == outcome) })
}

// For either team, a sure tag always comes true, and a move never settles a plank in a way that it
// had no tag for.
pub proof fn tags_never_mislead(picnic: Picnic, team: Team, move: Move) {
  require picnic.round.allows(team, move)

  spec tags = chances(Estimate(Sight(picnic.round, team)), move)
  spec ending = picnic.round.after(team, move).planks[move.plank].outcome
  claim every tag in tags {
    if tag.is_sure { tag.outcome == ending }
  }

  claim ending == :open or any tag in tags { tag.outcome == ending }

  ending_is_foreseen(picnic, team, move)
}

// What the rival says that one of your hidden children weighs.
pub data Hunch { uncle: Uncle, seat: Seat, weight: Int }

// These are made from your sight. If the rival counted its own secret cards aloud, you could work
// them out from what it said.
pub fn hunches(yours: Sight) -> List<Hunch> {
  // It never says a weight that would have raised the uncle, with a 1 under any other blanket.
  claim every hunch in result {
    any plank in yours.planks { plank.uncle == hunch.uncle and leaves_down(plank, hunch) }
  }

  sight = yours.across_the_lawn()
  estimate = Estimate(sight)
  var found = List<Hunch>()
  for at, plank in sight.planks {
    for rider in plank.riders.filter(rider => rider.child is none) {
      found.push(Hunch {
        uncle: plank.uncle,
        seat: rider.seat,
        weight: estimate.weight_in(at, rider.seat),
      })
    }
  }

  found
}

spec fn leaves_down(plank: PlankSight, hunch: Hunch) -> Bool {
  plank.uncle.load > plank.riders.sum(
    rider => rider.seat * if not rider.is_hidden {
      rider.child?.weight else 1
    } else if rider.seat == hunch.seat {
      hunch.weight
    } else {
      1
    }
  )
}
