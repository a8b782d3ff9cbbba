// The tags on a seat, which the page takes from a team's estimate.
import ./estimate { Estimate, could_end, ending_is_foreseen }
import ./family { Team }
import ./picnic { Picnic }
import ./plank { Outcome }
import ./round { Move }
import ./sight { Sight }

// A seat's tag. It's sure if the move ends this way whoever could be under the blankets.
pub data Chance { outcome: Outcome, is_sure: Bool }

fn endings(team: Team) -> List<Outcome> { [:won(team), :won(team.other()), :tied, :stuck] }

// Each way in which this move might settle its plank.
pub fn chances(estimate: Estimate, move: Move) -> List<Chance> {
  // There's a tag for each ending that the cards allow, in this order, and none for staying open.
  spec order = [Outcome.won(estimate.team), :won(estimate.team.other()), :tied, :stuck]
  claim result.map(chance => chance.outcome)
    == order.filter(ending => could_end(estimate, move, ending))

  // It's sure just if the cards allow nothing else, not even staying open.
  claim every chance in result {
    chance.is_sure == every other: Outcome {
      other == chance.outcome or not could_end(estimate, move, other)
    }
  }

  outcomes = estimate.outcomes(move)
  endings(estimate.team)
    .filter(outcome => outcomes.has(outcome))
    .map(outcome => Chance { outcome, is_sure: outcomes.all(other => other == outcome) })
}

// For either team, a sure tag always comes true, and a move never settles a plank in a way that it
// had no tag for.
pub proof fn tags_never_mislead(picnic: Picnic, team: Team, move: Move) {
  require picnic.round.allows(team, move)

  spec tags = chances(Estimate(Sight(picnic.round, team)), move)
  spec ending = picnic.round.after(team, move).planks[move.plank].outcome
  claim every tag in tags {
    if tag.is_sure { tag.outcome == ending }
  }

  claim ending == :open or any tag in tags { tag.outcome == ending }

  ending_is_foreseen(picnic, team, move)
}
