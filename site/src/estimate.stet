// Card counting: what a team can work out about the children under the other team's blankets.
import ./family { Child, Team }
import ./picnic { Picnic }
import ./plank { Outcome, Plank, Rider, ends_as_foretold }
import ./round { Move, PlankIndex, Round, copies, plank_count, seated }
import ./sight { Sight, Spotted, TeamSight, looks_like }
import ./suspects {
  Blanket, blanket_over, blankets, blankets_on, hidden_is_suspected, is_held_unless_hidden,
  is_light_enough, is_line_up, is_sight_of, is_suspect, line_ups, now, rider_is_light_enough,
  sent_back, was_sent_back,
}

part proofs/estimate

// One way that things could be. `in_hand` has the children that the other team must then hold.
pub data Guess { planks: [Plank; plank_count], in_hand: List<Child> }

// Every guess that fits what the team has seen. They're taken to be equally likely.
pub type Estimate { pub readonly team: Team, pub readonly guesses: List<Guess> }

// The planks would look just as they do. Each blanket covers a different child, who's unseen or was
// sent back before it went down. The others who were sent back are in the hand, and fit there.
pub spec fn is_possible(guess: Guess, sight: TeamSight) -> Bool {
  hidden = all_secrets(guess.planks, sight)
  (every at in 0..plank_count { looks_like(guess.planks[at], sight.planks[at], sight.viewer) })
    and hidden.all_distinct(rider => rider.child)
    and (every rider in hidden { is_suspect(sight, rider.team, rider.child, rider.turn) })
    and guess.in_hand
      == sent_back(sight, sight.team().other()).filter(child => not children(hidden).has(child))
    and guess.in_hand.size <= sight.holding(sight.team().other()).children
}

// The riders of one plank whom the viewer can't see.
spec fn secrets(riders: [Rider], is_in_play: Bool, viewer: Team?) -> [Rider] {
  riders.filter(rider => rider.is_hidden and rider.team != viewer and is_in_play)
}

spec fn all_secrets(planks: [Plank; plank_count], sight: Sight) -> [Rider] {
  secrets(planks[0].riders, sight.planks[0].is_in_play(), sight.viewer)
    + secrets(planks[1].riders, sight.planks[1].is_in_play(), sight.viewer)
    + secrets(planks[2].riders, sight.planks[2].is_in_play(), sight.viewer)
}

spec fn blanket_count(sight: Sight) -> Int {
  sight.planks[0].riders.count(rider => rider.child is none)
    + sight.planks[1].riders.count(rider => rider.child is none)
    + sight.planks[2].riders.count(rider => rider.child is none)
}

spec fn children(riders: [Rider]) -> [Child] { riders.map(rider => rider.child) }

spec fn line_up_of(guess: Guess, sight: TeamSight) -> [Child] {
  opaque
  children(all_secrets(guess.planks, sight))
}

pub fn Estimate.new(sight: TeamSight) -> Estimate {
  // Every guess is possible, every possibility is a guess, and none is counted twice.
  claim every guess: Guess { result.guesses.has(guess) == is_possible(guess, sight) }
  claim result.guesses.all_distinct(guess => line_up_of(guess, sight))
  claim result.team == sight.team()

  returned = sent_back(sight, sight.team().other())
  covered = blankets(sight)
  proof blankets_are_counted(sight)
  candidates = line_ups(sight, covered)
  var guesses = List<Guess>()
  for at, line_up in candidates {
    invariant every guess: Guess {
      guesses.has(guess)
        == (fits(guess, sight, returned)
          and any tried in candidates[..at] { tried == line_up_of(guess, sight) })
    }

    prove is_line_up(line_up, covered, sight)
    if try_out(sight, line_up, returned) is some(guess) { guesses.push(guess) }
  }

  prove every guess: Guess {
    is_possible(guess, sight)
      == (fits(guess, sight, returned)
        and is_line_up(line_up_of(guess, sight), blankets(sight), sight))
  } by {
    possible_if_line_up_fits(guess, sight, returned)
  }

  prove every guess: Guess {
    if is_possible(guess, sight) { candidates.has(line_up_of(guess, sight)) }
  }

  Estimate { team: sight.team(), guesses }
}

// Card counting never rules out what's really so, in any picnic that can be reached. So there's
// always a guess for the rival to draw from.
pub proof fn truth_is_guessed(picnic: Picnic, team: Team) {
  claim any guess in Estimate(Sight(picnic.round, team)).guesses {
    guess.planks == picnic.round.planks
      and every child in guess.in_hand { picnic.round.side(team.other()).hand.has(child) }
  }

  sight = Sight(picnic.round, team)
  hidden = children(all_secrets(picnic.round.planks, sight))
  in_hand = sent_back(sight, sight.team().other()).filter(child => not hidden.has(child))
  truth = Guess { planks: picnic.round.planks, in_hand }
  truth_is_possible(picnic.round, sight, truth)
}

// Returns none if the line-up can't be right, as when it would have raised an uncle who's down.
fn try_out(sight: TeamSight, line_up: [Child], returned: [Child]) -> Guess? {
  proved require line_up.size == blanket_count(sight)
  claim every guess: Guess {
    (result == guess) == (fits(guess, sight, returned) and line_up_of(guess, sight) == line_up)
  }

  first = sight.planks[0].riders.count(rider => rider.child is none)
  second = first + sight.planks[1].riders.count(rider => rider.child is none)
  prove every guess: Guess {
    if fits(guess, sight, returned) and line_up_of(guess, sight) == line_up {
      is_filled(guess.planks[0], sight, 0, line_up[..first])
        and is_filled(guess.planks[1], sight, 1, line_up[first..second])
        and is_filled(guess.planks[2], sight, 2, line_up[second..])
    }
  } by {
    line_up_splits(guess, sight, line_up, first, second)
  }

  planks = [
    try fill(sight, 0, line_up[..first]),
    try fill(sight, 1, line_up[first..second]),
    try fill(sight, 2, line_up[second..]),
  ]
  in_hand = returned.filter(child => not line_up.has(child))
  if in_hand.size > sight.holding(sight.team().other()).children { return none }
  found = Guess { planks, in_hand }
  proof line_up_splits(found, sight, line_up, first, second)
  found
}

// One plank with these children under its blankets, or none if it wouldn't then look as it does.
fn fill(sight: TeamSight, at: PlankIndex, hidden: [Child]) -> Plank? {
  proved require hidden.size == sight.planks[at].riders.count(rider => rider.child is none)
  claim if result is some(plank) { is_filled(plank, sight, at, hidden) }
  claim every plank: Plank {
    if is_filled(plank, sight, at, hidden) { result == plank }
  }

  seen = sight.planks[at]
  var filled = Plank(seen.uncle), used = 0
  for place, rider in seen.riders {
    invariant filled.uncle == seen.uncle and filled.riders.size == place
    invariant used == seen.riders[..place].count(other => other.child is none)
    invariant every done, other in filled.riders { could_be(seen.riders[done], other) }
    invariant children(secrets(filled.riders, seen.is_in_play(), sight.viewer)) == hidden[..used]
    invariant every plank: Plank {
      if is_filled(plank, sight, at, hidden) { plank.riders[..place] == filled.riders }
    }

    Spotted { child, team, seat, is_hidden, turn } = rider
    prove every plank: Plank {
      if is_filled(plank, sight, at, hidden) {
        filled.is_free(seat)
          and (if child is none {
            used < hidden.size and plank.riders[place].child == hidden[used]
          })
      }
    } by {
      was_free(plank, filled, place)
      secret_is_next(plank, sight, at, place)
    }

    if not filled.is_free(seat) { return none }
    filled.seat(Rider { child: child else hidden[used], team, seat, is_hidden, turn })
    if child is none { used += 1 }
  }

  if filled.outcome != seen.outcome { return none }
  filled
}

// What this move would do to its plank, under each guess. It's empty if the seat isn't free.
pub fn Estimate.outcomes(self, move: Move) -> List<Outcome> {
  claim every ending: Outcome { result.has(ending) == could_end(self, move, ending) }

  @guesses.filter_map(guess => guess.planks[move.plank].outcome_with(move.rider(@team, 0)))
}

// Under some guess, the move would leave its plank like this.
pub spec fn could_end(estimate: Estimate, move: Move, ending: Outcome) -> Bool {
  any guess in estimate.guesses {
    guess.planks[move.plank].outcome_with(move.rider(estimate.team, 0)) == ending
  }
}

// What a move really does is among the endings that were foreseen, in any picnic.
pub proof fn ending_is_foreseen(picnic: Picnic, team: Team, move: Move) {
  require picnic.round.allows(team, move)

  spec ending = picnic.round.after(team, move).planks[move.plank].outcome
  claim could_end(Estimate(Sight(picnic.round, team)), move, ending)

  truth_is_guessed(picnic, team)
  ends_as_foretold(
    picnic.round.planks[move.plank],
    picnic.round.after(team, move).planks[move.plank],
    move.rider(team, 0),
    picnic.round.moves_made,
  )
}
