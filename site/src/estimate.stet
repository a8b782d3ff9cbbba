// Card counting: what a team can work out about the children under the other team's blankets.
import ./family { Child, Team }
import ./plank { Outcome, Plank, Rider }
import ./round { Move, PlankIndex, plank_count }
import ./sight { Sight, Spotted, is_unseen, was_sent_back }

// One way that things could be. `in_hand` has the children that the other team must then hold.
pub data Guess { planks: [Plank; plank_count], in_hand: List<Child> }

// Every guess that fits what the team has seen. They're taken to be equally likely.
pub type Estimate { team: Team, pub readonly guesses: List<Guess> }

pub fn Estimate.new(sight: Sight) -> Estimate {
  sent_back = sight.sent_back_before(Int.max_value())
  guesses = line_ups(sight).filter_map(line_up => try_out(sight, line_up, sent_back))
  Estimate { team: sight.team, guesses }
}

// A line-up names a different child for each blanket, in the order of the planks' riders.
fn line_ups(sight: Sight) -> List<List<Child>> {
  claim every line_up: List<Child> {
    result.has(line_up) == is_line_up(line_up, blankets(sight), sight)
  }

  claim result.all_distinct(line_up => line_up)

  var found: List<List<Child>> = [[]]
  covered = sight.planks.flat_map(plank => plank.riders.filter(rider => rider.child is none))
  prove covered == blankets(sight)
  for at, rider in covered {
    invariant every line_up: List<Child> {
      found.has(line_up) == is_line_up(line_up, covered[..at], sight)
    }

    invariant found.all_distinct(line_up => line_up)

    suspects = sight.unseen() + sight.sent_back_before(rider.turn)
    prove every line_up: List<Child> {
      is_one_longer(line_up, found, suspects) == is_line_up(line_up, covered[..at + 1], sight)
    } by {
      line_up_grows(line_up, found, suspects, covered, at, sight)
    }

    found = lengthen(found, suspects)
  }

  found
}

// Each way to add one of the suspects to one of these line-ups that doesn't have them yet.
fn lengthen(found: [List<Child>], suspects: [Child]) -> List<List<Child>> {
  proved require found.all_distinct(line_up => line_up) and suspects.all_distinct(child => child)
  claim every line_up: List<Child> {
    result.has(line_up) == is_one_longer(line_up, found, suspects)
  }

  claim result.all_distinct(line_up => line_up)

  var longer = List<List<Child>>()
  for at, so_far in found {
    invariant every line_up: List<Child> {
      longer.has(line_up) == is_one_longer(line_up, found[..at], suspects)
    }

    invariant longer.all_distinct(line_up => line_up)

    for place, child in suspects {
      invariant every line_up: List<Child> {
        longer.has(line_up)
          == (is_one_longer(line_up, found[..at], suspects)
            or is_one_longer(line_up, [so_far], suspects[..place]))
      }

      invariant longer.all_distinct(line_up => line_up)

      if not so_far.has(child) { longer.push(so_far + [child]) }
    }
  }

  longer
}

spec fn is_one_longer(line_up: [Child], shorter: [List<Child>], suspects: [Child]) -> Bool {
  last = line_up.last() else return false
  so_far = line_up[..line_up.size - 1]
  (any other in shorter { other == so_far }) and suspects.has(last) and not so_far.has(last)
}

proof fn line_up_grows(
  line_up: List<Child>,
  found: [List<Child>],
  suspects: [Child],
  covered: [Spotted],
  at: Int,
  sight: Sight,
) {
  require 0 <= at < covered.size
  require every so_far: List<Child> {
    found.has(so_far) == is_line_up(so_far, covered[..at], sight)
  }

  require every child: Child {
    suspects.has(child) == is_suspect(sight, child, covered[at].turn)
  }

  claim is_one_longer(line_up, found, suspects) == is_line_up(line_up, covered[..at + 1], sight)

  if line_up.last() is some(last) {
    so_far = line_up[..line_up.size - 1]
    prove found.has(so_far) == is_line_up(so_far, covered[..at], sight)
    prove is_line_up(line_up, covered[..at + 1], sight)
      == (is_line_up(so_far, covered[..at], sight)
        and is_suspect(sight, last, covered[at].turn)
        and not so_far.has(last))
  }
}

spec fn blankets(sight: Sight) -> [Spotted] {
  sight.planks.flat_map(plank => plank.riders.filter(rider => rider.child is none))
}

spec fn is_line_up(line_up: [Child], covered: [Spotted], sight: Sight) -> Bool {
  line_up.size == covered.size
    and line_up.all_distinct(child => child)
    and every at, child in line_up { is_suspect(sight, child, covered[at].turn) }
}

spec fn is_suspect(sight: Sight, child: Child, turn: Int) -> Bool {
  opaque
  is_unseen(sight, child) or was_sent_back(sight, child, turn)
}

// Returns none if the line-up can't be right, as when it would have raised an uncle who's down.
fn try_out(sight: Sight, line_up: [Child], sent_back: [Child]) -> Guess? {
  var planks = [
    Plank(sight.planks[0].uncle),
    Plank(sight.planks[1].uncle),
    Plank(sight.planks[2].uncle),
  ]
  var waiting = line_up.reversed()
  for at, seen in sight.planks {
    for rider in seen.riders {
      if not planks[at].is_free(rider.seat) { return none }
      child = rider.child else waiting.pop() else panic("a blanket has no suspect")
      planks[at].seat(Rider { child, team: rider.team, seat: rider.seat })
    }

    if planks[at].outcome != seen.outcome { return none }
  }

  in_hand = sent_back.filter(child => not line_up.has(child))
  if in_hand.size > sight.other_hand_size { return none }
  Guess { planks, in_hand }
}

// The average weight of the child in this seat over all the guesses, to the nearest whole number.
pub fn Estimate.weight_in(self, plank: PlankIndex, seat: Int) -> Int {
  total = @guesses.sum(guess => guess.planks[plank].riders.sum(rider => if rider.seat == seat {
    rider.child.weight
  } else {
    0
  }))

  (2 * total + @guesses.size) / (2 * @guesses.size)
}

// What this move would do to its plank, under each guess. It's empty if the seat isn't free.
pub fn Estimate.outcomes(self, move: Move) -> List<Outcome> {
  @guesses.filter_map(guess => {
    var plank = copy guess.planks[move.plank]
    if not plank.is_free(move.seat) { return none }
    plank.seat(move.rider(@team, 0))
    plank.outcome
  })
}
