// Who might be under the other team's blankets, going by the cards alone.
import ./family { Child }
import ./sight { Sight, Spotted, TeamSight, is_unseen, was_sent_back }

// Whether this child might be under a blanket that went down on this turn.
pub spec fn is_suspect(sight: TeamSight, child: Child, turn: Int) -> Bool {
  opaque
  is_unseen(sight, child) or was_sent_back(sight, child, turn)
}

// The riders that the team can't see.
pub spec fn blankets(sight: TeamSight) -> [Spotted] {
  sight.planks.flat_map(plank => plank.riders.filter(rider => rider.child is none))
}

// A line-up names a different child for each blanket, in the order of the planks' riders.
pub spec fn is_line_up(line_up: [Child], covered: [Spotted], sight: TeamSight) -> Bool {
  line_up.size == covered.size
    and line_up.all_distinct(child => child)
    and every at, child in line_up { is_suspect(sight, child, covered[at].turn) }
}

pub fn line_ups(sight: TeamSight) -> List<List<Child>> {
  claim every line_up: List<Child> {
    result.has(line_up) == is_line_up(line_up, blankets(sight), sight)
  }

  claim result.all_distinct(line_up => line_up)

  var found: List<List<Child>> = [[]]
  covered = sight.planks.flat_map(plank => plank.riders.filter(rider => rider.child is none))
  for at, rider in covered {
    invariant every line_up: List<Child> {
      found.has(line_up) == is_line_up(line_up, covered[..at], sight)
    }

    suspects = sight.unseen() + sight.sent_back_before(rider.turn)
    prove every line_up: List<Child> {
      is_one_longer(line_up, found, suspects) == is_line_up(line_up, covered[..at + 1], sight)
    } by {
      line_up_grows(line_up, found, suspects, covered, at, sight)
    }

    found = lengthen(found, suspects)
  }

  found
}

// Each way to add one of the suspects to one of these line-ups that doesn't have them yet.
pub fn lengthen(found: [List<Child>], suspects: [Child]) -> List<List<Child>> {
  proved require found.all_distinct(line_up => line_up) and suspects.all_distinct(child => child)
  claim every line_up: List<Child> {
    result.has(line_up) == is_one_longer(line_up, found, suspects)
  }

  claim result.all_distinct(line_up => line_up)

  var longer = List<List<Child>>()
  for at, so_far in found {
    for place, child in suspects {
      invariant every line_up: List<Child> {
        longer.has(line_up)
          == (is_one_longer(line_up, found[..at], suspects)
            or is_one_longer(line_up, [so_far], suspects[..place]))
      }

      invariant longer.all_distinct(line_up => line_up)

      if not so_far.has(child) { longer.push(so_far + [child]) }
    }
  }

  longer
}

spec fn is_one_longer(line_up: [Child], shorter: [List<Child>], suspects: [Child]) -> Bool {
  last = line_up.last() else return false
  so_far = line_up[..line_up.size - 1]
  (any other in shorter { other == so_far }) and suspects.has(last) and not so_far.has(last)
}

proof fn line_up_grows(
  line_up: List<Child>,
  found: [List<Child>],
  suspects: [Child],
  covered: [Spotted],
  at: Int,
  sight: TeamSight,
) {
  require 0 <= at < covered.size
  require every so_far: List<Child> {
    found.has(so_far) == is_line_up(so_far, covered[..at], sight)
  }

  require every child: Child {
    suspects.has(child) == is_suspect(sight, child, covered[at].turn)
  }

  claim is_one_longer(line_up, found, suspects) == is_line_up(line_up, covered[..at + 1], sight)
}
