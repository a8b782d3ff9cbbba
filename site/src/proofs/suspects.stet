// The lemmas which show that every line-up is listed, and that the truth is never ruled out.
part of suspects

spec fn is_one_longer(line_up: [Child], shorter: [List<Child>], suspects: [Child]) -> Bool {
  last = line_up.last() else return false
  so_far = line_up[..line_up.size - 1]
  (any other in shorter { other == so_far }) and suspects.has(last) and not so_far.has(last)
}

proof fn line_up_grows(
  line_up: List<Child>,
  found: [List<Child>],
  suspects: [Child],
  covered: [Blanket],
  at: Int,
  sight: Sight,
) {
  require 0 <= at < covered.size
  require every so_far: List<Child> {
    found.has(so_far) == is_line_up(so_far, covered[..at], sight)
  }

  require every child: Child { suspects.has(child) == fits_under(sight, covered[at], child) }
  claim is_one_longer(line_up, found, suspects) == is_line_up(line_up, covered[..at + 1], sight)
}

pub spec fn is_sight_of(round: Round, sight: Sight) -> Bool {
  has_no_doubles(round)
    and has_true_record(round)
    and (if sight.viewer is some(team) { sight.hand == round.side(team).hand })
    and (every team: Team { sight.holding(team).children == round.side(team).hand.size })
    and every at in 0..plank_count { looks_like(round.planks[at], sight.planks[at], sight.viewer) }
}

pub spec fn blanket_over(rider: Rider, plank: PlankIndex) -> Blanket {
  Blanket { plank, team: rider.team, seat: rider.seat, turn: rider.turn }
}

// Whoever is on an open plank is light enough to be there.
pub proof fn rider_is_light_enough(plank: Plank, sight: Sight, at: PlankIndex, place: Int) {
  require looks_like(plank, sight.planks[at], sight.viewer) and plank.outcome == :open
  require 0 <= place < plank.riders.size

  spec rider = plank.riders[place]
  claim is_light_enough(sight, blanket_over(rider, at), rider.child)
}

// A child who really is under a blanket is a suspect there.
pub proof fn hidden_is_suspected(round: Round, sight: Sight, at: PlankIndex, place: Int) {
  require is_sight_of(round, sight) and 0 <= place < round.planks[at].riders.size
  require sight.planks[at].riders[place].child is none

  spec rider = round.planks[at].riders[place]
  claim is_suspect(sight, rider.team, rider.child, rider.turn)

  sits_in_one_place(round, at, rider)
  prove every other in 0..plank_count {
    every spot, seen in sight.planks[other].riders {
      if seen.child == rider.child {
        seen.team == rider.team
          and sight.planks[other].outcome.sends_back(rider.team)
          and every earlier in sight.planks[other].riders { earlier.turn < rider.turn }
      }
    }
  } by {
    if seen.child == rider.child { sat_there_earlier(round, at, place, other, spot) }
  }
}

// Wherever else a child who's on an open plank has sat, they were sent back before they sat here.
proof fn sat_there_earlier(round: Round, at: PlankIndex, place: Int, other: PlankIndex, spot: Int) {
  require has_no_doubles(round) and has_true_record(round) and round.planks[at].outcome == :open
  require 0 <= place < round.planks[at].riders.size and 0 <= spot < round.planks[other].riders.size
  require round.planks[other].riders[spot].child == round.planks[at].riders[place].child

  spec rider = round.planks[at].riders[place]
  claim round.planks[other].riders[spot].team == rider.team
  claim if other == at { spot == place } else { round.planks[other].outcome.sends_back(rider.team) }
  claim if other != at {
    every earlier in round.planks[other].riders { earlier.turn < rider.turn }
  }

  sits_in_one_place(round, at, rider)
  same = round.planks[other].riders[spot]
  prove copies(round, same.team, rider.child) >= 1 and copies(round, rider.team, rider.child) >= 1
}

pub proof fn is_held_unless_hidden(round: Round, sight: Sight, team: Team, child: Child) {
  require is_sight_of(round, sight) and was_sent_back(sight, team, child, now)
  require every at in 0..plank_count {
    every place, rider in round.planks[at].riders {
      if rider.child == child { sight.planks[at].riders[place].child == child }
    }
  }

  claim round.side(team).hand.has(child)

  if not sight.hand.has(child) {
    prove copies(round, team, child) >= 1
    is_held_unless_seated(round, team, child)
  }
}
