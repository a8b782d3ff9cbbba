// What the rival says of your hidden children. It counts as an onlooker would, since if it counted
// its own secret cards aloud, you could work them out from what it said.
import ./family { Child, Team, Uncle }
import ./plank { Plank, Rider, Seat }
import ./round { Round, plank_count }
import ./sight { PlankSight, Sight, differ_only_under_blankets, keeps_secrets, looks_like }
import ./suspects { Blanket, blankets, is_light_enough, line_ups, seen_lift, sent_back }

part proofs/hunches

pub data Hunch { uncle: Uncle, seat: Seat, weight: Int }

pub fn said_aloud(round: Round) -> List<Hunch> {
  // It never says a weight that would have raised the uncle, with a 1 under any other blanket.
  claim every hunch in result {
    any plank in round.planks { plank.uncle == hunch.uncle and leaves_down(plank, hunch) }
  }

  sight = Sight(round, none)
  found = count_aloud(sight)
  prove every hunch in found {
    every at in 0..plank_count {
      if sight.planks[at].is_in_play() and could_weigh(sight.planks[at], hunch.seat, hunch.weight) {
        leaves_down(round.planks[at], hunch)
      }
    }
  } by {
    lighter_leaves_down(round.planks[at], sight.planks[at], hunch)
  }

  found
}

spec fn leaves_down(plank: Plank, hunch: Hunch) -> Bool {
  lift_with(plank.riders, hunch) < plank.uncle.load
}

spec fn lift_with(riders: [Rider], hunch: Hunch) -> Int {
  riders.sum(rider => if not rider.is_hidden {
    rider.child.weight * rider.seat
  } else if rider.seat == hunch.seat {
    hunch.weight * rider.seat
  } else {
    rider.seat
  })
}

// Swap the children in either hand, or under any blankets, and the rival says just the same.
pub proof fn gives_nothing_away(round: Round, swapped: Round) {
  require round.mover() is not none
  require every team: Team {
    round.side(team).hand.size == swapped.side(team).hand.size
      and round.side(team).blankets == swapped.side(team).blankets
  }

  require every at in 0..plank_count {
    differ_only_under_blankets(round.planks[at], swapped.planks[at], none)
  }

  claim said_aloud(round) == said_aloud(swapped)

  keeps_secrets(round, swapped, none)
}

// One way to fill one team's blankets. `cards` has a bit for each of its children, and `lifts` has
// what it adds to each plank.
data Filling { children: List<Child>, cards: u32, lifts: [Int; plank_count] }

// A way to fill red's blankets, which are yours, and how many ways to fill blue's go with it.
data Ways { red: List<Child>, count: Size }

// Four blankets can be filled in 73,440 ways, but one team's in only 306. So each team's fillings
// are listed, and their pairs are only counted.
fn count_aloud(sight: Sight) -> List<Hunch> {
  claim every hunch in result { is_sensible(sight, hunch) }

  red = blankets_of(sight, :red)
  blue = fillings(sight, :blue, blankets_of(sight, :blue))
  all_ways = fillings(sight, :red, red)
    .map(filling => Ways { red: filling.children, count: count_beside(filling, blue, sight) })

  var found = List<Hunch>()
  for place, blanket in red {
    plank = sight.planks[blanket.plank]
    weight = average_under(all_ways, place)
    prove could_weigh(plank, blanket.seat, weight)
    found.push(Hunch { uncle: plank.uncle, seat: blanket.seat, weight })
  }

  found
}

fn blankets_of(sight: Sight, team: Team) -> List<Blanket> {
  claim every blanket in result { has_blanket(sight.planks[blanket.plank]) }

  blankets(sight).filter(blanket => blanket.team == team)
}

// The team's line-ups that leave no more sent-back children in its hand than it holds.
fn fillings(sight: Sight, team: Team, covered: [Blanket]) -> List<Filling> {
  claim every filling in result { are_light_enough(sight, covered, filling.children) }

  returned = sent_back(sight, team)
  hand_size = sight.holding(team).children
  line_ups(sight, covered)
    .filter(line_up => returned.count(child => not line_up.has(child)) <= hand_size)
    .map(line_up => filling_of(line_up, covered))
}

fn filling_of(children: [Child], covered: [Blanket]) -> Filling {
  claim result.children == children

  var filling = Filling { children, cards: 0, lifts: [0; plank_count] }
  for place, child in children {
    filling.cards |= u32(1) << Int(child)
    filling.lifts[covered[place].plank] += child.weight * covered[place].seat
  }

  filling
}

// How many of blue's fillings share no child with red's, and would raise no uncle who's down.
fn count_beside(red: Filling, blue: [Filling], sight: Sight) -> Size {
  // An uncle who has risen has no shortfall, and no blankets to add to his plank.
  room = List.filled_by(plank_count, at => max(sight.planks[at].shortfall(), 1) - red.lifts[at])
  blue.count(
    other => (other.cards & red.cards) == 0
      and other.lifts[0] < room[0]
      and other.lifts[1] < room[1]
      and other.lifts[2] < room[2]
  )
}

// The average weight under one of your blankets, to the nearest whole number.
fn average_under(all_ways: [Ways], place: Int) -> Int {
  require every ways in all_ways { 0 <= place < ways.red.size }

  // It's within half of the average, and a half rounds up.
  spec size = all_ways.sum(ways => Int(ways.count))
  spec weights = all_ways.sum(ways => ways.count * ways.red[place].weight)
  claim (2 * result - 1) * size <= 2 * weights < (2 * result + 1) * size
  claim any ways in all_ways { ways.red[place].weight >= result }

  count = all_ways.sum(ways => Int(ways.count))
  total = all_ways.sum(ways => ways.count * ways.red[place].weight)
  average = (2 * total + count) / (2 * count)
  proof total_is_bounded(all_ways, place, average - 1)
  average
}
