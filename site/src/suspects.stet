// Who could be under a blanket, going by what one viewer can see. All card counting starts here,
// and differs only in how far it goes on:
// - got_back.stet takes each blanket by itself, which is enough to turn a card over.
// - estimate.stet seats each line-up on real planks, to find just what a player could be facing.
// - hunches.stet pairs red's line-ups with blue's, since an onlooker sees under neither's blankets.
import ./family { Child, Team }
import ./plank { Plank, Rider, Seat }
import ./round {
  PlankIndex, Round, copies, has_no_doubles, has_true_record, is_held_unless_seated, plank_count,
  sits_in_one_place,
}
import ./sight { PlankSight, Sight, is_unseen, looks_like }

part proofs/suspects

// A turn that's later than any move's.
pub const now = Int.max_value()

// A blanket that the viewer can't see under.
pub data Blanket { plank: PlankIndex, team: Team, seat: Seat, turn: Int }

// They come in the order of the planks' riders.
pub fn blankets(sight: Sight) -> List<Blanket> {
  blankets_on(sight, 0) + blankets_on(sight, 1) + blankets_on(sight, 2)
}

pub fn blankets_on(sight: Sight, plank: PlankIndex) -> List<Blanket> {
  sight.planks[plank].riders
    .filter(rider => rider.child is none)
    .map(rider => Blanket { plank, team: rider.team, seat: rider.seat, turn: rider.turn })
}

// The children who were sent back to this team before a turn, and haven't been seen since. They
// come in the deck's order.
pub fn sent_back(sight: Sight, team: Team, before: Int = now) -> List<Child> {
  claim every child: Child {
    result.has(child) == was_sent_back(sight, team, child, before)
  }

  claim every later in 0..result.size {
    every earlier in 0..later { Int(result[earlier]) < Int(result[later]) }
  }

  Child.all.filter(child => came_back_before(sight, team, child, before))
}

fn came_back_before(sight: Sight, team: Team, child: Child, turn: Int) -> Bool {
  claim result == was_sent_back(sight, team, child, turn)

  sight.owner_of(child) == team
    and sight.planks.any(plank => plank.shows(child))
    and sight.planks.all(
      plank => not plank.shows(child)
        or (plank.outcome.sends_back(team) and plank.riders.all(rider => rider.turn < turn))
    )
}

// The child has sat for this team, and wherever they've been seen, it lost before this turn.
pub spec fn was_sent_back(sight: Sight, team: Team, child: Child, turn: Int) -> Bool {
  sight.owner_of(child) == team
    and (any plank in sight.planks {
      any rider in plank.riders { rider.child == child }
    })
    and every plank in sight.planks {
      if any rider in plank.riders { rider.child == child } {
        (plank.outcome is :tied | :stuck or plank.outcome == :won(team.other()))
          and every rider in plank.riders { rider.turn < turn }
      }
    }
}

pub fn could_be_under(sight: Sight, blanket: Blanket, child: Child) -> Bool {
  claim result == fits_under(sight, blanket, child)

  (sight.owner_of(child) is none or came_back_before(sight, blanket.team, child, blanket.turn))
    and leaves_uncle_down(sight, blanket, child)
}

fn leaves_uncle_down(sight: Sight, blanket: Blanket, child: Child) -> Bool {
  claim result == is_light_enough(sight, blanket, child)

  plank = sight.planks[blanket.plank]
  least_lift(plank, blanket.seat, child) < plank.uncle.load
}

// The plank's lift with this child under the blanket in this seat, and a 1 under any other.
fn least_lift(plank: PlankSight, seat: Int, child: Child) -> Int {
  plank.riders.sum(
    rider => rider.lift() else if rider.seat == seat { child.weight * seat } else { rider.seat }
  )
}

pub spec fn fits_under(sight: Sight, blanket: Blanket, child: Child) -> Bool {
  is_suspect(sight, blanket.team, child, blanket.turn) and is_light_enough(sight, blanket, child)
}

// By the cards alone, this child might be under a blanket that the team put down on this turn.
pub spec fn is_suspect(sight: Sight, team: Team, child: Child, turn: Int) -> Bool {
  opaque
  is_unseen(sight, child) or was_sent_back(sight, team, child, turn)
}

// From under this blanket, the child might have left the uncle down.
pub spec fn is_light_enough(sight: Sight, blanket: Blanket, child: Child) -> Bool {
  opaque
  plank = sight.planks[blanket.plank]
  seen_lift(plank, blanket.seat, child.weight) < plank.uncle.load
}

// The plank's lift with this weight under the blanket in this seat, and a 1 under any other.
pub spec fn seen_lift(plank: PlankSight, seat: Int, weight: Int) -> Int {
  plank.riders.sum(rider => if rider.child is some(child) {
    child.weight * rider.seat
  } else if rider.seat == seat {
    weight * seat
  } else {
    rider.seat
  })
}

// The unseen children come first. The rival draws its guesses by their places, so another order
// would change its moves.
fn suspects_for(sight: Sight, team: Team, turn: Int) -> List<Child> {
  claim every child: Child { result.has(child) == is_suspect(sight, team, child, turn) }
  claim result.all_distinct(child => child)

  sight.unseen() + sent_back(sight, team, before: turn)
}

// Everyone for whom `could_be_under` is true.
fn suspects_under(sight: Sight, blanket: Blanket) -> List<Child> {
  claim every child: Child { result.has(child) == fits_under(sight, blanket, child) }
  claim result.all_distinct(child => child)

  suspects_for(sight, blanket.team, blanket.turn)
    .filter(child => leaves_uncle_down(sight, blanket, child))
}

// A line-up names a different child for each of these blankets.
pub spec fn is_line_up(line_up: [Child], covered: [Blanket], sight: Sight) -> Bool {
  line_up.size == covered.size
    and line_up.all_distinct(child => child)
    and every at, child in line_up { fits_under(sight, covered[at], child) }
}

pub fn line_ups(sight: Sight, covered: [Blanket]) -> List<List<Child>> {
  claim every line_up: List<Child> { result.has(line_up) == is_line_up(line_up, covered, sight) }
  claim result.all_distinct(line_up => line_up)

  var found: List<List<Child>> = [[]]
  for at, blanket in covered {
    // What's been found is every line-up for the blankets so far.
    invariant every line_up: List<Child> {
      found.has(line_up) == is_line_up(line_up, covered[..at], sight)
    }

    suspects = suspects_under(sight, blanket)
    prove every line_up: List<Child> {
      is_one_longer(line_up, found, suspects) == is_line_up(line_up, covered[..at + 1], sight)
    } by {
      line_up_grows(line_up, found, suspects, covered, at, sight)
    }

    found = lengthen(found, suspects)
  }

  found
}

// Each way to add one of the suspects to one of these line-ups that doesn't have them yet.
fn lengthen(found: [List<Child>], suspects: [Child]) -> List<List<Child>> {
  proved require found.all_distinct(line_up => line_up) and suspects.all_distinct(child => child)
  claim every line_up: List<Child> {
    result.has(line_up) == is_one_longer(line_up, found, suspects)
  }

  claim result.all_distinct(line_up => line_up)

  var longer = List<List<Child>>()
  for at, so_far in found {
    for place, child in suspects {
      invariant every line_up: List<Child> {
        longer.has(line_up)
          == (is_one_longer(line_up, found[..at], suspects)
            or is_one_longer(line_up, [so_far], suspects[..place]))
      }

      invariant longer.all_distinct(line_up => line_up)

      if not so_far.has(child) { longer.push(so_far + [child]) }
    }
  }

  longer
}
