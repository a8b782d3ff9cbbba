// Who is known to be in a hand, because a plank sent them back. It's worked out from a Sight, so it
// can't give away who's under a blanket.
import ./family { Child, Team }
import ./picnic { Picnic }
import ./plank { Plank, Rider }
import ./round {
  PlankIndex, Round, copies, has_no_doubles, has_true_record, held_was_sent_back,
  is_held_unless_seated, plank_count, sits_in_one_place,
}
import ./sight { PlankSight, Sight, Spotted, looks_like, seated_owner }

part proofs/got_back

// They come in the deck's order.
pub fn known_in_hand(sight: Sight, team: Team) -> List<Child> {
  claim every later in 0..result.size {
    every earlier in 0..later { Int(result[earlier]) < Int(result[later]) }
  }

  Child.all.filter(
    child => came_back(sight, team, child) and not could_be_hidden(sight, team, child)
  )
}

// A card for each child in the hand. Those that are known come first, and none is a card's back.
pub fn row_of(sight: Sight, team: Team) -> List<Child?> {
  known = known_in_hand(sight, team)
  List.filled_by(sight.holding(team).children, at => known.get(at))
}

// In any picnic that can be reached, a row has a card for each child in the hand. It starts with
// all who are known, and each of those is in that hand, having sat on a plank that sent them back.
pub proof fn row_is_true(picnic: Picnic, viewer: Team?, team: Team) {
  spec hand = picnic.round.side(team).hand
  spec known = known_in_hand(Sight(picnic.round, viewer), team)
  spec row = row_of(Sight(picnic.round, viewer), team)
  claim row.size == hand.size and known.size <= row.size
  claim every at, card in row {
    if at < known.size { card == known[at] } else { card is none }
  }

  claim every child in known { hand.has(child) and was_returned(picnic.round, team, child) }

  sight = Sight(picnic.round, viewer)
  prove every child in known { hand.has(child) and was_returned(picnic.round, team, child) } by {
    known_is_held(picnic.round, sight, team, child)
  }

  pigeonhole(known, child => child, hand)
}

// If the viewer can see all of a team's riders, everyone who came back and is in its hand is known.
pub proof fn nobody_is_forgotten(picnic: Picnic, viewer: Team?, team: Team, child: Child) {
  require picnic.round.side(team).hand.has(child) and was_returned(picnic.round, team, child)
  require every plank in Sight(picnic.round, viewer).planks { not plank.has_secrets(team) }
  claim known_in_hand(Sight(picnic.round, viewer), team).has(child)

  sight = Sight(picnic.round, viewer)
  held_came_back(picnic.round, sight, team, child)
  prove not could_be_hidden(sight, team, child)
}

// The child sat for this team on a plank that was lost, tied or full.
spec fn was_returned(round: Round, team: Team, child: Child) -> Bool {
  any plank in round.planks {
    (plank.outcome is :tied | :stuck or plank.outcome == :won(team.other()))
      and any rider in plank.riders { rider.child == child and rider.team == team }
  }
}

// The child has been seen to sit for this team, and only on planks that sent them back.
pub fn came_back(sight: Sight, team: Team, child: Child) -> Bool {
  seated_owner(sight.planks, child) == team
    and sight.planks.all(plank => not plank.shows(child) or plank.outcome.sends_back(team))
}

fn could_be_hidden(sight: Sight, team: Team, child: Child) -> Bool {
  sight.planks.any(
    plank => plank.riders.any(
      rider => rider.child is none
        and rider.team == team
        and could_be_under(sight, plank, rider, child)
    )
  )
}

// The child hasn't been seen since this blanket went down, and is light enough to be under it.
pub fn could_be_under(sight: Sight, plank: PlankSight, blanket: Spotted, child: Child) -> Bool {
  was_back_before(sight, child, blanket.turn)
    and least_lift(plank, blanket.seat, child) < plank.uncle.load
}

fn was_back_before(sight: Sight, child: Child, turn: Int) -> Bool {
  sight.planks.all(plank => not plank.shows(child) or plank.riders.all(rider => rider.turn < turn))
}

// The plank's lift with this child under the blanket in this seat, and a 1 under any other.
fn least_lift(plank: PlankSight, seat: Int, child: Child) -> Int {
  plank.riders.sum(
    rider => rider.lift() else if rider.seat == seat { child.weight * seat } else { rider.seat }
  )
}
