// Who is known to be in a hand, because a plank sent them back. It's worked out from a Sight, so it
// can't give away who's under a blanket.
import ./family { Child, Team }
import ./picnic { Picnic }
import ./round { PlankIndex, Round, copies, held_was_sent_back, plank_count }
import ./sight { Sight, is_seen_with, is_unseen }
import ./suspects {
  Blanket, blanket_over, blankets, blankets_on, could_be_under, hidden_is_suspected,
  is_held_unless_hidden, is_sight_of, now, rider_is_light_enough, sent_back, was_sent_back,
}

part proofs/got_back

// They come in the deck's order.
fn known_in_hand(sight: Sight, team: Team) -> List<Child> {
  claim every later in 0..result.size {
    every earlier in 0..later { Int(result[earlier]) < Int(result[later]) }
  }

  covered = blankets(sight)
  sent_back(sight, team).filter(child => not could_be_hidden(sight, covered, child))
}

fn could_be_hidden(sight: Sight, covered: [Blanket], child: Child) -> Bool {
  covered.any(blanket => could_be_under(sight, blanket, child))
}

// A card for each child in the hand. Those that are known come first, and none is a card's back.
pub fn row_of(sight: Sight, team: Team) -> List<Child?> {
  known = known_in_hand(sight, team)
  List.filled_by(sight.holding(team).children, at => known.get(at))
}

// In any picnic that can be reached, a row has a card for each child in the hand. It starts with
// all who are known, and each of those is in that hand, having sat on a plank that sent them back.
pub proof fn row_is_true(picnic: Picnic, viewer: Team?, team: Team) {
  spec hand = picnic.round.side(team).hand
  spec known = known_in_hand(Sight(picnic.round, viewer), team)
  spec row = row_of(Sight(picnic.round, viewer), team)
  claim row.size == hand.size and known.size <= row.size
  claim every at, card in row {
    if at < known.size { card == known[at] } else { card is none }
  }

  claim every child in known { hand.has(child) and was_returned(picnic.round, team, child) }

  sight = Sight(picnic.round, viewer)
  prove every child in known { hand.has(child) and was_returned(picnic.round, team, child) } by {
    known_is_held(picnic.round, sight, team, child)
  }

  pigeonhole(known, child => child, hand)
}

// If the viewer can see all of a team's riders, everyone who came back and is in its hand is known.
pub proof fn nobody_is_forgotten(picnic: Picnic, viewer: Team?, team: Team, child: Child) {
  require picnic.round.side(team).hand.has(child) and was_returned(picnic.round, team, child)
  require every plank in Sight(picnic.round, viewer).planks { not plank.has_secrets(team) }
  claim known_in_hand(Sight(picnic.round, viewer), team).has(child)

  sight = Sight(picnic.round, viewer)
  held_came_back(picnic.round, sight, team, child)
  stays_face_up(sight, team, child)
}

// The child sat for this team on a plank that was lost, tied or full.
spec fn was_returned(round: Round, team: Team, child: Child) -> Bool {
  any plank in round.planks {
    (plank.outcome is :tied | :stuck or plank.outcome == :won(team.other()))
      and any rider in plank.riders { rider.child == child and rider.team == team }
  }
}
