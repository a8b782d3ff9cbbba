// The sentences that the page says about the game.
import ./family { Team }
import ./picnic { Picnic }
import ./rival { Captain }
import ./sight { PlankSight }

pub fn name_of(team: Team, captain: Captain) -> Text {
  if team == :you { "You" } else { captain.title }
}

pub fn seat_label(plank: PlankSight, seat: Int, captain: Captain) -> Text {
  place = "Uncle {plank.uncle.title}, seat {seat}"
  rider = plank.rider_in(seat) else return place
  whose = if rider.team == :you { "your" } else { "{captain.title}'s" }
  child = rider.child else return "{place}: {whose} hidden child"
  "{place}: {whose} {child.title}, weight {child.weight}"
}

pub fn round_summary(picnic: Picnic, captain: Captain) -> Text {
  (yours, rivals) = (picnic.round.score(:you), picnic.round.score(:rival))
  "{picnic.course.title} is over. You scored {yours}, and {captain.title} scored {rivals}."
}
