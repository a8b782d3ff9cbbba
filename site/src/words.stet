// The sentences that the page says about the game.
import ./family { Team }
import ./picnic { Picnic }
import ./rival { Captain }
import ./sight { PlankSight }

pub fn name_of(team: Team, captain: Captain) -> Text {
  if team == :you { "You" } else { captain.title }
}

pub fn seat_label(plank: PlankSight, seat: Int, captain: Captain) -> Text {
  place = "Uncle {plank.uncle.title}, seat {seat}"
  rider = plank.rider_in(seat) else return place
  whose = if rider.team == :you { "your" } else { "{captain.title}'s" }
  child = rider.child else return "{place}: {whose} hidden child"
  "{place}: {whose} {child.title}, weight {child.weight}"
}

pub fn round_summary(picnic: Picnic, captain: Captain) -> Text {
  (yours, rivals) = (picnic.round.score(:you), picnic.round.score(:rival))
  "{picnic.course.title} is over. You scored {yours}, and {captain.title} scored {rivals}."
}

pub fn lift(plank: PlankSight, team: Team, captain: Captain) -> Text {
  (name, known) = (name_of(team, captain), plank.known_lift(team))
  if not plank.has_secrets(team) { return "{name} {known}" }
  if known == 0 { "{name} ?" } else { "{name} {known} + ?" }
}

pub fn standing(plank: PlankSight, captain: Captain) -> Text {
  match plank.outcome {
    :open if plank.has_secrets(:rival) => "Less than {plank.shortfall()} to go"
    :open => "{plank.shortfall()} to go"
    :won(team) => "{name_of(team, captain)} won him!"
    :tied => "A tie. Nobody wins."
    :stuck => "He won't budge."
  }
}
