// The sentences that the page says about the game.
import ./family { Team, Uncle }
import ./odds { Chance, Hunch }
import ./picnic { Picnic }
import ./plank { Outcome }
import ./rival { Captain }
import ./round { Move }
import ./scene { SeenMove }
import ./sight { PlankSight, Spotted }

pub fn name_of(team: Team, captain: Captain) -> Text {
  if team == :you { "You" } else { captain.title }
}

pub fn seat_label(plank: PlankSight, seat: Int, captain: Captain) -> Text {
  place = "Uncle {plank.uncle.title}, seat {seat}"
  rider = plank.rider_in(seat) else return place
  whose = if rider.team == :you { "your" } else { "{captain.title}'s" }
  child = rider.child else return "{place}: {whose} hidden child"
  "{place}: {whose} {child.title}, weight {child.weight}"
}

pub fn round_summary(picnic: Picnic, captain: Captain) -> Text {
  (yours, rivals) = (picnic.round.score(:you), picnic.round.score(:rival))
  has_run_out = picnic.round.planks.any(plank => plank.outcome == :open)
  reason = if has_run_out { ": both teams are out of children" } else { "" }
  "{picnic.course.title} is over{reason}. You scored {yours}, and {captain.title} scored {rivals}."
}

pub fn lift(plank: PlankSight, team: Team, captain: Captain) -> Text {
  (name, known) = (name_of(team, captain), plank.known_lift(team))
  if not plank.has_secrets(team) { return "{name} {known}" }
  if known == 0 { "{name} ?" } else { "{name} {known} + ?" }
}

pub fn standing(plank: PlankSight, captain: Captain) -> Text {
  match plank.outcome {
    :open if plank.is_round_over => "Nobody lifted him."
    :open if plank.has_secrets(:rival) => "Less than {plank.shortfall()} to go"
    :open => "{plank.shortfall()} to go"
    :won(team) => "{name_of(team, captain)} won him!"
    :tied => "A tie. Nobody wins."
    :stuck => "He won't budge."
  }
}

pub fn seating(move: SeenMove, captain: Captain) -> Text {
  Spotted { team, seat, is_hidden, .. } = move.rider
  who = "{name_of(team, captain)} {if is_hidden { "hid" } else { "sat" }}"
  place = "on {move.plank.uncle.title}'s plank"
  child = move.rider.child else return "{who} someone {place}, in seat {seat}."
  "{who} {child.title} {place}: {child.weight}×{seat}={child.weight * seat}."
}

// How a settled plank ended.
pub fn ending(plank: PlankSight, captain: Captain) -> Text {
  uncle = plank.uncle.title
  if plank.outcome == :stuck {
    return "It's full, and {uncle} won't budge. Everyone goes back."
  }

  :won(winner) = plank.outcome else return "{uncle} rose on a tie. Everyone goes back."
  loser = winner.other()
  margin = "{plank.known_lift(winner)} to {plank.known_lift(loser)}"
  verdict = "{name_of(winner, captain)} won {uncle}, {margin}."
  returned = plank.riders.count(rider => rider.team == loser)
  if returned == 0 { return verdict }
  "{verdict} {name_of(loser, captain)} got {returned.with_noun("child", "children")} back."
}

fn short_name(outcome: Outcome, viewer: Team) -> Str {
  match outcome {
    :won(winner) => if winner == viewer { "win" } else { "lose" }
    :tied => "tie"
    :stuck => "full"
    :open => "open"
  }
}

pub fn forecast(chance: Chance, viewer: Team) -> Text {
  name = short_name(chance.outcome, viewer)
  if chance.is_sure { return name }
  if chance.outcome == :stuck { "may fill" } else { "may {name}" }
}

pub fn boast(hunch: Hunch) -> Text {
  "“Seat {hunch.seat} on {hunch.uncle.title}'s plank? About {hunch.weight}, I'd say.”"
}

pub fn verdict(picnic: Picnic, captain: Captain) -> Text {
  match picnic.ahead() {
    some(:you) => "You win the picnic!"
    some(:rival) => "{captain.title} wins the picnic."
    none => "The picnic is a draw."
  }
}

pub fn advice(move: Move, uncle: Uncle) -> Text {
  verb = if move.is_hidden { "hide" } else { "put" }
  "Grandma would {verb} {move.child.title} in seat {move.seat} of {uncle.title}'s plank."
}

pub fn invitation(is_first_move: Bool = false) -> Text {
  if is_first_move {
    return "Pick a child, and then a seat. Weight × seat lifts the uncle."
  }

  "Your turn. Pick a child, and then a seat."
}
