// The sentences that the page says about the game.
import ./family { Child, Team, Uncle }
import ./hunches { Hunch }
import ./odds { Chance }
import ./picnic { Picnic }
import ./players { Players }
import ./round { Move }
import ./sight { PlankSight, SeenMove, Spotted }

pub fn name_of(team: Team, players: Players) -> Text {
  match players {
    :against(captain) => if team == :red { "You" } else { captain.title }
    :between(pair) => pair.name_of(team)
  }
}

// Whether the page calls this team "you". Two players both go by their names.
fn is_addressed(team: Team, players: Players) -> Bool { team == :red and players is :against(_) }

// As in "your Kay" or "Poppy's Dex".
fn whose(team: Team, players: Players) -> Text {
  if is_addressed(team, players) { "your" } else { "{name_of(team, players)}'s" }
}

pub fn card_label(child: Child, owner: Team?, players: Players) -> Text {
  card = "{child.title} ({child.weight})"
  team = owner else return "{card} is unseen"
  if is_addressed(team, players) { "{card} is yours" } else { "{card} is {whose(team, players)}" }
}

pub fn got_back(children: [Child]) -> Text {
  "Got back: {children.map(child => "{child.title} {child.weight}").join(", ")}"
}

pub fn seat_label(plank: PlankSight, seat: Int, players: Players) -> Text {
  place = "Uncle {plank.uncle.title}, seat {seat}"
  rider = plank.rider_in(seat) else return place
  owner = whose(rider.team, players)
  child = rider.child else return "{place}: {owner} hidden child"
  "{place}: {owner} {child.title}, weight {child.weight}"
}

pub fn round_summary(picnic: Picnic, players: Players) -> Text {
  scores = Team.all.map(team => "{name_of(team, players)} scored {picnic.round.score(team)}")
  has_run_out = picnic.round.planks.any(plank => plank.outcome == :open)
  reason = if has_run_out { ": both teams are out of children" } else { "" }
  "{picnic.course.title} is over{reason}. {scores.join(", and ")}."
}

pub fn lift(plank: PlankSight, team: Team) -> Text {
  known = plank.known_lift(team)
  if not plank.has_secrets(team) { return "{known}" }
  if known == 0 { "?" } else { "{known} + ?" }
}

// If the uncle has been won, the winner's name goes before this.
pub fn standing(plank: PlankSight) -> Text {
  match plank.outcome {
    :open if plank.is_round_over => "Nobody lifted him."
    :open if Team.all.any(team => plank.has_secrets(team)) => "Less than {plank.shortfall()} to go"
    :open => "{plank.shortfall()} to go"
    :won(_) => "won him!"
    :tied => "A tie. Nobody wins."
    :stuck => "He won't budge."
  }
}

pub fn seating(move: SeenMove, players: Players) -> Text {
  Spotted { team, seat, is_hidden, .. } = move.rider
  who = "{name_of(team, players)} {if is_hidden { "hid" } else { "sat" }}"
  place = "on {move.plank.uncle.title}'s plank"
  child = move.rider.child else return "{who} someone {place}, in seat {seat}."
  "{who} {child.title} {place}: {child.weight}×{seat}={child.weight * seat}."
}

// How a settled plank ended.
pub fn ending(plank: PlankSight, players: Players) -> Text {
  uncle = plank.uncle.title
  if plank.outcome == :stuck {
    return "It's full, and {uncle} won't budge. Everyone goes back."
  }

  :won(winner) = plank.outcome else return "{uncle} rose on a tie. Everyone goes back."
  loser = winner.other()
  margin = "{plank.known_lift(winner)} to {plank.known_lift(loser)}"
  verdict = "{name_of(winner, players)} won {uncle}, {margin}."
  returned = plank.riders.count(rider => rider.team == loser)
  if returned == 0 { return verdict }
  "{verdict} {name_of(loser, players)} got {returned.with_noun("child", "children")} back."
}

pub fn forecast(chance: Chance, viewer: Team) -> Text {
  (sure, unsure) = match chance.outcome {
    :won(winner) => if winner == viewer { ("win", "may win") } else { ("lose", "may lose") }
    :tied => ("tie", "may tie")
    :stuck => ("full", "may fill")
    :open => panic("staying open has no tag")
  }

  if chance.is_sure { sure } else { unsure }
}

pub fn boast(hunch: Hunch) -> Text {
  "“Seat {hunch.seat} on {hunch.uncle.title}'s plank? About {hunch.weight}, I'd say.”"
}

pub fn verdict(picnic: Picnic, players: Players) -> Text {
  match picnic.ahead() {
    some(team) if is_addressed(team, players) => "You win the picnic!"
    some(team) => "{name_of(team, players)} wins the picnic."
    none => "The picnic is a draw."
  }
}

pub fn advice(move: Move, uncle: Uncle) -> Text {
  verb = if move.is_hidden { "hide" } else { "put" }
  "Grandma would {verb} {move.child.title} in seat {move.seat} of {uncle.title}'s plank."
}

pub fn hand_label(viewer: Team?, players: Players) -> Text {
  team = viewer else return "The picnic cloth"
  if is_addressed(team, players) { "Your hand" } else { "{whose(team, players)} hand" }
}

pub fn playing_on(mover: Team, players: Players) -> Text {
  verb = if is_addressed(mover.other(), players) { "have" } else { "has" }
  "{name_of(mover.other(), players)} {verb} nobody left, so {name_of(mover, players)} plays on."
}

pub fn invitation(mover: Team, players: Players, is_first_move: Bool = false) -> Text {
  if is_first_move {
    return "Pick a child, and then a seat. Weight × seat lifts the uncle."
  }

  turn = if is_addressed(mover, players) { "Your turn" } else { "{whose(mover, players)} turn" }
  "{turn}. Pick a child, and then a seat."
}
