// The three seesaws, with a button over each seat.
import ./carrying
import ./game
import ./odds
import ./plank { Seat, seat_count }
import ./repeats
import ./round { Move, PlankIndex }
import ./seesaw { Seesaw }
import ./sight { PlankSight }
import ./sign { Sign }
import ./words

pub view Lawn() {
  <div class="lawn" class.blue-side={game.viewer == :blue}>
    for at, plank in game.sight.planks key plank.uncle {
      <section class="plank" id="plank-{at}" aria-label="Uncle {plank.uncle.title}'s seesaw">
        <Sign plank={plank} players={game.players}/>
        <div class="ride">
          <Seesaw plank={plank} hunches={game.hunches}/>
          for seat in 1..=seat_count { <SeatButton plank={plank} at={at} seat={seat}/> }
        </div>
      </section>
    }
  </div>
}

view SeatButton(plank: PlankSight, at: PlankIndex, seat: Seat) {
  // The markers and their tags climb with the plank.
  <repeats.Button
    control={:seat}
    class="plain seat-button"
    id="seat-{at}-{seat}"
    style.left="{percent_across(seesaw.pivot_x + seat * seesaw.seat_spacing)}%"
    style.width="{percent_across(seesaw.seat_spacing)}%"
    style.--rise="{37 + 4 * seat}%"
    aria-label={words.seat_label(plank, seat, game.players)}
    aria-describedby="marker-{at}-{seat} chances-{at}-{seat}"
    disabled={not game.can_move or not plank.is_free(seat)}
    on.press={game.seat_chosen(at, seat)}
  >
    if plank.is_free(seat) {
      <Marker at={at} seat={seat}/>
      <Chances at={at} seat={seat}/>
    }
  </repeats.Button>
}

// A free seat shows its multiplier, or what the chosen child would lift there.
view Marker(at: PlankIndex, seat: Seat) {
  is_ready = game.chosen is not none and game.can_move

  <span
    id="marker-{at}-{seat}"
    class="marker"
    class.aimed={carrying.target == (at, seat)}
    class.advised={game.hint is some(move) and move.plank == at and move.seat == seat}
    class.ready={is_ready}
  >
    if game.chosen is some(child) { "+{child.weight * seat}" } else { "×{seat}" }
  </span>
}

// The tags aren't part of the marker, which grows when it's aimed at.
view Chances(at: PlankIndex, seat: Seat) {
  <span id="chances-{at}-{seat}" class="chances">
    if game.chosen is some(child) and game.estimate is some(estimate) {
      team = estimate.team
      for i, chance in odds.chances(estimate, Move { child, plank: at, seat }) key i {
        <span
          class="chance"
          class.good={chance.outcome == :won(team)}
          class.bad={chance.outcome == :won(team.other())}
        >
          {words.forecast(chance, team)}
        </span>
      }
    }
  </span>
}

fn percent_across(x: Int) -> F64 { 100.0 * F64(x) / F64(seesaw.width) }
