// The three seesaws, with a button over each seat.
import ./carrying
import ./game
import ./odds
import ./plank { Seat, seat_count }
import ./round { Move, PlankIndex }
import ./seesaw { Seesaw }
import ./sight { PlankSight }
import ./sign { Sign }
import ./words

pub view Lawn() {
  <div class="lawn">
    for at, plank in game.sight.planks key plank.uncle {
      <section class="plank" id="plank-{at}" aria-label="Uncle {plank.uncle.title}'s seesaw">
        <Sign plank={plank} captain={game.captain}/>
        <div class="ride">
          <Seesaw plank={plank} hunches={game.hunches}/>
          for seat in 1..=seat_count { <SeatButton plank={plank} at={at} seat={seat}/> }
        </div>
      </section>
    }
  </div>
}

view SeatButton(plank: PlankSight, at: PlankIndex, seat: Seat) {
  <button
    class="plain seat-button"
    id="seat-{at}-{seat}"
    style.left="{percent_across(seesaw.pivot_x + seat * seesaw.seat_spacing)}%"
    style.width="{percent_across(seesaw.seat_spacing)}%"
    aria-label={words.seat_label(plank, seat, game.captain)}
    aria-describedby="marker-{at}-{seat}"
    disabled={game.mover != :you or not plank.is_free(seat)}
    on.click={game.seat_chosen(at, seat)}
  >
    if plank.is_free(seat) { <Marker at={at} seat={seat}/> }
  </button>
}

// A free seat shows its multiplier, or what the chosen child would do there.
view Marker(at: PlankIndex, seat: Seat) {
  is_ready = game.chosen is not none and game.mover == :you

  // The markers climb with the plank.
  <span
    id="marker-{at}-{seat}"
    class="marker"
    class.aimed={carrying.target == (at, seat)}
    class.advised={game.hint is some(move) and move.plank == at and move.seat == seat}
    class.ready={is_ready}
    style.bottom="{37 + 4 * seat}%"
  >
    if game.chosen is some(child) {
      "+{child.weight * seat}"
      <span class="chances">
        for i, chance in odds.chances(game.estimate, Move { child, plank: at, seat }) key i {
          <span
            class="chance"
            class.good={chance.outcome == :won(:you)}
            class.bad={chance.outcome == :won(:rival)}
          >
            {words.forecast(chance)}
          </span>
        }
      </span>
    } else {
      "×{seat}"
    }
  </span>
}

fn percent_across(x: Int) -> F64 { 100.0 * F64(x) / F64(seesaw.width) }
