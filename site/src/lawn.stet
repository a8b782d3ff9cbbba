// The three seesaws, with a button over each seat.
import ./game
import ./plank { Seat, seat_count }
import ./round { PlankIndex }
import ./seesaw { Seesaw }
import ./sight { PlankSight }
import ./sign { Sign }
import ./words

pub view Lawn() {
  <div class="lawn">
    for at, plank in game.sight.planks key plank.uncle {
      <section class="plank" id="plank-{at}" aria-label="Uncle {plank.uncle.title}'s seesaw">
        <Sign plank={plank} captain={game.captain}/>
        <div class="ride">
          <Seesaw plank={plank}/>
          for seat in 1..=seat_count { <SeatButton plank={plank} at={at} seat={seat}/> }
        </div>
      </section>
    }
  </div>
}

view SeatButton(plank: PlankSight, at: PlankIndex, seat: Seat) {
  <button
    class="plain seat-button"
    id="seat-{at}-{seat}"
    style.left="{percent_across(seesaw.pivot_x + seat * seesaw.seat_spacing)}%"
    style.width="{percent_across(seesaw.seat_spacing)}%"
    aria-label={words.seat_label(plank, seat, game.captain)}
    disabled={game.mover != :you or not plank.is_free(seat)}
    on.click={game.seat_chosen(at, seat)}
  >
    if plank.is_free(seat) {
      // The markers climb with the plank.
      <span
        class="marker"
        class.ready={game.chosen is not none and game.mover == :you}
        style.bottom="{37 + 4 * seat}%"
      >
        if game.chosen is some(child) { "+{child.weight * seat}" } else { "×{seat}" }
      </span>
    }
  </button>
}

fn percent_across(x: Int) -> F64 { 100.0 * F64(x) / F64(seesaw.width) }
