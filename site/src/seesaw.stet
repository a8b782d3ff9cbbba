// The drawing of one plank, with its uncle and its riders.
import ./child_figure { BlanketFigure, ChildFigure, blanket_height, height_of }
import ./hunches { Hunch }
import ./plank { seat_count }
import ./sight { PlankSight, Spotted }
import ./uncle_figure { Mood, UncleFigure }

pub const width = 610
pub const height = 200
pub const pivot_x = 235
pub const seat_spacing = 66

const pivot_y = 140

pub view Seesaw(plank: PlankSight, hunches: [Hunch]) {
  <svg viewBox="0 0 {width} {height}" aria-hidden="true">
    <g transform="translate({pivot_x} {pivot_y})">
      <ellipse class="shadow" cx="65" cy="51" rx="295" ry="8"/>
      <path class="tire" d="M-228 52a24 22 0 0 1 48 0h-12a12 11 0 0 0-24 0z"/>
      <path class="trestle" d="M-27 52l21-52h12l21 52h-14l-13-32-13 32z"/>
      <path
        class="grass"
        d="M-36 54l-4-9m8 9v-12m4 12l4-8M150 54l-4-8m8 8v-11m4 11l4-8M-110 55l-3-8m7 8l3-9"
      />
      <g class="beam" class.risen={plank.outcome.has_risen()}>
        <rect class="board" x="-222" y="-7" width="586" height="14" rx="6"/>
        <circle class="bolt" r="4"/>
        <g transform="translate(-152 -7)">
          <g class="passenger"><UncleFigure uncle={plank.uncle} mood={mood_on(plank)}/></g>
        </g>
        for seat in 1..=seat_count {
          <g class="seat" data-seat="{seat}" transform="translate({seat * seat_spacing} -7)">
            if plank.rider_in(seat) is some(rider) { <Sitter rider={rider} plank={plank}/> }
            <circle class="plate" cy="9" r="10"/>
            <text class="seat-number" y="14">"{seat}"</text>
          </g>
        }
        for hunch in hunches.filter(hunch => hunch.uncle == plank.uncle) key hunch.seat {
          <Thought hunch={hunch}/>
        }
      </g>
    </g>
  </svg>
}

// The rival's guess, in a bubble at the shoulder of your blanket.
view Thought(hunch: Hunch) {
  <g
    class="hunch"
    data-seat="{hunch.seat}"
    transform="translate({hunch.seat * seat_spacing + 27} -60)"
  >
    <circle r="13"/>
    <text y="5">"{hunch.weight}?"</text>
  </g>
}

// An uncle goes by the lift that's in view, so that his face gives nothing away.
fn mood_on(plank: PlankSight) -> Mood {
  if plank.outcome.has_risen() { return :flying }
  if plank.outcome == :stuck { return :asleep }
  if 2 * plank.shortfall() <= plank.uncle.load { :worried } else { :smug }
}

// A child who has been sent back leaves a faint outline, so that the sum can still be checked.
view Sitter(rider: Spotted, plank: PlankSight) {
  is_covered = rider.is_hidden and plank.is_in_play()
  uncovered = if is_covered { none } else { rider.child }
  top = uncovered.map(child => height_of(child)) else blanket_height

  <g
    class="rider team-{rider.team.name}"
    class.gone={plank.outcome.sends_back(rider.team)}
    class.cheering={plank.outcome == :won(rider.team)}
  >
    if uncovered is some(child) {
      <g class="body"><ChildFigure child={child} team={rider.team}/></g>
    }
    if rider.is_hidden {
      <g class="blanket" class.off={not is_covered}>
        <BlanketFigure team={rider.team} weight={rider.child?.weight}/>
      </g>
    }
    <g class="tag" transform="translate(0 {-top - 11.0})">
      <rect x="-19" y="-11" width="38" height="21" rx="10.5"/>
      <text y="5.5">
        if rider.lift() is some(lift) { "{lift}" } else { "?" }
      </text>
    </g>
  </g>
}
