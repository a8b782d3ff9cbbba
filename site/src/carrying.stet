// Dragging a child from the hand to a seat.
import browser
import extra/sortable/dragging
import ./child_figure { CardFigure }
import ./family { Child }
import ./game
import ./plank { Seat, seat_count }
import ./round { PlankIndex, plank_count }

// The seat that a child is being held over.
pub var target: (PlankIndex, Seat)? = none

// Whether the latest press became a drag, and picked its child that way.
var has_press_picked = false

live drag = dragging.drag<Child>(
  on.lift: lift(value),
  on.follow: aim(),
  on.drop: put_down(),
  on.cancel: @target = none,
)

pub fn press(child: Child, event: PointerEvent) {
  @has_press_picked = false
  @drag.begin(child, event.handle, on_handle: true)
}

fn lift(child: Child) {
  @has_press_picked = game.chosen != child
  game.pick(child)
}

// A press that slips is a drag and then a click, which mustn't undo it. A key's click has no count.
pub fn click(child: Child, event: PointerEvent) {
  has_slipped = event.click_count > 0 and @has_press_picked
  game.pick(if game.chosen == child and not has_slipped { none } else { child })
}

pub fn cancel() {
  @drag.stop()
  @target = none
}

// A scroll moves the seats while the pointer stays still.
task keep_aiming {
  run while @drag.is_lifted

  loop {
    _ = await Window.next_frame()
    aim()
  }
}

fn aim() { @target = seat_at(@drag.pointer) }

fn put_down() {
  if @target is some((plank, seat)) { game.seat_chosen(plank, seat) }
  @target = none
}

fn seat_at(point: dragging.Point) -> (PlankIndex, Seat)? {
  for plank in 0..plank_count {
    for seat in 1..=seat_count {
      if is_over("#seat-{plank}-{seat}", point) { return (plank, seat) }
    }
  }

  none
}

// Only what's on top counts, as for a click. In a short window, the cloth lies over some seats.
fn is_over(selector: Str, point: dragging.Point) -> Bool {
  on_top = document.element_from_point(point.x, point.y) else return false
  on_top.closest(selector) is not none
}

pub view CarriedChild() {
  if @drag.is_lifted and game.chosen is some(child) and game.viewer is some(team) {
    <svg
      class="carried"
      viewBox="-40 -82 80 110"
      style.left="{@drag.pointer.x}px"
      style.top="{@drag.pointer.y}px"
      aria-hidden="true"
    >
      <CardFigure child={child} team={team} is_hidden={game.is_hiding}/>
    </svg>
  }
}
