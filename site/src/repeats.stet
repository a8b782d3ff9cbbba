// Tells a repeated press from a new one. A press can put another control in its own place, and Stet
// only drops the rest of a double press, which a slower or a third one gets past.

const wary_ms = 1000.0

// How many pixels a finger may stray from a control, and still be pressing in the same place.
const stray = 24.0

// A part of the window.
data Place { left: F64, top: F64, width: F64 = 0.0, height: F64 = 0.0 }

fn Place.is_near(self, other: Place) -> Bool {
  other.left - @width - stray <= @left <= other.left + other.width + stray
    and other.top - @height - stray <= @top <= other.top + other.height + stray
}

fn control_of(click: PointerEvent) -> Place {
  Place {
    left: click.client_x - click.x,
    top: click.client_y - click.y,
    width: click.width,
    height: click.height,
  }
}

var watched: (Place, F64)? = none
var pointer_down_at = 0.0

// A click comes as the pointer lifts, so the page reports when it went down.
pub fn note_pointer_down(event: PointerEvent) { @pointer_down_at = event.time_stamp }

// For the next second, a press in this control's place is a repeat.
pub fn watch(click: PointerEvent) { @watched = (control_of(click), click.time_stamp) }

pub fn is_repeat(click: PointerEvent) -> Bool {
  (watched_place, since) = @watched else return false

  // A key's click has no count, and no point of its own.
  if click.click_count == 0 {
    return click.time_stamp - since < wary_ms and control_of(click).is_near(watched_place)
  }

  // A screen reader may click without putting a pointer down.
  began = if @pointer_down_at > since { @pointer_down_at } else { click.time_stamp }
  point = Place { left: click.client_x, top: click.client_y }
  began - since < wary_ms and point.is_near(watched_place)
}
