// Tells a repeated press from a new one. A press can put another control in its own place, and Stet
// only drops the rest of a double press, which a slower or a third one gets past.

const wary_ms = 1000.0

// How many pixels a finger may stray from a control, and still be pressing in the same place.
const stray = 24.0

// A part of the window.
data Place { left: F64, top: F64, width: F64 = 0.0, height: F64 = 0.0 }

fn Place.is_near(self, other: Place) -> Bool {
  other.left - @width - stray <= @left <= other.left + other.width + stray
    and other.top - @height - stray <= @top <= other.top + other.height + stray
}

fn control_of(click: PointerEvent) -> Place {
  Place {
    left: click.client_x - click.x,
    top: click.client_y - click.y,
    width: click.width,
    height: click.height,
  }
}

fn point_of(event: PointerEvent) -> Place { Place { left: event.client_x, top: event.client_y } }

var watched: (Place, F64)? = none

// Whether the pointer's latest press is a repeat. That's decided as it goes down, and not by its
// click, which may come after the second is over.
pub var is_pointer_repeating = false

// For the next second, a press in this control's place is a repeat.
pub fn watch(click: PointerEvent) { @watched = (control_of(click), click.time_stamp) }

// A dialog keeps its presses from the page, so one that asks about repeats has to call this too.
pub fn note_pointer_down(event: PointerEvent) {
  @is_pointer_repeating = is_watched(point_of(event), event.time_stamp)
}

// A key's click has no count, and no point of its own.
pub fn is_repeat(click: PointerEvent) -> Bool {
  if click.click_count == 0 { return is_watched(control_of(click), click.time_stamp) }
  @is_pointer_repeating or is_watched(point_of(click), click.time_stamp)
}

fn is_watched(place: Place, time: F64) -> Bool {
  (watched_place, since) = @watched else return false
  time - since < wary_ms and place.is_near(watched_place)
}
