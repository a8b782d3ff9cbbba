// Tells a repeated press from a new one. A press can put another control in its own place, and Stet
// only drops the rest of a double press, which a slower or a third one gets past.
//
// If a new control mustn't take such a press, or brings one that mustn't into its place, give it a
// row below and draw it as a <repeats.Button>.
import widgets/dialog

// For a second after a press on a control that's watched, another press in its place is a repeat.
pub table Control | is_watched: Bool | ignores_repeats: Bool {
  // These may put the button that opens a hand in their place.
  seat            | true             | false
  next_deal       | true             | false
  start_pair      | true             | true
  open_hand       | false            | true

  // New game, Another picnic and Play again open a dialog, whose buttons end the picnic.
  new_game        | true             | false
  choose_rival    | false            | true

  // That's Start while the two names match, when it leads nowhere.
  refused_pair    | false            | true
}

pub view Button(control: Control, on.press, children: view(), ...button) {
  <button
    on.click={
      // Without its default, a repeated press doesn't send a form either.
      if control.ignores_repeats and is_repeat(event) { return event.prevent_default() }
      if control.is_watched { @watched = (place_of(event), event.time_stamp) }
      on.press()
    }
    ...
  >
    children()
  </button>
}

// A Button that ignores repeats has to be inside one of these two, which see each pointer go down.
// This one goes round the page.
pub view Area(children: view(), ...div) {
  <div on.pointerdown={note_pointer_down(event)} ...>children()</div>
}

// A dialog keeps its presses from the page. A repeat that misses this one leaves it open, and
// Escape always closes it.
pub view Dialog(on.close, children: view(), ...dialog) {
  <dialog.Dialog
    on.pointerdown={note_pointer_down(event)}
    on.close={if not @is_pointer_repeating { on.close() }}
    on.cancel={on.close()}
    ...
  >
    children()
  </dialog.Dialog>
}

const wary_ms = 1000.0

// How many pixels a finger may stray from a control, and still be pressing in the same place.
const stray = 24.0

// A part of the window.
data Place { left: F64, top: F64, width: F64 = 0.0, height: F64 = 0.0 }

fn Place.is_near(self, other: Place) -> Bool {
  other.left - @width - stray <= @left <= other.left + other.width + stray
    and other.top - @height - stray <= @top <= other.top + other.height + stray
}

fn place_of(click: PointerEvent) -> Place {
  Place {
    left: click.client_x - click.x,
    top: click.client_y - click.y,
    width: click.width,
    height: click.height,
  }
}

fn point_of(event: PointerEvent) -> Place { Place { left: event.client_x, top: event.client_y } }

var watched: (Place, F64)? = none

// Whether the pointer's latest press is a repeat. That's decided as it goes down, and not by its
// click, which may come after the second is over.
var is_pointer_repeating = false

fn note_pointer_down(event: PointerEvent) {
  @is_pointer_repeating = is_in_watched_place(point_of(event), event.time_stamp)
}

// A key's click has no count, and no point of its own.
fn is_repeat(click: PointerEvent) -> Bool {
  if click.click_count == 0 {
    return is_in_watched_place(place_of(click), click.time_stamp)
  }

  @is_pointer_repeating or is_in_watched_place(point_of(click), click.time_stamp)
}

fn is_in_watched_place(place: Place, time: F64) -> Bool {
  (watched_place, since) = @watched else return false
  time - since < wary_ms and place.is_near(watched_place)
}
