// Helpers for tests that press twice in one place.
import test_tabs { BoundingBox, BrowserTab, css, wait }

pub type Means = mouse | finger | enter | space

pub fn press_by(tab: BrowserTab, target: Str, means: Means) {
  match means {
    :mouse => tab.click(target)
    :finger => tab.tap(target)
    :enter | :space => tab.press_in(target, means.name)
  }
}

// Presses whatever is in the middle of this box by now. A key goes to whatever has the focus.
pub fn press_at(tab: BrowserTab, box: BoundingBox, means: Means, held_for: Duration = 0s) {
  front = css(if tab.count(css("dialog")) == 0 { "body" } else { "dialog" })
  corner = tab.bounding_box(front)
  (x, y) = (box.x + box.width / 2.0 - corner.x, box.y + box.height / 2.0 - corner.y)
  match means {
    :mouse => {
      tab.point_at(front, x, y)
      tab.pointer_down()
      wait(held_for)
      tab.pointer_up()
    }
    :finger => {
      tab.finger_down(front, x, y)
      wait(held_for)
      tab.finger_up()
    }
    :enter | :space => tab.press(means.name)
  }
}
