import random
import test_tabs { BrowserTab, css, wait }
import ./rounds { show }
import ./tabs { hand_of, open_after, prompt_of }

with test_tabs

fn carry_kay_to(tab: BrowserTab, target: Str) {
  tab.point_at("Kay, weight 4", 20.0, 20.0)
  tab.pointer_down()
  tab.point_at("Kay, weight 4", 40.0, 40.0)
  tab.point_at(target, 20.0, 20.0)
  expect tab.count(css(".carried")) == 1
}

test "a child sits where they're dropped" {
  tab = open_after([])
  carry_kay_to(tab, "Uncle Raj, seat 3")
  expect tab.texts(css("#plank-1 .aimed")) == ["+12"]
  tab.pointer_up()
  expect tab.texts(css("#plank-1 [data-seat='3'] .tag")) == ["12"]
  expect tab.count(css(".carried")) == 0
}

test "a child who's dropped off the planks, or on a taken seat, stays in the hand" {
  tab = open_after([show(:dot, 0, 1), show(:dex, 0, 5)])
  carry_kay_to(tab, "Uncle Raj, seat 3")
  place = each("h1", "#seat-0-5")
  spot = tab.bounding_box(css(place))
  tab.point_at(css("body"), spot.x + 20.0, spot.y + 20.0)
  tab.pointer_up()
  expect hand_of(tab) == "Kay Remy Hana Hugo Theo" and tab.count(css(".carried")) == 0
  expect tab.is_visible("That seat isn't free.") == (place != "h1")
}

test "Escape ends a drag" {
  tab = open_after([])
  carry_kay_to(tab, "Uncle Raj, seat 3")
  tab.press("escape")
  tab.pointer_up()
  expect tab.count(css(".rider, .carried, .aimed")) == 0
}

test "a finger seats a child, unless its touch is interrupted" {
  is_interrupted = each(false, true)
  tab = open_after([])
  tab.finger_down("Kay, weight 4", 20.0, 20.0)
  tab.finger_move("Kay, weight 4", 50.0, 50.0)
  tab.finger_move("Uncle Raj, seat 3", 20.0, 20.0)
  if is_interrupted { tab.cancel_touch() } else { tab.finger_up() }
  expect tab.count(css(".rider.team-red")) == (if is_interrupted { 0 } else { 1 })
  expect tab.count(css(".carried, .aimed")) == 0
}

test "a child who's dropped after a scroll sits under the pointer" {
  tab = open_after([])
  tab.resize(900, 500)
  carry_kay_to(tab, "Uncle Ned, seat 3")
  seat = tab.bounding_box("Uncle Ned, seat 3")
  tab.point_at("Uncle Ned, seat 3", seat.width / 2.0, seat.height / 2.0)
  tab.scroll_by("Uncle Ned, seat 3", 0.0, seat.height)
  wait(100ms)
  tab.pointer_up()
  expect tab.texts(css(".move")) == ["You sat Kay on Raj's plank: 4×3=12."]
}

test "a child who's dropped on the prompt doesn't take the seat behind it" {
  tab = open_after([])
  tab.resize(360, 560)
  carry_kay_to(tab, css(".prompt"))
  expect tab.bounding_box(css(".prompt")).overlaps(tab.bounding_box("Uncle Gus, seat 2"))
  tab.point_at(css(".prompt"), 100.0, 8.0)
  tab.pointer_up()
  expect tab.texts(css(".move")) == []
}

test "a drop takes the seat that a click there would, however the page has scrolled" {
  set_time_limit(4m)
  (width, height) = each((360, 520), (800, 420))
  var rng = random.new(width), seated = 0
  for _ in 0..8 {
    x = F64(rng.between(width * 6 / 10, width * 9 / 10))
    y = F64(rng.between(height / 3, height - 60))
    scroll = F64(rng.below(200))
    dropped = moves_after(:drop, (width, height), x, y, scroll)
    expect dropped == moves_after(:click, (width, height), x, y, scroll)
    seated += dropped.size
  }

  expect 0 < seated < 8
}

type Gesture = drop | click

// Takes Kay, points at this place in the window, scrolls, and then ends the gesture.
fn moves_after(gesture: Gesture, size: (Int, Int), x: F64, y: F64, scroll: F64) -> List<Text> {
  tab = open_after([])
  tab.resize(size.0, size.1)
  if gesture == :drop { carry_kay_to(tab, css("h1")) } else { tab.press("4") }
  tab.point_at(css("body"), x, y)
  tab.scroll_by(css("body"), 0.0, scroll)
  wait(100ms)
  if gesture == :click {
    tab.point_at(css("body"), x, y + scroll)
    tab.pointer_down()
  }

  tab.pointer_up()
  moves = tab.texts(css(".move"))
  tab.close()
  moves
}

test "a click that slips a few pixels still picks the child" {
  tab = open_after([])
  tab.point_at("Kay, weight 4", 20.0, 20.0)
  tab.pointer_down()
  tab.point_at("Kay, weight 4", 24.0, 24.0)
  tab.pointer_up()
  expect prompt_of(tab) == "Where will Kay sit?"

  tab.press_in("Kay, weight 4", "enter")
  expect tab.attribute("Kay, weight 4", "aria-pressed") == "false"
}

test "a click or a tap picks a child or puts them back, whether or not it slips" {
  set_time_limit(120s)
  is_touch = each(false, true)
  tab = open_after([])
  for slip in [0.0, 4.0, 7.0, 30.0] {
    // A finger that goes this far isn't tapping, and a drag always leaves its child picked.
    after_kay = if is_touch and slip == 30.0 { "Kay" } else { "" }
    for (key, picked) in [("escape", "Kay"), ("9", "Kay"), ("4", after_kay)] {
      tab.press(key)
      wait(1s)
      slip_on(tab, "Kay, weight 4", slip, is_touch)
      expect tab.texts(css(".child-card[aria-pressed='true'] .name")).join(" ") == picked
    }
  }
}

fn slip_on(tab: BrowserTab, target: Str, slip: F64, is_touch: Bool) {
  if is_touch {
    tab.finger_down(target, 20.0, 20.0)
    tab.finger_move(target, 20.0 + slip, 20.0 + slip)
    tab.finger_up()
  } else {
    tab.point_at(target, 20.0, 20.0)
    tab.pointer_down()
    tab.point_at(target, 20.0 + slip, 20.0 + slip)
    tab.pointer_up()
  }
}
