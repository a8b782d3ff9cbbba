import test_tabs { BrowserTab, css, open_tab, wait }
import ./rounds { show }
import ./tabs { open_after, open_saved }

with test_tabs

const damaged = `{"seed":3,"steps":[{"play":{"child":"dot","plank":7,"seat":1}}]}`
const notice = "Your saved game couldn't be read, so this is a new one, with no record of wins."

fn make_a_move(tab: BrowserTab) {
  tab.press_in(css(".child-card:nth-child(1)"), "enter")
  tab.click("Uncle Gus, seat 1")
}

fn start_again(tab: BrowserTab) {
  tab.click("New game")
  tab.click(css("#play-felix"))
}

test "a damaged save gives a new game" {
  tab = open_after([show(:dot, 0, 1)])
  tab.store(:local, "diary", damaged)
  tab.reload()
  expect tab.count(css(".child-card")) == 6
  expect tab.stored(:local, "diary") == damaged
}

test "the page says that a save couldn't be read, until you move or start a new game" {
  set_time_limit(120s)
  (text, is_move) = each((damaged, true), (damaged, false), ("not a save", true), ("", true))
  tab = open_saved(text)
  expect tab.is_visible(notice) and tab.count(css(".child-card")) == 6

  // Neither time, nor picking a child, nor thinking better of a new game takes it away.
  wait(1m)
  tab.click("Ask Grandma")
  tab.press("escape")
  tab.click("New game")
  tab.click("Cancel")
  expect tab.is_visible(notice) and tab.stored(:local, "diary") == text

  if is_move { make_a_move(tab) } else { start_again(tab) }
  expect not tab.is_visible(notice) and tab.stored(:local, "diary.unread") == text
  tab.reload()
  expect not tab.is_visible(notice)
}

test "a first visit, or a save that can be read, gets no notice" {
  tab = if each(true, false) { open_tab("/") } else { open_after([]) }
  expect not tab.is_visible(notice)
  tab.reload()
  expect not tab.is_visible(notice)
}

test "dismissing the notice leaves the old text alone, and the keys still work" {
  tab = open_saved(damaged)
  tab.press_in("Dismiss", "enter")
  wait(1m)
  expect not tab.is_visible(notice) and tab.is_focused(css("#hand"))
  expect tab.stored(:local, "diary") == damaged and tab.stored(:local, "diary.unread") is none

  // A reload fails to read it again, and deals again.
  tab.reload()
  expect tab.is_visible(notice)
}

test "the notice goes even if the move or the new game can't be saved" {
  tab = open_saved(damaged)
  tab.set_storage_full(true)
  if each(true, false) { make_a_move(tab) } else { start_again(tab) }
  wait(1m)
  expect not tab.is_visible(notice) and tab.stored(:local, "diary") == damaged
}

test "a move in one tab takes the notice from another" {
  first = open_saved(damaged)
  second = open_tab("/")
  expect second.is_visible(notice)
  make_a_move(first)
  wait(1m)
  expect not second.is_visible(notice)
}

test "a game that's on the page goes on if its save is spoiled, so there's no notice" {
  tab = open_after([show(:dot, 0, 1), show(:dex, 0, 2)])
  tab.store(:local, "diary", damaged)
  wait(1m)
  expect tab.count(css(".rider")) == 2 and not tab.is_visible(notice)
  make_a_move(tab)
  expect tab.count(css(".rider")) == 3 and not tab.is_visible(notice)
}

test "the notice covers nothing, and pushes no seat under the hand" {
  set_time_limit(120s)
  tab = open_saved(damaged)
  tab.set_reduced_motion(true)
  for (width, height, has_room) in [
    (375, 667, true), (430, 667, true), (430, 932, true), (1280, 800, true), (320, 568, false),
    (667, 375, false),
  ] {
    tab.resize(width, height)
    box = tab.bounding_box(css(".lost-save"))
    expect box.x >= 0.0 and box.x + box.width <= F64(width) and box.y >= 0.0
    expect not tab.bounding_boxes(css(".seat-button, .sign, .tools, .score, .prompt, #hand"))
      .any(other => other.overlaps(box))

    last_seat = tab.bounding_box("Uncle Gus, seat 1")
    expect not has_room or last_seat.y + last_seat.height <= tab.bounding_box(css(".prompt")).y
  }
}
