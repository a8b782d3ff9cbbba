// New game ends a picnic only on purpose, and never before its warning could be read.
import test_tabs { BrowserTab, css, wait }
import ./presses { press_at }
import ./rounds { show }
import ./tabs { open_after, open_for_two, prompt_of, saved_in }

with test_tabs

test "Enter or Space twice on New game starts nothing, and the keyboard still can" {
  set_time_limit(120s)
  tab = open_after([show(:dot, 2, 1), show(:tess, 2, 5)])
  key = each("enter", "space")
  tab.press_in("New game", key)
  wait(100ms)
  tab.press(key)
  expect saved_in(tab).seed == 3 and saved_in(tab).steps.size == 2

  wait(1s)
  tab.press("tab")
  expect tab.is_focused(css("#play-poppy"))
  tab.press(key)
  expect saved_in(tab).seed != 3 and saved_in(tab).steps.is_empty()
}

fn is_warning_in_view(tab: BrowserTab, height: Int) -> Bool {
  warning = tab.bounding_box(css("dialog p", text: "This ends the picnic that you're playing."))
  dialog = tab.bounding_box(css("dialog"))
  max(dialog.y, 0.0) <= warning.y
    and warning.y + warning.height <= min(dialog.y + dialog.height, F64(height))
}

test "in a short window the warning shows, a second tap starts nothing, and Start can be reached" {
  set_time_limit(120s)
  (width, height) = each((375, 553), (320, 568), (844, 390))
  tab = open_for_two([show(:dot, 2, 1)])
  tab.resize(width, height)
  under_way = tab.stored(:local, "diary")
  box = tab.bounding_box("New game")
  tab.tap("New game")
  wait(500ms)
  expect is_warning_in_view(tab, height)
  press_at(tab, box, :finger)
  expect tab.stored(:local, "diary") == under_way

  // That tap may have missed the dialog, which closes it.
  wait(1s)
  if tab.count(css("dialog")) == 0 { tab.tap("New game") }
  tab.scroll_by(css("dialog"), 0.0, 1000.0)
  wait(1s)
  start = tab.bounding_box("Start")
  expect 0.0 <= start.y and start.y + start.height <= F64(height)
  tab.tap("Start")
  expect prompt_of(tab) == "Pass to Ben." and saved_in(tab).steps.is_empty()
}
