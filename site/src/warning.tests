// New game ends a picnic only on purpose, and never before its warning could be read.
import test_tabs { BrowserTab, css, wait }
import ./diary { Diary }
import ./finale { well_played }
import ./presses { Means, press_at, press_by }
import ./rival { Captain }
import ./rounds { show }
import ./tabs { diary_after, for_two, open_after, open_diary, open_for_two, prompt_of, saved_in }

with test_tabs

test "Enter or Space twice on New game starts nothing, and the keyboard still can" {
  set_time_limit(120s)
  tab = open_after([show(:dot, 2, 1), show(:tess, 2, 5)])
  key = each("enter", "space")
  tab.press_in("New game", key)
  wait(100ms)
  tab.press(key)
  expect saved_in(tab).seed == 3 and saved_in(tab).steps.size == 2

  wait(1s)
  tab.press("tab")
  expect tab.is_focused(css("#play-poppy"))
  tab.press(key)
  expect saved_in(tab).seed != 3 and saved_in(tab).steps.is_empty()
}

fn is_warning_in_view(tab: BrowserTab, height: Int) -> Bool {
  warning = tab.bounding_box(css("dialog p", text: "This ends the picnic that you're playing."))
  dialog = tab.bounding_box(css("dialog"))
  max(dialog.y, 0.0) <= warning.y
    and warning.y + warning.height <= min(dialog.y + dialog.height, F64(height))
}

test "in a short window the warning shows, a second tap starts nothing, and Start can be reached" {
  set_time_limit(120s)
  (width, height) = each((375, 553), (320, 568), (844, 390))
  tab = open_for_two([show(:dot, 2, 1)])
  tab.resize(width, height)
  under_way = tab.stored(:local, "diary")
  box = tab.bounding_box("New game")
  tab.tap("New game")
  wait(500ms)
  expect is_warning_in_view(tab, height)
  press_at(tab, box, :finger)
  expect tab.stored(:local, "diary") == under_way

  wait(1s)
  tab.scroll_by(css("dialog"), 0.0, 1000.0)
  wait(1s)
  start = tab.bounding_box("Start")
  expect 0.0 <= start.y and start.y + start.height <= F64(height)
  tab.tap("Start")
  expect prompt_of(tab) == "Pass to Ben." and saved_in(tab).steps.is_empty()
}

const windows = [
  (320, 568), (360, 640), (375, 553), (375, 667), (667, 320), (844, 390), (1280, 800),
]

test "the warning is in view as the dialog opens, whoever is playing and however short the window" {
  set_time_limit(120s)
  moves = [show(:dot, 2, 1), show(:tess, 2, 5)]
  tab = match Captain.all.get(each(0..4)) {
    some(captain) => open_diary(Diary { ..diary_after(moves), players: :against(captain) })
    none => open_for_two(moves)
  }

  for (width, height) in windows {
    tab.resize(width, height)
    tab.press_in("New game", "enter")
    expect is_warning_in_view(tab, height)
    tab.press("escape")
  }
}

// Each button that opens the dialog, on a page that has it.
fn with_opener(opener: Int) -> (BrowserTab, Text) {
  match opener {
    0 => (open_after([]), "New game")
    1 => (open_for_two([show(:dot, 2, 1)]), "New game")
    2 => (open_diary(well_played()), "Play again")
    else => (open_diary(for_two(well_played())), "Another picnic")
  }
}

test "whatever opened the dialog, repeating that press within a second starts nothing" {
  set_time_limit(4m)
  (tab, target) = with_opener(each(0..4))
  means = Means.all[each(0..4)]
  before = tab.stored(:local, "diary")
  for (width, height) in [(375, 553), (375, 667), (844, 390), (1280, 800)] {
    tab.resize(width, height)
    tab.reload()
    if target == "Play again" { wait(3s) }
    box = tab.bounding_box(target)
    press_by(tab, target, means)
    for delay in [550ms, 400ms] {
      wait(delay)
      press_at(tab, box, means)
    }

    expect tab.stored(:local, "diary") == before
  }
}

test "a repeat that misses the dialog leaves it open, but Escape or a later press there closes it" {
  tab = open_after([show(:dot, 2, 1), show(:tess, 2, 5)])
  tab.resize(1280, 800)
  box = tab.bounding_box("New game")
  tab.click("New game")
  wait(600ms)
  press_at(tab, box, :mouse)
  expect tab.count(css("dialog")) == 1

  wait(600ms)
  if each(true, false) { tab.press("escape") } else { press_at(tab, box, :mouse) }
  expect tab.count(css("dialog")) == 0 and saved_in(tab).steps.size == 2
}
