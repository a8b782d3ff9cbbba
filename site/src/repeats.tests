// A repeated press never opens a hand, and never ends a picnic.
import test_tabs { BoundingBox, BrowserTab, css, wait }
import ./diaries { for_two, well_played }
import ./positions { lunch_is_over }
import ./rounds { show }
import ./tabs {
  hand_of, is_warning_in_view, open_after, open_diary, open_for_two, prompt_of, saved_in,
  type_names,
}

with test_tabs

type Means = mouse | finger | enter | space

fn press_by(tab: BrowserTab, target: Str, means: Means) {
  match means {
    :mouse => tab.click(target)
    :finger => tab.tap(target)
    :enter | :space => tab.press_in(target, means.name)
  }
}

// Presses whatever is in the middle of this box by now. A key goes to whatever has the focus.
fn press_at(tab: BrowserTab, box: BoundingBox, means: Means, held_for: Duration = 0s) {
  front = css(if tab.count(css("dialog")) == 0 { "body" } else { "dialog" })
  corner = tab.bounding_box(front)
  (x, y) = (box.x + box.width / 2.0 - corner.x, box.y + box.height / 2.0 - corner.y)
  match means {
    :mouse => {
      tab.point_at(front, x, y)
      tab.pointer_down()
      wait(held_for)
      tab.pointer_up()
    }
    :finger => {
      tab.finger_down(front, x, y)
      wait(held_for)
      tab.finger_up()
    }
    :enter | :space => tab.press(means.name)
  }
}

type Haste = double_click | double_tap | held_enter | held_space

fn press_hastily(tab: BrowserTab, target: Str, haste: Haste) {
  match haste {
    :double_click => tab.double_click(target)
    :double_tap => tap_twice(tab, target)
    :held_enter => hold(tab, target, "enter")
    :held_space => hold(tab, target, "space")
  }

  wait(1s)
}

// The second tap lands in the same place, on whatever is there by then.
fn tap_twice(tab: BrowserTab, target: Str) {
  box = tab.bounding_box(target)
  tab.tap(target)
  wait(150ms)
  press_at(tab, box, :finger)
}

fn hold(tab: BrowserTab, target: Str, key: Str) {
  tab.focus(target)
  tab.key_down(key)
  for _ in 0..4 {
    wait(500ms)
    tab.key_repeat(key)
  }

  tab.key_up(key)
}

fn after_lunch() -> BrowserTab { open_for_two(lunch_is_over()) }

fn about_to_sit() -> BrowserTab {
  tab = open_for_two([])
  tab.resize(375, 667)
  tab.press_in("I'm Ann", "enter")
  tab.press("9")
  tab
}

const long_name = "W".repeat(12)

// In this window, a long name brings its button under the middle of Start.
fn about_to_start() -> BrowserTab {
  tab = open_for_two([])
  tab.resize(375, 620)
  tab.press_in("New game", "enter")
  type_names(tab, long_name, "Ben")
  wait(1s)
  tab
}

test "a hasty press on the button that deals leaves the hand closed, until it's asked for" {
  set_time_limit(120s)
  haste = Haste.all[each(0..4)]
  tab = after_lunch()
  press_hastily(tab, "On to tea", haste)
  expect tab.is_visible("Tea, round 2 of 3")
  expect prompt_of(tab) == "Pass to Ben." and hand_of(tab) == ""

  if haste == :double_tap { tab.tap("I'm Ben") } else { tab.click("I'm Ben") }
  expect tab.count(css(".child-card")) == 6
}

test "a slow second tap and a third leave the hand closed, and a later one opens it" {
  set_time_limit(120s)
  tab = after_lunch()
  tab.resize(375, 667)
  box = tab.bounding_box("On to tea")
  tab.tap("On to tea")
  for _ in 0..2 {
    wait(400ms)
    press_at(tab, box, :finger)
  }

  expect tab.is_visible("Tea, round 2 of 3")
  expect prompt_of(tab) == "Pass to Ben." and hand_of(tab) == ""
  wait(2s)
  tab.tap("I'm Ben")
  expect tab.count(css(".child-card")) == 6
}

test "a hasty press on a seat makes one move, and leaves the next hand closed" {
  set_time_limit(120s)
  tab = about_to_sit()
  press_hastily(tab, "Uncle Gus, seat 1", Haste.all[each(0..4)])
  expect tab.count(css(".rider")) == 1 and prompt_of(tab) == "Pass to Ben." and hand_of(tab) == ""
}

test "a hasty press on Start deals once, and leaves the hand closed" {
  set_time_limit(120s)
  tab = about_to_start()
  start = tab.bounding_box("Start")
  press_hastily(tab, "Start", Haste.all[each(0..4)])
  expect tab.count(css("dialog")) == 0
    and prompt_of(tab) == "Pass to {long_name}."
    and hand_of(tab) == ""
  expect tab.bounding_box(css(".open")).overlaps(start)
}

test "a key that's held as a dialog gives the focus back doesn't open a hand" {
  tab = open_for_two([])
  tab.press_in("I'm Ann", "?")
  hold(tab, "Got it", "enter")
  expect tab.is_focused("I'm Ann") and hand_of(tab) == ""
}

// Each control that leaves a hand to be opened, on a page where it's ready to be pressed.
fn ready_to_press(control: Int) -> (BrowserTab, Text) {
  match control {
    0 => (after_lunch(), "On to tea")
    1 => (about_to_start(), "Start")
    else => (about_to_sit(), "Uncle Gus, seat 1")
  }
}

test "for a second, no press of any kind in the same place opens a hand, and then the first does" {
  set_time_limit(120s)
  (tab, target) = ready_to_press(each(0..3))
  first = Means.all[each(0..4)]
  box = tab.bounding_box(target)
  press_by(tab, target, first)
  wait(550ms)
  for means in Means.all {
    press_at(tab, box, means)
    expect hand_of(tab) == ""
    wait(100ms)
  }

  if tab.bounding_box(css(".open")).overlaps(box) { tab.press_in(css(".open"), "enter") }
  expect hand_of(tab) == ""

  wait(60ms)
  press_by(tab, css(".open"), first)
  expect tab.count(css(".child-card")) == 6
}

test "a press that begins within the second doesn't open a hand, though it ends later" {
  set_time_limit(120s)
  tab = after_lunch()
  means = each(Means.mouse, Means.finger)
  box = tab.bounding_box("On to tea")
  press_by(tab, "On to tea", means)
  wait(900ms)
  press_at(tab, box, means, held_for: 200ms)
  expect prompt_of(tab) == "Pass to Ben." and hand_of(tab) == ""
}

test "a press somewhere else opens the hand without waiting" {
  tab = about_to_sit()
  tab.tap("Uncle Gus, seat 3")
  wait(each(0ms, 600ms))
  tab.tap("I'm Ben")
  expect tab.count(css(".child-card")) == 6
}

test "Enter or Space twice on New game starts nothing, and the keyboard still can" {
  set_time_limit(120s)
  tab = open_after([show(:dot, 2, 1), show(:tess, 2, 5)])
  key = each("enter", "space")
  tab.press_in("New game", key)
  wait(100ms)
  tab.press(key)
  expect saved_in(tab).seed == 3 and saved_in(tab).steps.size == 2

  wait(1s)
  tab.press("tab")
  expect tab.is_focused(css("#play-poppy"))
  tab.press(key)
  expect saved_in(tab).seed != 3 and saved_in(tab).steps.is_empty()
}

test "in a short window the warning shows, a second tap starts nothing, and Start can be reached" {
  set_time_limit(120s)
  (width, height) = each((375, 553), (320, 568), (844, 390))
  tab = open_for_two([show(:dot, 2, 1)])
  tab.resize(width, height)
  under_way = tab.stored(:local, "diary")
  box = tab.bounding_box("New game")
  tab.tap("New game")
  wait(500ms)
  expect is_warning_in_view(tab, height)
  press_at(tab, box, :finger)
  expect tab.stored(:local, "diary") == under_way

  wait(1s)
  tab.scroll_by(css("dialog"), 0.0, 1000.0)
  wait(1s)
  start = tab.bounding_box("Start")
  expect 0.0 <= start.y and start.y + start.height <= F64(height)
  tab.tap("Start")
  expect prompt_of(tab) == "Pass to Ben." and saved_in(tab).steps.is_empty()
}

// Each button that opens the dialog, on a page that has it.
fn with_opener(opener: Int) -> (BrowserTab, Text) {
  match opener {
    0 => (open_after([]), "New game")
    1 => (open_for_two([show(:dot, 2, 1)]), "New game")
    2 => (open_diary(well_played()), "Play again")
    else => (open_diary(for_two(well_played())), "Another picnic")
  }
}

test "whatever opened the dialog, repeating that press within a second starts nothing" {
  set_time_limit(4m)
  (tab, target) = with_opener(each(0..4))
  means = Means.all[each(0..4)]
  before = tab.stored(:local, "diary")
  for (width, height) in [(375, 553), (375, 667), (844, 390), (1280, 800)] {
    tab.resize(width, height)
    tab.reload()
    if target == "Play again" { wait(3s) }
    box = tab.bounding_box(target)
    press_by(tab, target, means)
    for delay in [550ms, 400ms] {
      wait(delay)
      press_at(tab, box, means)
    }

    expect tab.stored(:local, "diary") == before
  }
}

test "a repeat that misses the dialog leaves it open, but Escape or a later press there closes it" {
  tab = open_after([show(:dot, 2, 1), show(:tess, 2, 5)])
  tab.resize(1280, 800)
  box = tab.bounding_box("New game")
  tab.click("New game")
  wait(600ms)
  press_at(tab, box, :mouse)
  expect tab.count(css("dialog")) == 1

  wait(600ms)
  if each(true, false) { tab.press("escape") } else { press_at(tab, box, :mouse) }
  expect tab.count(css("dialog")) == 0 and saved_in(tab).steps.size == 2
}
