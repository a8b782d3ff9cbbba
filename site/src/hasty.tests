// A press that was meant for a seat, or for a button that deals, never opens a hand.
import test_tabs { BrowserTab, css, wait }
import ./presses { Means, press_at, press_by }
import ./rounds { show, until_ann_runs_out }
import ./tabs { hand_of, open_for_two, prompt_of, type_names }

with test_tabs

type Haste = double_click | double_tap | held_enter | held_space

fn press_hastily(tab: BrowserTab, target: Str, haste: Haste) {
  match haste {
    :double_click => tab.double_click(target)
    :double_tap => tap_twice(tab, target)
    :held_enter => hold(tab, target, "enter")
    :held_space => hold(tab, target, "space")
  }

  wait(1s)
}

// The second tap lands in the same place, on whatever is there by then.
fn tap_twice(tab: BrowserTab, target: Str) {
  box = tab.bounding_box(target)
  tab.tap(target)
  wait(150ms)
  press_at(tab, box, :finger)
}

fn hold(tab: BrowserTab, target: Str, key: Str) {
  tab.focus(target)
  tab.key_down(key)
  for _ in 0..4 {
    wait(500ms)
    tab.key_repeat(key)
  }

  tab.key_up(key)
}

fn after_lunch() -> BrowserTab {
  open_for_two(until_ann_runs_out() + [show(:dex, 1, 3), show(:tess, 1, 4)])
}

fn about_to_sit() -> BrowserTab {
  tab = open_for_two([])
  tab.resize(375, 667)
  tab.press_in("I'm Ann", "enter")
  tab.press("9")
  tab
}

const long_name = "W".repeat(12)

// In this window, a long name brings its button under the middle of Start.
fn about_to_start() -> BrowserTab {
  tab = open_for_two([])
  tab.resize(375, 620)
  tab.press_in("New game", "enter")
  type_names(tab, long_name, "Ben")
  wait(1s)
  tab
}

test "a hasty press on the button that deals leaves the hand closed, until it's asked for" {
  set_time_limit(120s)
  haste = Haste.all[each(0..4)]
  tab = after_lunch()
  press_hastily(tab, "On to tea", haste)
  expect tab.is_visible("Tea, round 2 of 3")
  expect prompt_of(tab) == "Pass to Ben." and hand_of(tab) == ""

  if haste == :double_tap { tab.tap("I'm Ben") } else { tab.click("I'm Ben") }
  expect tab.count(css(".child-card")) == 6
}

test "a slow second tap and a third leave the hand closed, and a later one opens it" {
  set_time_limit(120s)
  tab = after_lunch()
  tab.resize(375, 667)
  box = tab.bounding_box("On to tea")
  tab.tap("On to tea")
  for _ in 0..2 {
    wait(400ms)
    press_at(tab, box, :finger)
  }

  expect tab.is_visible("Tea, round 2 of 3")
  expect prompt_of(tab) == "Pass to Ben." and hand_of(tab) == ""
  wait(2s)
  tab.tap("I'm Ben")
  expect tab.count(css(".child-card")) == 6
}

test "a hasty press on a seat makes one move, and leaves the next hand closed" {
  set_time_limit(120s)
  tab = about_to_sit()
  press_hastily(tab, "Uncle Gus, seat 1", Haste.all[each(0..4)])
  expect tab.count(css(".rider")) == 1 and prompt_of(tab) == "Pass to Ben." and hand_of(tab) == ""
}

test "a hasty press on Start deals once, and leaves the hand closed" {
  set_time_limit(120s)
  tab = about_to_start()
  start = tab.bounding_box("Start")
  press_hastily(tab, "Start", Haste.all[each(0..4)])
  expect tab.count(css("dialog")) == 0
    and prompt_of(tab) == "Pass to {long_name}."
    and hand_of(tab) == ""
  expect tab.bounding_box(css(".open")).overlaps(start)
}

test "a key that's held as a dialog gives the focus back doesn't open a hand" {
  tab = open_for_two([])
  tab.press_in("I'm Ann", "?")
  hold(tab, "Got it", "enter")
  expect tab.is_focused("I'm Ann") and hand_of(tab) == ""
}

// Each control that leaves a hand to be opened, on a page where it's ready to be pressed.
fn ready_to_press(control: Int) -> (BrowserTab, Text) {
  match control {
    0 => (after_lunch(), "On to tea")
    1 => (about_to_start(), "Start")
    else => (about_to_sit(), "Uncle Gus, seat 1")
  }
}

test "for a second, no press of any kind in the same place opens a hand, and then the first does" {
  set_time_limit(120s)
  (tab, target) = ready_to_press(each(0..3))
  first = Means.all[each(0..4)]
  box = tab.bounding_box(target)
  press_by(tab, target, first)
  wait(550ms)
  for means in Means.all {
    press_at(tab, box, means)
    expect hand_of(tab) == ""
    wait(100ms)
  }

  if tab.bounding_box(css(".open")).overlaps(box) { tab.press_in(css(".open"), "enter") }
  expect hand_of(tab) == ""

  wait(60ms)
  press_by(tab, css(".open"), first)
  expect tab.count(css(".child-card")) == 6
}

test "a press that begins within the second doesn't open a hand, though it ends later" {
  set_time_limit(120s)
  tab = after_lunch()
  means = each(Means.mouse, Means.finger)
  box = tab.bounding_box("On to tea")
  press_by(tab, "On to tea", means)
  wait(900ms)
  press_at(tab, box, means, held_for: 200ms)
  expect prompt_of(tab) == "Pass to Ben." and hand_of(tab) == ""
}

test "a press somewhere else opens the hand without waiting" {
  tab = about_to_sit()
  tab.tap("Uncle Gus, seat 3")
  wait(each(0ms, 600ms))
  tab.tap("I'm Ben")
  expect tab.count(css(".child-card")) == 6
}
