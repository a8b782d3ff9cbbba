import test_tabs { css, role, wait }
import ./rounds { show }
import ./tabs { open_after, prompt_of }

with test_tabs

test "a whole move can be typed" {
  tab = open_after([])
  for key in ["6", "f", "b", "4"] { tab.press(key) }
  expect tab.texts(css("#plank-1 [data-seat='4'] .blanket")) == ["6"]
}

test "the keys can't take a seat that's gone, and the child stays picked" {
  tab = open_after([show(:dot, 0, 1), show(:dex, 0, 5)])
  for key in ["6", "a", "5"] { tab.press(key) }
  expect tab.is_visible("That seat isn't free.") and prompt_of(tab) == "Where will Remy sit?"
}

test "the keys can't move in the rival's turn" {
  tab = open_after([show(:dot, 0, 1)])
  for key in ["6", "a", "5"] { tab.press(key) }
  expect tab.count(css(".rider")) == 1
}

test "the rules' picture agrees with its caption, and the game takes no keys behind it" {
  tab = open_after([])
  tab.press("?")
  expect tab.texts(css(".help .risen .tag")) == ["18", "25"]
  expect tab.texts(css(".help .cheering.team-red .tag")) == ["25"]
  for key in ["6", "a", "5"] { tab.press(key) }
  tab.click("Got it")
  expect tab.count(css(".rider")) == 0
}

test "Tab brings a seat out from under the cloth" {
  tab = open_after([])
  tab.resize(900, 520)
  tab.press_in("Uncle Raj, seat 5", "tab")
  wait(1s)
  expect tab.is_focused("Uncle Gus, seat 1")
  expect not tab.bounding_box(css("#marker-2-1")).overlaps(tab.bounding_box(css("#hand")))
}

test "whatever Tab goes to can be seen, in a window of any height" {
  set_time_limit(4m)
  (width, height) = each((360, 640), (667, 375), (900, 520), (900, 1000), (1280, 540))
  tab = open_after([])
  tab.resize(width, height)
  tab.focus("Sound")

  // There are 15 seats, and then the notebook.
  tab.press("tab")
  var stops = 0
  while tab.count(css("main :focus")) == 1 {
    wait(1s)
    box = tab.bounding_box(css(":focus .marker, aside :focus"))
    expect 0.0 < box.y + box.height / 2.0 < tab.bounding_box(css(".prompt")).y
    stops += 1
    tab.press("tab")
  }

  expect stops > 15
}

test "the keyboard can find out whose head a trophy is" {
  tab = open_after([show(:hana, 0, 5), show(:dex, 1, 1)])
  tab.press_in("Ask Grandma", "shift+tab")
  wait(1s)
  expect tab.texts(role(:tooltip)) == ["Uncle Ned, 40 points"]
}

test "Tab and the arrows reach everything that has a tip" {
  set_time_limit(120s)
  tab = open_after([show(:hana, 0, 5), show(:tess, 1, 5), show(:dot, 2, 1), show(:bea, 1, 4)])
  focused = css("[data-tip]:focus")
  var tips = Set<Text>()
  for _ in 0..30 {
    tab.press("tab")
    while tab.count(focused) == 1 and tips.add(tab.name_of(focused)) { tab.press("down") }
  }

  expect tips.size == tab.count(css("[data-tip]"))
  expect tips.has("Uncle Raj, 50 points") and tips.has("Tess (9) is Poppy's")
}
