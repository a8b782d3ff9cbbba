import test_tabs { css, role, wait }
import ./rounds { hide, show }
import ./tabs { open_after }

with test_tabs

test "a card that the rival shows is crossed off, and one that it hides isn't" {
  tab = open_after([show(:dot, 0, 1), show(:tess, 1, 1), show(:kay, 0, 2), hide(:otto, 1, 2)])
  expect tab.texts(css(".deck .unseen")).join("") == "12233455677"
  expect tab.texts(css(".deck .team-you")).join("") == "146889"
  expect tab.texts(css(".deck .team-rival")) == ["9"]
  expect tab.texts(css(".average")) == ["11 unseen cards, averaging 4.1"]
  expect tab.texts(css(".holding")) == ["4 children, 1 blanket"]
}

test "the moves are told newest first, and a hidden child is named once the plank is settled" {
  tab = open_after([show(:dot, 0, 1), hide(:tess, 0, 4), show(:kay, 0, 2), hide(:otto, 1, 2)])
  expect tab.texts(css(".move")) == [
    "Poppy hid someone on Raj's plank, in seat 2.",
    "You sat Kay on Ned's plank: 4×2=8. Poppy won Ned, 36 to 9. You got 2 children back.",
    "Poppy hid Tess on Ned's plank: 9×4=36.",
    "You sat Dot on Ned's plank: 1×1=1.",
  ]
  expect tab.count(css(".backs span")) == 4
}

test "a tie and a full plank are told apart" {
  tie = [show(:kay, 0, 5), show(:otto, 0, 4)]
  jam = [show(:dot, 2, 5), show(:dex, 2, 4), show(:kay, 2, 3), show(:bea, 2, 2), show(:theo, 2, 1)]
  expect open_after(tie[..] + jam).texts(css(".move b")) == [
    "It's full, and Gus won't budge. Everyone goes back.",
    "Ned rose on a tie. Everyone goes back.",
  ]
}

test "the arrows move through the deck as it's laid out, and stop at its edge" {
  tab = open_after([])
  tab.press_in("Uncle Gus, seat 5", "tab")
  for (key, tip) in [
    ("right", "Bea (2) is unseen"), ("down", "Bo (2) is unseen"), ("left", "Dex (1) is unseen"),
    ("up", "Dot (1) is yours"),
  ] {
    tab.press(key)
    wait(1s)
    expect tab.texts(role(:tooltip)) == [tip]
  }

  tab.press("left")
  expect tab.is_focused(css("#chip-dot"))
}
