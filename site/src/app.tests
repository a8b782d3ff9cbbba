import test_tabs { css, open_tab, wait }
import ./positions { theo_would_win_gus }
import ./rounds { hide, show }
import ./tabs { hand_of, open_after, prompt_of }

with test_tabs

test "each uncle has his load printed on him" {
  expect open_tab("/").texts(css(".uncle .load")) == ["40", "50", "60"]
}

test "you seat a child, and the rival answers once" {
  tab = open_after([])
  expect hand_of(tab) == "Dot Kay Remy Hana Hugo Theo"
  tab.click("Kay, weight 4")
  expect tab.texts(css("#plank-2 .marker")) == ["+4", "+8", "+12", "+16", "+20"]
  tab.click("Uncle Gus, seat 3")
  expect tab.texts(css("#plank-2 [data-seat='3'] .tag")) == ["12"]
  expect hand_of(tab) == "Dot Remy Hana Hugo Theo"
  expect prompt_of(tab) == "Poppy is thinking…" and tab.is_disabled("Uncle Ned, seat 1")

  wait(1m)
  expect tab.count(css(".rider.team-blue")) == 1
  expect tab.is_disabled("Uncle Gus, seat 3: your Kay, weight 4")
  expect prompt_of(tab) == "Your turn. Pick a child, and then a seat."
}

test "a seat asks for a child if none is picked, or the child was put down again" {
  tab = open_after([])
  tab.click("Kay, weight 4")
  tab.click("Kay, weight 4")
  tab.click("Uncle Gus, seat 3")
  expect tab.is_visible("Pick a child from your hand first.")
  expect tab.count(css(".rider")) == 0
}

test "a blanket covers one child, and there are only two" {
  tab = open_after([hide(:dot, 2, 1), show(:dex, 1, 1)])
  tab.click(css(".blanket-button"))
  tab.click("Kay, weight 4")
  expect prompt_of(tab) == "Where will Kay hide?"
  tab.click("Uncle Gus, seat 2")
  expect tab.count(css(".rider.team-red .blanket")) == 2
  expect tab.is_disabled(css(".blanket-button")) and tab.is_visible("0 left")
}

test "the next child is face up unless you ask again" {
  tab = open_after([])
  tab.click(css(".blanket-button"))
  tab.click("Dot, weight 1")
  tab.click("Uncle Gus, seat 1")
  wait(1m)
  tab.click("Kay, weight 4")
  expect prompt_of(tab) == "Where will Kay sit?"
}

test "a hidden child helps to raise an uncle, and your losers come back" {
  tab = open_after([show(:dot, 0, 1), hide(:tess, 0, 4)])
  expect tab.texts(css("#plank-0 .tag")) == ["1", "?"] and tab.count(css(".risen")) == 0
  tab.click("Kay, weight 4")
  tab.click("Uncle Ned, seat 2")
  expect tab.texts(css("#plank-0 .tag")) == ["1", "8", "36"]
    and tab.count(css("#plank-0 .risen")) == 1
  expect tab.texts(css(".rider.gone .tag")) == ["1", "8"]
  expect hand_of(tab) == "Dot Kay Remy Hana Hugo Theo"
}

test "the page is the same whichever child the rival hides" {
  with_dex = open_after([show(:dot, 0, 1), hide(:dex, 2, 4)]).screen()
  expect open_after([show(:dot, 0, 1), hide(:tess, 2, 4)]).screen() == with_dex
}

test "Grandma picks a child and marks the seat that she names, until you pick another" {
  tab = open_after(theo_would_win_gus())
  tab.click("Ask Grandma")
  expect prompt_of(tab) == "Grandma would put Theo in seat 4 of Gus's plank."
  expect tab.count(css(".advised")) == 1 and tab.count(css("#seat-2-4 .advised")) == 1
  tab.press("1")
  expect prompt_of(tab) == "Where will Dot sit?" and tab.count(css(".advised")) == 0
}

test "the sound stays off after a reload" {
  tab = open_tab("/")
  expect tab.attribute("Sound", "aria-pressed") == "true"
  tab.click("Sound")
  tab.reload()
  expect tab.attribute("Sound", "aria-pressed") == "false"
}

test "clicking at random breaks nothing" {
  set_time_limit(120s)
  open_after([]).run_random_steps(150)
}
