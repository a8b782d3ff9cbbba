import test_tabs { BrowserTab, css, wait }
import ./rounds { hide, show }
import ./tabs { hand_of, open_after, prompt_of }

with test_tabs

fn sit(tab: BrowserTab, card: Str, seat: Str) {
  tab.click(card)
  tab.click(seat)
}

test "with an empty hand you're skipped, and the rival moves twice" {
  // Four of your children stay to hold up Ned. Poppy is left with Dex and Bea, and neither can
  // settle a plank alone.
  tab = open_after([
    show(:dot, 0, 4), show(:dex, 0, 5), show(:theo, 0, 1), show(:tess, 1, 2), show(:hana, 0, 2),
    show(:mina, 1, 3), show(:hugo, 0, 3), show(:otto, 2, 2), show(:kay, 1, 1), show(:kit, 2, 3),
  ])
  sit(tab, "Remy, weight 6", "Uncle Gus, seat 1")
  for holding in ["2 children", "1 child,"] {
    expect tab.has_text(css(".holding"), holding)
    expect prompt_of(tab) == "You have nobody left, so Poppy plays on." and hand_of(tab) == ""
    expect tab.count(css(".seat-button[disabled]")) == 15 and tab.is_disabled("Ask Grandma")
    expect tab.count(css(".onward")) == 0
    wait(1500ms)
  }

  expect tab.count(css(".move.team-rival")) == 7 and tab.count(css(".move.team-you")) == 6
}

test "a rival with an empty hand is skipped, until it gets a child back" {
  // Poppy wins Ned and plays out her hand, while Dot and Kay come back to yours.
  tab = open_after([
    show(:dot, 0, 5), show(:tess, 0, 2), show(:kay, 0, 1), show(:mina, 0, 3), show(:remy, 1, 1),
    show(:otto, 0, 4), show(:hana, 1, 2), show(:kit, 1, 3), show(:hugo, 2, 1), show(:dex, 2, 3),
    show(:theo, 2, 2), show(:bea, 2, 4),
  ])
  sit(tab, "Dot, weight 1", "Uncle Raj, seat 4")
  wait(1m)
  expect tab.texts(css(".holding")) == ["0 children, 2 blankets"]
  expect prompt_of(tab) == "Your turn. Pick a child, and then a seat." and hand_of(tab) == "Kay"
  expect tab.count(css(".move.team-rival")) == 6

  sit(tab, "Kay, weight 4", "Uncle Raj, seat 5")
  expect tab.texts(css(".holding")) == ["1 child, 2 blankets"]
  expect prompt_of(tab) == "You have nobody left, so Poppy plays on."

  // Kit has just one seat to go to, and leaves Gus three short.
  wait(1m)
  expect tab.texts(css(".standing")) == ["Poppy won him!", "You won him!", "He won't budge."]
  expect prompt_of(tab) == "Lunch is over. You scored 50, and Poppy scored 40."
}

test "a round ends when both hands are empty, and its open planks score nothing" {
  tab = open_after([
    show(:dot, 0, 4), show(:dex, 1, 4), show(:theo, 0, 1), show(:bea, 1, 3), show(:hana, 0, 2),
    hide(:tess, 1, 2), show(:hugo, 0, 3), show(:mina, 2, 3), show(:kay, 1, 1), show(:kit, 2, 2),
    show(:remy, 2, 4), show(:otto, 2, 1),
  ])
  wait(1m)

  // Poppy has more lift on Raj's plank, where Tess stays hidden, and you have more on Gus's.
  expect tab.texts(css(".standing")) == ["You won him!", "Less than 36 to go", "14 to go"]
  expect prompt_of(tab) == "Lunch is over. You scored 40, and Poppy scored 0."
  expect tab.texts(css(".holding")) == ["0 children, 1 blanket"] and tab.count(css(".move")) == 12
  expect tab.count(css(".seat-button[disabled]")) == 15 and tab.is_disabled("Ask Grandma")
  expect tab.count(css(".finale")) == 0

  tab.click("On to tea")
  expect tab.texts(css(".standing")) == ["45 to go", "55 to go", "65 to go"]
  expect tab.texts(css(".score p")) == ["You 40", "Poppy 0"]
  expect tab.texts(css(".holding")) == ["6 children, 2 blankets"]
    and tab.count(css(".child-card")) == 6
  expect prompt_of(tab) == "Poppy is thinking…"
}
