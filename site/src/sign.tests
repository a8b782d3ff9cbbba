import test_tabs { css }
import ./positions { ned_is_tied_and_gus_is_full }
import ./rounds { hide, show }
import ./tabs { hand_of, open_after, prompt_of }

with test_tabs

test "a sign counts your hidden children, and marks the rival's as unknown" {
  tab = open_after([
    hide(:kay, 0, 3), show(:bea, 0, 4), show(:remy, 1, 2), hide(:otto, 1, 3), show(:dot, 2, 3),
    show(:mina, 1, 1),
  ])
  expect tab.texts(css(".standing")) == ["20 to go", "Less than 35 to go", "57 to go"]
  expect tab.texts(css(".lifts .team-red")) == ["You 12", "You 12", "You 3"]
  expect tab.texts(css(".lifts .team-blue")) == ["Poppy 8", "Poppy 3 + ?", "Poppy 0"]
  expect (tab.attribute(css("#plank-0 .meter .team-red"), "style") else "").contains("30%")
  expect (tab.attribute(css("#plank-0 .meter .team-blue"), "style") else "").contains("20%")
}

test "a tie and a full plank score nothing, and send everyone back" {
  tab = open_after(ned_is_tied_and_gus_is_full())
  expect tab.texts(css(".standing")) == ["A tie. Nobody wins.", "50 to go", "He won't budge."]
  expect tab.count(css(".risen")) == 1 and tab.count(css("#plank-0 .risen")) == 1
  expect tab.texts(css(".score p")) == ["You 0", "Poppy 0"]
  expect hand_of(tab) == "Dot Kay Remy Hana Hugo Theo"
}

test "the score carries into the next round, which the team behind leads" {
  tab = open_after([
    show(:hana, 0, 5), show(:tess, 1, 5), show(:theo, 2, 5), show(:bea, 1, 4), show(:kay, 2, 4),
  ])
  expect tab.texts(css(".standing")) == ["You won him!", "Poppy won him!", "You won him!"]
  expect prompt_of(tab) == "Lunch is over. You scored 100, and Poppy scored 50."
  tab.click("On to tea")
  expect tab.is_visible("Tea, round 2 of 3") and prompt_of(tab) == "Poppy is thinking…"
  expect tab.texts(css(".standing")) == ["45 to go", "55 to go", "65 to go"]
  expect tab.texts(css(".score p")) == ["You 100", "Poppy 50"]
  expect tab.name_of(css(".team-blue .trophy")) == "Uncle Raj, 50 points"
}
