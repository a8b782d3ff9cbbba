// What two players see together, which is what an onlooker would know.
import test_tabs { css, wait }
import ./positions { everyone_is_seated }
import ./rounds { hide, show }
import ./tabs { deck_of, hand_of, open_for_two, prompt_of, sign_of }

with test_tabs

test "the shared view has no hand, and takes no move" {
  tab = open_for_two([])
  expect prompt_of(tab) == "Pass to Ann." and hand_of(tab) == ""
  expect deck_of(tab) == "18 unseen cards, averaging 5.0"
  for key in ["9", "a", "5"] { tab.press(key) }
  expect tab.count(css(".rider, .chance, .blanket-button")) == 0
  expect tab.is_disabled("Ask Grandma") and tab.count(css(".seat-button[disabled]")) == 15
}

test "the page never moves for blue, and guesses at nobody" {
  tab = open_for_two([hide(:theo, 2, 4)])
  wait(1m)
  expect prompt_of(tab) == "Pass to Ben." and tab.count(css(".hunch, .boast")) == 0
  expect sign_of(tab, 2) == ["Less than 60 to go", "Ann ?", "Ben 0"]
  expect tab.texts(css(".move")) == ["Ann hid someone on Gus's plank, in seat 4."]
  expect deck_of(tab) == "18 unseen cards, averaging 5.0"
  expect tab.count(css("#plank-2 .unknown")) == 1 and tab.count(css(".worried")) == 0
}

test "both teams' blankets are closed, and both go by their names" {
  tab = open_for_two([hide(:theo, 2, 4), hide(:tess, 2, 2), show(:dot, 2, 1), show(:dex, 0, 1)])
  expect tab.texts(css(".blanket")) == ["?", "?"]
  expect sign_of(tab, 2) == ["Less than 59 to go", "Ann 1 + ?", "Ben ?"]
  expect tab.texts(css(".score p")) == ["Ann 0", "Ben 0"]
  expect tab.name_of(css("#seat-2-4")) == "Uncle Gus, seat 4: Ann's hidden child"
  expect tab.name_of(css("#seat-2-1")) == "Uncle Gus, seat 1: Ann's Dot, weight 1"
  expect ["dot", "dex", "theo"].map(child => tab.name_of(css("#chip-{child}")))
    == ["Dot (1) is Ann's", "Dex (1) is Ben's", "Theo (9) is unseen"]
}

test "the notebook says what each player holds" {
  tab = open_for_two([hide(:theo, 2, 4)])
  expect tab.texts(css("aside .team-red h2, aside .team-red .holding"))
    == ["Ann", "5 children, 1 blanket"]
  expect tab.texts(css("aside .team-blue h2, aside .team-blue .holding"))
    == ["Ben", "6 children, 2 blankets"]
}

test "a round that runs out of children takes both teams' blankets off" {
  tab = open_for_two(everyone_is_seated())
  expect tab.count(css(".blanket")) == 3 and tab.count(css(".blanket.off")) == 3
  expect sign_of(tab, 2) == ["Nobody lifted him.", "Ann 24", "Ben 24"]
  expect prompt_of(tab)
    == "Lunch is over: both teams are out of children. Ann scored 0, and Ben scored 0."
}

test "the rules explain two players" {
  tab = open_for_two([])
  tab.click("Rules")
  expect tab.has_text(css(".help"), "Two players can share one device")
}

test "clicking at random breaks nothing" {
  set_time_limit(120s)
  open_for_two([]).run_random_steps(100)
}
