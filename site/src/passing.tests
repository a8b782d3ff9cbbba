import json
import test_tabs { BrowserTab, css, open_tab, wait }
import ./diaries { diary_after, for_two }
import ./positions { blue_has_played_on, red_has_just_hugo, red_has_run_out, theo_would_win_gus }
import ./rounds { hide, show }
import ./tabs { deck_of, hand_of, open_for_two, prompt_of, sign_of, take_turn }

with test_tabs

// Each tag on the lawn, after its plank and seat.
fn tags_of(tab: BrowserTab) -> List<Text> {
  var tags = List<Text>()
  for at, uncle in ["Ned", "Raj", "Gus"] {
    for seat in 1..=5 {
      tags += tab.texts(css("#seat-{at}-{seat} .chance")).map(tag => "{uncle} {seat}: {tag}")
    }
  }

  tags
}

fn is_shared(tab: BrowserTab, next: Str) -> Bool {
  prompt_of(tab) == "Pass to {next}." and tab.texts(css("#hand button")) == ["I'm {next}"]
}

test "a player's button opens their own view, by keyboard too" {
  tab = open_for_two([])
  for key in ["9", "f"] { tab.press(key) }
  expect is_shared(tab, "Ann")
  tab.press_in("I'm Ann", each("enter", "space"))
  expect hand_of(tab) == "Dot Kay Remy Hana Hugo Theo" and tab.name_of(css("#hand")) == "Ann's hand"
  expect deck_of(tab) == "12 unseen cards, averaging 4.5"
  expect tab.count(css("#hand [aria-pressed='true']")) == 0
  expect tab.texts(css("aside h2, .holding"))[..2] == ["Ben", "6 children, 2 blankets"]
}

test "a move brings back the shared view, and blue's own view is from blue's side" {
  tab = open_for_two([])
  take_turn(tab, hide(:theo, 2, 4))
  expect is_shared(tab, "Ben") and sign_of(tab, 2) == ["Less than 60 to go", "Ann ?", "Ben 0"]

  tab.click("I'm Ben")
  expect hand_of(tab) == "Dex Bea Mina Kit Otto Tess" and tab.count(css("#hand .team-red")) == 0
  expect deck_of(tab) == "12 unseen cards, averaging 5.5"
  expect prompt_of(tab) == "Ben's turn. Pick a child, and then a seat."
  expect tab.count(css("#hand [aria-pressed='true'], .hunch, .boast")) == 0
  tab.press("9")
  expect tags_of(tab) == ["Ned 5: win", "Gus 3: may lose", "Gus 5: may win"]
  expect tab.texts(css(".good")) == ["win", "may win"] and tab.texts(css(".bad")) == ["may lose"]
}

test "a player sees under their own blanket, until a reload, and both see the uncle rise" {
  tab = open_for_two([hide(:theo, 2, 4)])
  take_turn(tab, hide(:tess, 2, 2))
  expect sign_of(tab, 2) == ["Less than 60 to go", "Ann ?", "Ben ?"]
  tab.click("I'm Ann")
  expect sign_of(tab, 2) == ["Less than 24 to go", "Ann 36", "Ben ?"]
  expect tab.texts(css("#plank-2 .blanket")) == ["?", "9"]
  tab.reload()
  expect is_shared(tab, "Ann")

  tab.click("I'm Ann")
  tab.press("6")
  expect tags_of(tab) == ["Gus 1: may win", "Gus 3: may win", "Gus 5: win"]
  tab.click("Uncle Gus, seat 1")
  expect is_shared(tab, "Ben") and sign_of(tab, 2)[0] == "Ann won him!"
  expect tab.texts(css(".move"))[0].ends_with("Ann won Gus, 42 to 18. Ben got 1 child back.")
  expect deck_of(tab) == "15 unseen cards, averaging 4.4"
}

test "Grandma advises whoever's view is open, and her advice goes with it" {
  tab = open_for_two(theo_would_win_gus())
  tab.click("I'm Ann")
  tab.click("Ask Grandma")
  expect prompt_of(tab) == "Grandma would put Theo in seat 4 of Gus's plank."
  take_turn(tab, hide(:dot, 2, 1))
  expect is_shared(tab, "Ben") and tab.count(css(".advised, .ready")) == 0

  tab.click("I'm Ben")
  expect tab.count(css(".advised, #hand [aria-pressed='true']")) == 0
  tab.click("Ask Grandma")
  expect tab.has_text(css(".prompt"), tab.texts(css("[aria-pressed='true'] .name"))[0])
  expect tab.count(css(".advised")) == 1
}

test "a view stays while the other hand is empty, and goes when the round ends" {
  set_time_limit(120s)
  tab = open_for_two([])
  for move in red_has_run_out() { take_turn(tab, move) }
  expect is_shared(tab, "Ben")
  take_turn(tab, show(:dex, 1, 3))
  expect hand_of(tab) == "Bea Kit Otto Tess"
  expect prompt_of(tab) == "Ann has nobody left, so Ben plays on."
  tab.press("9")
  expect prompt_of(tab) == "Where will Tess sit?"

  tab.click("Uncle Raj, seat 4")
  expect tab.texts(css(".move"))[0].contains("Ben won Raj, 42 to 16.")
  expect prompt_of(tab) == "Lunch is over. Ann scored 100, and Ben scored 50."
  expect hand_of(tab) == "" and deck_of(tab) == "8 unseen cards, averaging 4.9"
  expect tab.count(css("#chip-kit.unseen, #chip-otto.unseen")) == 2
  tab.click("On to tea")
  expect is_shared(tab, "Ben")
}

test "a new tab, or another tab's move, gives the shared view, though the turn is the same player's" {
  first = open_for_two(red_has_run_out())
  first.click("I'm Ben")
  for key in ["9", "f"] { first.press(key) }
  second = open_tab("/")
  expect is_shared(second, "Ben")
  take_turn(second, show(:dex, 1, 3))
  wait(1s)
  expect is_shared(first, "Ben") and hand_of(second) == "Bea Kit Otto Tess"
  first.click("I'm Ben")
  expect first.count(css("#hand [aria-pressed='true']")) == 0
}

test "a tab that has missed a move drops its own, and gives the shared view" {
  tab = open_for_two(red_has_run_out())
  tab.click("I'm Ben")
  later = json.encode(for_two(diary_after(blue_has_played_on())))
  tab.store(:local, "diary", later, is_heard: false)
  take_turn(tab, show(:tess, 1, 5))
  expect is_shared(tab, "Ben") and tab.stored(:local, "diary") == later
}

test "two can go on passing when the game can't be saved" {
  tab = open_for_two(red_has_just_hugo())
  tab.set_storage_full(true)
  take_turn(tab, show(:hugo, 1, 2))
  expect is_shared(tab, "Ben")
  take_turn(tab, show(:dex, 1, 3))
  expect hand_of(tab) == "Bea Kit Otto Tess"
}
