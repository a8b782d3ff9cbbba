import test_tabs { BrowserTab, css, open_tab, role, wait }
import ./positions {
  blue_has_played_on, dex_and_bea_are_back, dex_is_seated_again, gus_is_full, gus_is_lost,
  hana_would_win_gus, ned_is_tied, ned_is_tied_and_gus_is_full,
}
import ./rounds { hide, show }
import ./tabs { open_after, open_for_two, prompt_of, take_turn }

with test_tabs

test "a card that the rival shows is crossed off, and one that it hides isn't" {
  tab = open_after([show(:dot, 0, 1), show(:tess, 1, 1), show(:kay, 0, 2), hide(:otto, 1, 2)])
  expect tab.texts(css(".deck .unseen")).join("") == "12233455677"
  expect tab.texts(css(".deck .team-red")).join("") == "146889"
  expect tab.texts(css(".deck .team-blue")) == ["9"]
  expect tab.texts(css(".average")) == ["11 unseen cards, averaging 4.1"]
  expect tab.texts(css(".holding")) == ["4 children, 1 blanket"]
}

test "the moves are told newest first, and a hidden child is named once the plank is settled" {
  tab = open_after([show(:dot, 0, 1), hide(:tess, 0, 4), show(:kay, 0, 2), hide(:otto, 1, 2)])
  expect tab.texts(css(".move")) == [
    "Poppy hid someone on Raj's plank, in seat 2.",
    "You sat Kay on Ned's plank: 4×2=8. Poppy won Ned, 36 to 9. You got 2 children back.",
    "Poppy hid Tess on Ned's plank: 9×4=36.",
    "You sat Dot on Ned's plank: 1×1=1.",
  ]
  expect tab.count(css(".card-row span")) == 4
}

test "a tie and a full plank are told apart" {
  expect open_after(ned_is_tied_and_gus_is_full()).texts(css(".move b")) == [
    "It's full, and Gus won't budge. Everyone goes back.",
    "Ned rose on a tie. Everyone goes back.",
  ]
}

test "the arrows move through the deck as it's laid out, and stop at its edge" {
  tab = open_after([])
  tab.press_in("Uncle Gus, seat 5", "tab")
  for (key, tip) in [
    ("right", "Bea (2) is unseen"), ("down", "Bo (2) is unseen"), ("left", "Dex (1) is unseen"),
    ("up", "Dot (1) is yours"),
  ] {
    tab.press(key)
    wait(1s)
    expect tab.texts(role(:tooltip)) == [tip]
  }

  tab.press("left")
  expect tab.is_focused(css("#chip-dot"))
}

// A hand's row, with a # for each back, and then its "Got back" line if it has one.
fn noted(tab: BrowserTab, team: Team) -> List<Text> {
  section = "aside section.team-{team.name}"
  cards = tab.texts(css("{section} .card-row span"))
  expect tab.texts(css("{section} .face-up")) == cards.filter(card => card != "")
  row: List<Text> = [cards.map(card => if card == "" { "#" } else { card }).join("")]
  row + tab.texts(css("{section} .got-back"))
}

test "the rival's children turn face up as they come back" {
  tab = open_after(hana_would_win_gus())
  expect noted(tab, :blue) == ["####"]
  take_turn(tab, show(:hana, 2, 4))
  expect noted(tab, :blue) == ["12####", "Got back: Dex 1, Bea 2"]
  expect tab.texts(css(".holding, .holding + p"))
    == ["6 children, 2 blankets", "Got back: Dex 1, Bea 2"]
}

test "a child who's seated again leaves the row, in the shared view and in a player's own" {
  tab = open_for_two(dex_and_bea_are_back())
  expect noted(tab, :blue) == ["12####", "Got back: Dex 1, Bea 2"] and noted(tab, :red) == ["###"]
  take_turn(tab, show(:dex, 0, 1))
  expect noted(tab, :blue) == ["2####", "Got back: Bea 2"]
  tab.click("I'm Ann")
  expect noted(tab, :blue) == ["2####", "Got back: Bea 2"]
}

test "a child who comes back twice is shown once, in another tab and after a reload too" {
  tab = open_for_two(dex_is_seated_again())
  other = open_tab("/")
  for move in [show(:kay, 0, 2), show(:bea, 0, 3)] { take_turn(tab, move) }
  expect noted(tab, :blue) == ["####"]
  take_turn(tab, show(:remy, 0, 5))
  expect noted(tab, :blue) == ["12####", "Got back: Dex 1, Bea 2"]
  wait(1s)
  expect noted(other, :blue) == ["12####", "Got back: Dex 1, Bea 2"]
  tab.reload()
  expect noted(tab, :blue) == ["12####", "Got back: Dex 1, Bea 2"]
}

test "the cards stay when a round ends, and the next deal clears them" {
  tab = open_for_two(blue_has_played_on())
  take_turn(tab, show(:tess, 1, 4))
  expect prompt_of(tab).starts_with("Lunch is over.")
  expect noted(tab, :red) == ["8", "Got back: Hugo 8"]
  expect noted(tab, :blue) == ["2##", "Got back: Bea 2"]
  tab.click("On to tea")
  expect noted(tab, :red) == ["######"] and noted(tab, :blue) == ["######"]
}

test "a full plank turns both teams' children face up, in the deck's order" {
  tab = open_for_two(gus_is_full())
  expect noted(tab, :red) == ["146###", "Got back: Dot 1, Kay 4, Remy 6"]
  expect noted(tab, :blue) == ["12####", "Got back: Dex 1, Bea 2"]
}

test "a tie turns both teams' children face up" {
  tab = open_for_two(ned_is_tied())
  expect noted(tab, :red) == ["4#####", "Got back: Kay 4"]
  expect noted(tab, :blue) == ["5#####", "Got back: Otto 5"]
}

test "twins who come back have a card each" {
  tab = open_for_two([show(:hugo, 2, 1), show(:tess, 2, 5), show(:hana, 2, 2)])
  expect noted(tab, :red) == ["88####", "Got back: Hana 8, Hugo 8"]
  expect noted(tab, :blue) == ["#####"]
}

test "a blanket turns the cards over until it comes off, whoever is under it" {
  (hidden, afterward) =
    each((Child.dex, "Got back: Dex 1, Bea 2"), (Child.kit, "Got back: Dex 1, Bea 2, Kit 4"))
  tab = open_for_two(dex_and_bea_are_back())
  take_turn(tab, hide(hidden, 0, 1))
  expect noted(tab, :blue) == ["#####"]
  take_turn(tab, show(:hugo, 0, 5))
  expect noted(tab, :blue)[1] == afterward
}

test "the shared view takes another blanket to hide a 1, though both 1s are in view" {
  tab = open_for_two(gus_is_lost() + [hide(:mina, 1, 5), hide(:hana, 1, 3), show(:dex, 0, 1)])
  expect tab.count(css(".got-back")) == 0
  tab.click("I'm Ann")
  expect tab.texts(css(".got-back")) == ["Got back: Tess 9"]
}

test "the rules explain the cards that are face up" {
  tab = open_after([])
  tab.click("Rules")
  expect tab.has_text(css(".help"), "The notebook turns face up the children")
}
