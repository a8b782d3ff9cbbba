import json
import random
import test_tabs { BrowserTab, css, role, wait }
import ./diaries { diary_after, pair_of }
import ./diary { Diary }
import ./family { Team }
import ./picnic { Picnic }
import ./random_play { steps_to_end }
import ./rounds { show }
import ./tabs {
  hand_of, is_warning_in_view, open_after, open_diary, open_for_two, open_saved, prompt_of,
  saved_in, take_turn, type_names,
}

with test_tabs

fn names_of(tab: BrowserTab) -> List<Text> {
  [tab.value(role(:field, "Red")), tab.value(role(:field, "Blue"))]
}

fn tally_of(tab: BrowserTab) -> Text { tab.texts(css(".tally")).join("") }

test "names that match start nothing, and two blanks are Red and Blue" {
  tab = open_after([show(:dot, 0, 1), show(:dex, 0, 2)])
  under_way = tab.stored(:local, "diary")
  tab.click("New game")
  expect names_of(tab) == ["", ""] and tally_of(tab) == "Not played yet"
  for (red, blue) in [(" ann ", "ANN"), ("blue", "")] {
    type_names(tab, red, blue)
    tab.click("Start")
    expect tally_of(tab) == "Give the two players different names."
    expect tab.stored(:local, "diary") == under_way and hand_of(tab) == "Kay Remy Hana Hugo Theo"
  }

  type_names(tab, "", " ")
  tab.click("Start")
  expect prompt_of(tab) == "Pass to Red." and tab.texts(css(".score p")) == ["Red 0", "Blue 0"]
  expect tab.count(css("dialog, .rider, .child-card")) == 0
}

test "New game swaps the last pair's colors, unless that would put Blue on red or Red on blue" {
  set_time_limit(120s)
  ((red, blue), offered) = each(
    (("", ""), ("Red", "Blue")),
    (("Ann", ""), ("Ann", "Blue")),
    (("Blue", "Red"), ("Red", "Blue")),
    (("Ann", "Ben"), ("Ben", "Ann")),
  )
  tab = open_after([])
  tab.click("New game")
  type_names(tab, red, blue)
  tab.click("Start")
  expect saved_in(tab).players == :between(pair_of(red, blue))
  tab.click("New game")
  expect names_of(tab) == [offered.0, offered.1]
}

test "two who gave no names keep their colors, and their record" {
  set_time_limit(120s)
  tab = open_after([])
  tab.click("New game")
  tab.click("Start")
  win_for(tab, :blue)
  tab.click("Play again")
  expect names_of(tab) == ["Red", "Blue"] and tally_of(tab) == "Red 0, Blue 1, drawn 0"
  tab.click("Start")
  expect tab.texts(css(".open.team-red")) == ["I'm Red"]
}

test "a field takes 12 characters, besides the spaces at its ends, and the names are saved" {
  tab = open_after([])
  tab.click("New game")
  type_names(tab, "  Christabella", "Christopher Robin")
  expect names_of(tab) == ["  Christabella", "Christopher "]
  tab.press("enter")
  tab.reload()
  expect tab.texts(css(".score p")) == ["Christabella 0", "Christopher 0"]
}

test "the dialog's words stay clear of its fields on a phone" {
  tab = open_after([])
  tab.resize(375, 667)
  tab.click("New game")
  type_names(tab, "ann", "ANN")
  refusal = tab.bounding_box(css(".tally"))
  expect not tab.bounding_boxes(css(".pair input, .pair button")).any(box => box.overlaps(refusal))
  expect not tab.overflows_horizontally(css("dialog"))
}

test "a new game warns of the one under way, and can be canceled" {
  tab = open_after([show(:dot, 0, 1), show(:dex, 0, 2)])
  tab.click(css(".blanket-button"))
  tab.click("New game")
  expect tab.is_visible("This ends the picnic that you're playing.")
  tab.click("Cancel")
  expect hand_of(tab) == "Kay Remy Hana Hugo Theo"

  tab.click("New game")
  tab.click(css("#play-felix"))
  expect tab.count(css(".rider")) == 0 and tab.texts(css(".score p")) == ["You 0", "Felix 0"]
  expect tab.attribute(css(".blanket-button"), "aria-pressed") == "false"
}

test "a rival who was thinking doesn't move in the new game" {
  tab = open_after([show(:dot, 0, 1)])
  tab.click("New game")
  tab.click(css("#play-poppy"))
  wait(1m)
  expect tab.count(css(".rider")) == 0
}

const windows = [
  (320, 568), (360, 640), (375, 553), (375, 667), (667, 320), (844, 390), (1280, 800),
]

test "the warning is in view as the dialog opens, whoever is playing and however short the window" {
  set_time_limit(120s)
  moves = [show(:dot, 2, 1), show(:tess, 2, 5)]
  tab = match Captain.all.get(each(0..4)) {
    some(captain) => open_diary(Diary { ..diary_after(moves), players: :against(captain) })
    none => open_for_two(moves)
  }

  for (width, height) in windows {
    tab.resize(width, height)
    tab.press_in("New game", "enter")
    expect is_warning_in_view(tab, height)
    tab.press("escape")
  }
}

// Plays the saved picnic so that this team wins. Just the last move is made on the page.
fn win_for(tab: BrowserTab, winner: Team) {
  saved = saved_in(tab)
  var rng = random.new(1)
  loop {
    var steps = steps_to_end(saved.picnic(), edit rng)
    if Picnic.replay(saved.seed, steps).ahead() == winner and steps.pop() is some(:play(last)) {
      tab.store(:local, "diary", json.encode(Diary { ..saved, steps }))
      wait(1s)
      take_turn(tab, last)
      return wait(3s)
    }
  }
}

// This is as the page wrote it before two people could play.
const tea_with_felix = `{"seed":3,"captain":"felix","steps":[`
  + `{"play":{"child":"hana","plank":1,"seat":4,"is_hidden":false}},`
  + `{"play":{"child":"tess","plank":2,"seat":5,"is_hidden":false}},`
  + `{"play":{"child":"theo","plank":2,"seat":4,"is_hidden":false}},`
  + `{"play":{"child":"kit","plank":1,"seat":5,"is_hidden":false}},`
  + `{"play":{"child":"hugo","plank":0,"seat":5,"is_hidden":false}},"deal_again",`
  + `{"play":{"child":"hugo","plank":1,"seat":2,"is_hidden":false}}],`
  + `"results":[{"captain":"poppy","winner":"you"}]}`

test "an old save opens where it was, and a pair's record is kept apart from its rivals'" {
  set_time_limit(120s)
  tab = open_saved(tea_with_felix)
  expect tab.is_visible("Tea, round 2 of 3")
    and tab.texts(css(".score p")) == ["You 90", "Felix 60"]
  expect tab.texts(css(".move")) == ["Felix sat Hugo on Kofi's plank: 8×2=16."]

  tab.click("New game")
  type_names(tab, "Ann", "Ben")
  tab.click("Start")
  win_for(tab, :red)
  tab.click("Play again")
  expect names_of(tab) == ["Ben", "Ann"] and tally_of(tab) == "Ben 0, Ann 1, drawn 0"

  tab.type(role(:field, "Red"), "BEN")
  tab.click("Start")
  win_for(tab, :red)
  expect tab.texts(css(".finale h2")) == ["BEN wins the picnic."]
  expect tab.count(css(".confetti")) == 1

  tab.click("Play again")
  tab.click("Start")
  expect prompt_of(tab) == "Pass to Ann."
  take_turn(tab, show(saved_in(tab).picnic().round.red.hand[0], 2, 1))
  tab.click("New game")
  tab.click(css("#play-vera"))
  expect tab.texts(css(".score p")) == ["You 0", "Vera 0"] and tab.count(css(".child-card")) == 6

  tab.reload()
  tab.click("New game")
  expect names_of(tab) == ["BEN", "Ann"]
  type_names(tab, "Ann", "Ben")
  expect tally_of(tab) == "Ann 1, Ben 1, drawn 0"
  type_names(tab, "Ann", "Cal")
  expect tally_of(tab) == "Not played yet"
  expect tab.texts(css(".record")) == ["You've won 1 of 1", "Not played yet", "Not played yet"]
}
