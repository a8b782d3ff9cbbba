import json
import test_tabs { css, open_blank_tab, open_tab, wait }
import ./rounds { hide, show }
import ./tabs { diary_after, hand_of, open_diary, prompt_of, saved_in, take_turn }

with test_tabs

fn reply_to(move: Move, opponent: Captain) -> Text {
  tab = open_diary(Diary { ..diary_after([move]), players: :against(opponent) })
  wait(2s)
  reply = tab.texts(css(".move.team-blue"))[0]
  tab.close()
  reply
}

test "the rival's reply is the same whichever child you hide" {
  opponent = Captain.all[each(0..3)]
  expect reply_to(hide(:dot, 2, 5), opponent) == reply_to(hide(:theo, 2, 5), opponent)
}

test "the captain that you chose does the thinking" {
  expect reply_to(show(:dot, 2, 1), :poppy) != reply_to(show(:dot, 2, 1), :vera)
}

test "the blanket is ready just when Grandma says to hide" {
  set_time_limit(120s)
  var times_hidden = 0
  for seed in 0..8 {
    tab = open_diary(Diary { seed })
    tab.click("Ask Grandma")
    says_hide = prompt_of(tab).starts_with("Grandma would hide")
    expect tab.attribute(css(".blanket-button"), "aria-pressed") == "{says_hide}"
    if says_hide { times_hidden += 1 }
    tab.close()
  }

  expect 0 < times_hidden < 8
}

test "the first deal survives a reload before any move" {
  tab = open_tab("/")
  dealt = hand_of(tab)
  tab.reload()
  expect hand_of(tab) == dealt
}

test "from the first visit on, a new tab always opens on the same game" {
  set_time_limit(4m)
  tab = open_tab("/")
  for _ in 0..20 {
    other = open_tab("/")
    expect other.screen() == tab.screen()
    other.close()

    if tab.is_visible("Another picnic") {
      tab.click("Another picnic")
      tab.click(css("#play-felix"))
    } else if tab.count(css(".onward")) == 1 {
      tab.click(css(".onward"))
    } else {
      tab.click("Ask Grandma")
      tab.click(css(".advised"))
    }

    wait(1m)
    if tab.is_visible("See the planks") { tab.click("See the planks") }
  }

  expect tab.is_visible("Cousin Felix")
}

test "a tab that has missed some moves catches up, and doesn't play a move chosen without them" {
  tab = open_diary(diary_after([]))
  later = json.encode(diary_after([show(:dot, 2, 1), show(:tess, 2, 5)]))
  tab.store(:local, "diary", later, is_heard: false)
  tab.click("Kay, weight 4")
  tab.click("Uncle Gus, seat 4")
  wait(1m)
  expect tab.stored(:local, "diary") == later and hand_of(tab) == "Kay Remy Hana Hugo Theo"
}

test "an older save's records stay, and the next save has the same words for the winners" {
  set_time_limit(120s)
  records = `"results":[{"captain":"poppy","winner":"you"},{"captain":"vera","winner":"rival"}]`
  tab = open_blank_tab()
  tab.store(:local, "diary", `{"seed":3,"captain":"felix",` + records + `}`)
  tab.visit("/")
  take_turn(tab, show(:dot, 2, 1))
  wait(2s)
  expect tab.stored(:local, "diary")
    == `{"stet_version":2,"seed":3,"players":{"against":"felix"},`
      + `"steps":[{"play":{"child":"dot","plank":2,"seat":1,"is_hidden":false}},`
      + `{"play":{"child":"kit","plank":2,"seat":2,"is_hidden":true}}],`
      + records
      + `,"pair_results":[],"after_press":1}`
  tab.click("New game")
  expect tab.texts(css(".record")) == ["You've won 1 of 1", "Not played yet", "You've won 0 of 1"]
}

test "each rival has its own answer to Kay, and Grandma has hers to that" {
  set_time_limit(120s)
  (captain, answer, suggestion) = each(
    (Captain.poppy, show(:otto, 0, 5), "Hana in seat 4"),
    (Captain.felix, show(:kit, 0, 4), "Hugo in seat 3"),
    (Captain.vera, hide(:otto, 0, 5), "Hugo in seat 4"),
  )
  tab = open_diary(Diary { ..diary_after([show(:kay, 1, 3)]), players: :against(captain) })
  wait(2s)
  expect saved_in(tab).steps[1..] == [:play(answer)]
  tab.click("Ask Grandma")
  expect prompt_of(tab) == "Grandma would put {suggestion} of Ned's plank."
}
