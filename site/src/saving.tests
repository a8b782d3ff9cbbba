import json
import test_tabs { css, open_tab, wait }
import ./diaries { diary_after }
import ./rounds { show }
import ./tabs { hand_of, open_after, open_diary, open_saved, prompt_of, take_turn }

with test_tabs

test "the first deal survives a reload before any move" {
  tab = open_tab("/")
  dealt = hand_of(tab)
  tab.reload()
  expect hand_of(tab) == dealt
}

test "a reload in the rival's turn loses nothing" {
  tab = open_after([])
  tab.click("Dot, weight 1")
  tab.click("Uncle Gus, seat 1")
  tab.reload()
  wait(1m)
  expect hand_of(tab) == "Kay Remy Hana Hugo Theo" and tab.count(css(".rider")) == 2
}

test "two tabs share one game, in which the rival still moves once" {
  first = open_after([])
  second = open_tab("/")
  second.click("Dot, weight 1")
  first.click("Dot, weight 1")
  first.click("Uncle Gus, seat 1")
  wait(1m)
  expect first.count(css(".rider")) == 2 and second.count(css(".rider")) == 2
  expect prompt_of(second) == "Your turn. Pick a child, and then a seat."
}

test "from the first visit on, a new tab always opens on the same game" {
  set_time_limit(4m)
  tab = open_tab("/")
  for _ in 0..20 {
    other = open_tab("/")
    expect other.screen() == tab.screen()
    other.close()

    if tab.is_visible("Another picnic") {
      tab.click("Another picnic")
      tab.click(css("#play-felix"))
    } else if tab.count(css(".onward")) == 1 {
      tab.click(css(".onward"))
    } else {
      tab.click("Ask Grandma")
      tab.click(css(".advised"))
    }

    wait(1m)
    if tab.is_visible("See the planks") { tab.click("See the planks") }
  }

  expect tab.is_visible("Cousin Felix")
}

test "a tab that has missed some moves catches up, and doesn't play a move chosen without them" {
  tab = open_diary(diary_after([]))
  later = json.encode(diary_after([show(:dot, 2, 1), show(:tess, 2, 5)]))
  tab.store(:local, "diary", later, is_heard: false)
  tab.click("Kay, weight 4")
  tab.click("Uncle Gus, seat 4")
  wait(1m)
  expect tab.stored(:local, "diary") == later and hand_of(tab) == "Kay Remy Hana Hugo Theo"
}

test "the game goes on when it can't be saved" {
  tab = open_after([])
  tab.set_storage_full(true)
  tab.click("Dot, weight 1")
  tab.click("Uncle Gus, seat 1")
  wait(1m)
  expect tab.count(css(".rider")) == 2
}

test "an older save's records stay, and the next save has the same words for the winners" {
  set_time_limit(120s)
  records = `"results":[{"captain":"poppy","winner":"you"},{"captain":"vera","winner":"rival"}]`
  tab = open_saved(`{"seed":3,"captain":"felix",` + records + `}`)
  take_turn(tab, show(:dot, 2, 1))
  wait(2s)
  expect tab.stored(:local, "diary")
    == `{"stet_version":2,"seed":3,"players":{"against":"felix"},`
      + `"steps":[{"play":{"child":"dot","plank":2,"seat":1,"is_hidden":false}},`
      + `{"play":{"child":"kit","plank":2,"seat":2,"is_hidden":true}}],`
      + records
      + `,"pair_results":[],"after_press":1}`
  tab.click("New game")
  expect tab.texts(css(".record")) == ["You've won 1 of 1", "Not played yet", "You've won 0 of 1"]
}
