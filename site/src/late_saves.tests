// A window that nobody touches never undoes anything. A busy window goes on reading the storage as
// it last heard of it, and its saves land late. Here that's a second browser with a copy of the
// storage, whose saves the test delivers when it likes.
import json
import random
import test_tabs { BrowserTab, css, open_blank_tab, open_tab, wait }
import ./diary { Diary }
import ./random_play { any_move }
import ./rounds { show }
import ./tabs { open_after, open_diary, open_saved, saved_in, take_turn }

with test_tabs

data Save { key: Text, text: Text? }

fn storage_of(tab: BrowserTab) -> List<Save> {
  tab.stored_keys(:local).map(key => Save { key, text: tab.stored(:local, key) })
}

fn deliver(saves: [Save], tab: BrowserTab) {
  for save in saves { tab.store(:local, save.key, save.text) }
}

// What a window saves in this time, if nobody touches it and it hears nothing more.
fn saves_of_busy_window(heard: [Save], time: Duration) -> List<Save> {
  busy = open_blank_tab(browser: "busy")
  for key in busy.stored_keys(:local) { busy.store(:local, key, none) }
  deliver(heard, busy)
  busy.visit("/")
  wait(time)
  saves = storage_of(busy).filter(save => not heard.has(save))
  busy.close()
  saves
}

fn after_seating_dex() -> BrowserTab {
  tab = open_diary(Diary { seed: 4, players: :against(:vera) })
  take_turn(tab, show(:dex, 2, 1))
  tab
}

test "a move stays, though a slow window saves the rival's last answer over it" {
  set_time_limit(120s)
  first = after_seating_dex()
  second = open_tab("/")
  late = saves_of_busy_window(storage_of(first), 1350ms)
  take_turn(first, show(:bea, 1, 1))
  deliver(late, first)
  wait(1m)
  expect first.count(css(".move")) == 4 and second.screen() == first.screen()
  expect saved_in(first).steps.size == 4 and saved_in(first).steps[2] == :play(show(:bea, 1, 1))
}

test "the rival answers once in another window, if the move's own is closed" {
  first = after_seating_dex()
  second = open_tab("/")
  first.close()
  wait(1m)
  expect second.count(css(".move")) == 2 and saved_in(second).steps.size == 2
}

test "if a late save lands while no window is open, the rival just plays its last answer again" {
  set_time_limit(120s)
  tab = open_after([])
  take_turn(tab, show(:dot, 2, 1))
  wait(2s)
  expect tab.texts(css(".move"))[0] == "Poppy hid someone on Gus's plank, in seat 5."
  late = tab.stored(:local, "diary")
  take_turn(tab, show(:kay, 1, 1))
  wait(2s)
  moves = tab.texts(css(".move"))
  expect moves[..2]
    == ["Poppy sat Otto on Ned's plank: 5×1=5.", "You sat Kay on Raj's plank: 4×1=4."]
  tab.close()

  next = open_saved(late else panic("the move was saved"))
  expect next.texts(css(".move")) == moves[1..] and moves.size == 4
  wait(2s)
  expect next.texts(css(".move")) == moves
}

// Makes a move, deals or starts a new game, or else leaves the rival to think.
fn carry_on(tab: BrowserTab, edit rng: random.Rng) {
  picnic = saved_in(tab).picnic()
  if picnic.is_over() or rng.chance(0.15) {
    tab.press_in("New game", "enter")
    tab.press_in(css("#play-poppy"), "enter")
  } else if any_move(picnic.round, edit rng) is some(move) {
    if picnic.round.mover() == :red { take_turn(tab, move) }
  } else {
    tab.press_in(css(".onward"), "enter")
  }
}

// A game that's up to three steps short of a new deal or of its result.
fn nearing_an_end(edit rng: random.Rng) -> Diary {
  var diary = Diary { seed: rng.below(1000) }
  for _ in 0..rng.between(1, 3) {
    diary.record(:deal_again, diary.bookmark())
    while any_move(diary.picnic().round, edit rng) is some(move) {
      diary.record(:play(move), diary.bookmark())
    }
  }

  Diary { ..diary, steps: diary.steps[..diary.steps.size - rng.between(1, 3)], results: [] }
}

fn game_of(diary: Diary) -> Text {
  json.encode(Diary {
    seed: diary.seed,
    players: diary.players,
    steps: diary.steps,
    results: diary.results,
  })
}

test "whatever untouched windows save, and however late, the page and the save stay as they were" {
  set_time_limit(4m)
  var rng = random.new(each(0..6))

  // One window was opened before anything had been saved.
  var late = [saves_of_busy_window([], 1s)].list()
  tab = open_diary(nearing_an_end(edit rng))
  wait(1m)
  tab.press("escape")
  for _ in 0..8 {
    carry_on(tab, edit rng)
    late.push(saves_of_busy_window(storage_of(tab), Duration.from_ms(rng.between(1200, 4000))))
    if rng.chance(0.7) { wait(1m) }
    if tab.is_visible("See the planks") { tab.press("escape") }

    (screen, saved) = (tab.screen(), saved_in(tab))
    for _ in 0..2 { deliver(late[rng.below(late.size)], tab) }
    expect tab.screen() == screen and game_of(saved_in(tab)) == game_of(saved)
  }
}

test "a late save undoes nothing, though every other window has been closed by then" {
  set_time_limit(4m)
  var rng = random.new(each(0..6))
  tab = open_diary(nearing_an_end(edit rng))
  var late = List<Save>()
  for _ in 0..4 {
    late += saves_of_busy_window(storage_of(tab), 3s)
    wait(1m)
    tab.press("escape")
    carry_on(tab, edit rng)
  }

  wait(1m)
  (screen, saved) = (tab.screen(), saved_in(tab))
  tab.close()
  next = open_blank_tab()
  deliver(late, next)
  next.visit("/")
  wait(1m)
  expect next.screen() == screen and game_of(saved_in(next)) == game_of(saved)
}
