// A window that nobody touches never undoes anything. A busy window goes on reading the storage as
// it last heard of it, and its saves land late. Here that's a second browser with a copy of the
// storage, whose saves the test delivers when it likes.
import test_tabs { BrowserTab, css, open_blank_tab, open_tab, wait }
import ./diary { Diary }
import ./rounds { show }
import ./tabs { open_diary, saved_in, take_turn }

with test_tabs

data Save { key: Text, text: Text? }

fn storage_of(tab: BrowserTab) -> List<Save> {
  tab.stored_keys(:local).map(key => Save { key, text: tab.stored(:local, key) })
}

fn deliver(saves: [Save], tab: BrowserTab) {
  for save in saves { tab.store(:local, save.key, save.text) }
}

// What a window saves in this time, if nobody touches it and it hears nothing more.
fn saves_of_busy_window(heard: [Save], time: Duration) -> List<Save> {
  busy = open_blank_tab(browser: "busy")
  for key in busy.stored_keys(:local) { busy.store(:local, key, none) }
  deliver(heard, busy)
  busy.visit("/")
  wait(time)
  saves = storage_of(busy).filter(save => not heard.has(save))
  busy.close()
  saves
}

fn after_seating_dex() -> BrowserTab {
  tab = open_diary(Diary { seed: 4, players: :against(:vera) })
  take_turn(tab, show(:dex, 2, 1))
  tab
}

test "a move stays, though a slow window saves the rival's last answer over it" {
  set_time_limit(120s)
  first = after_seating_dex()
  second = open_tab("/")
  late = saves_of_busy_window(storage_of(first), 1350ms)
  take_turn(first, show(:bea, 1, 1))
  deliver(late, first)
  wait(1m)
  expect first.count(css(".move")) == 4 and second.screen() == first.screen()
  expect saved_in(first).steps.size == 4 and saved_in(first).steps[2] == :play(show(:bea, 1, 1))
}

test "the rival answers once in another window, if the move's own is closed" {
  first = after_seating_dex()
  second = open_tab("/")
  first.close()
  wait(1m)
  expect second.count(css(".move")) == 2 and saved_in(second).steps.size == 2
}
