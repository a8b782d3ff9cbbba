// Helpers for page tests.
import json
import test_tabs { BrowserTab, css, open_blank_tab, role }
import ./diary { Diary }
import ./picnic { Step }
import ./players { pair_of }
import ./positions { usual_seed }
import ./round { Move }

pub fn diary_after(moves: [Move]) -> Diary {
  Diary { seed: usual_seed, steps: moves.map(move => Step.play(move)) }
}

pub fn open_diary(diary: Diary) -> BrowserTab {
  tab = open_blank_tab()
  tab.store(:local, "diary", json.encode(diary))
  tab.visit("/")
  tab
}

pub fn open_after(moves: [Move]) -> BrowserTab { open_diary(diary_after(moves)) }

// Ann is red, and is dealt what you'd be. Ben is blue.
pub fn for_two(diary: Diary, red: Str = "Ann", blue: Str = "Ben") -> Diary {
  Diary { ..diary, players: :between(pair_of(red, blue)), last_pair: pair_of(red, blue) }
}

pub fn open_for_two(moves: [Move]) -> BrowserTab { open_diary(for_two(diary_after(moves))) }

pub fn saved_in(tab: BrowserTab) -> Diary {
  json.decode<Diary>(tab.stored(:local, "diary") else "")
}

// A plank's sign: how it stands, and then each team's lift.
pub fn sign_of(tab: BrowserTab, plank: Int) -> List<Text> {
  tab.texts(css("#plank-{plank} .standing, #plank-{plank} .lifts > *"))
}

pub fn deck_of(tab: BrowserTab) -> Text { tab.texts(css(".average")).join("") }

pub fn hand_of(tab: BrowserTab) -> Text { tab.texts(css(".child-card .name")).join(" ") }

pub fn prompt_of(tab: BrowserTab) -> Text { tab.texts(css(".prompt")).join("") }

// The mover opens their view, unless it's open, and makes this move by keyboard.
pub fn take_turn(tab: BrowserTab, move: Move) {
  if tab.count(css(".open")) == 1 { tab.press_in(css(".open"), "enter") }
  if move.is_hidden { tab.press("f") }
  tab.press_in("{move.child.title}, weight {move.child.weight}", "enter")
  tab.press_in(css("#seat-{move.plank}-{move.seat}"), "enter")
}

pub fn type_names(tab: BrowserTab, red: Str, blue: Str) {
  tab.type(role(:field, "Red"), red)
  tab.type(role(:field, "Blue"), blue)
}

pub fn is_warning_in_view(tab: BrowserTab, height: Int) -> Bool {
  warning = tab.bounding_box(css("dialog p", text: "This ends the picnic that you're playing."))
  dialog = tab.bounding_box(css("dialog"))
  max(dialog.y, 0.0) <= warning.y
    and warning.y + warning.height <= min(dialog.y + dialog.height, F64(height))
}
