// Helpers for page tests.
import json
import test_tabs { BrowserTab, css, open_blank_tab, role }
import ./diaries { diary_after, for_two }
import ./diary { Diary }
import ./round { Move }

pub fn open_saved(text: Str) -> BrowserTab {
  tab = open_blank_tab()
  tab.store(:local, "diary", text)
  tab.visit("/")
  tab
}

pub fn open_diary(diary: Diary) -> BrowserTab { open_saved(json.encode(diary)) }

pub fn open_after(moves: [Move]) -> BrowserTab { open_diary(diary_after(moves)) }

pub fn open_for_two(moves: [Move]) -> BrowserTab { open_diary(for_two(diary_after(moves))) }

pub fn saved_in(tab: BrowserTab) -> Diary {
  json.decode<Diary>(tab.stored(:local, "diary") else "")
}

// A plank's sign: how it stands, and then each team's lift.
pub fn sign_of(tab: BrowserTab, plank: Int) -> List<Text> {
  tab.texts(css("#plank-{plank} .standing, #plank-{plank} .lifts > *"))
}

pub fn deck_of(tab: BrowserTab) -> Text { tab.texts(css(".average")).join("") }

pub fn hand_of(tab: BrowserTab) -> Text { tab.texts(css(".child-card .name")).join(" ") }

pub fn prompt_of(tab: BrowserTab) -> Text { tab.texts(css(".prompt")).join("") }

// The mover opens their view, unless it's open, and makes this move by keyboard.
pub fn take_turn(tab: BrowserTab, move: Move) {
  if tab.count(css(".open")) == 1 { tab.press_in(css(".open"), "enter") }
  if move.is_hidden { tab.press("f") }
  tab.press_in("{move.child.title}, weight {move.child.weight}", "enter")
  tab.press_in(css("#seat-{move.plank}-{move.seat}"), "enter")
}

pub fn type_names(tab: BrowserTab, red: Str, blue: Str) {
  tab.type(role(:field, "Red"), red)
  tab.type(role(:field, "Blue"), blue)
}

pub fn is_warning_in_view(tab: BrowserTab, height: Int) -> Bool {
  warning = tab.bounding_box(css("dialog p", text: "This ends the picnic that you're playing."))
  dialog = tab.bounding_box(css("dialog"))
  max(dialog.y, 0.0) <= warning.y
    and warning.y + warning.height <= min(dialog.y + dialog.height, F64(height))
}
