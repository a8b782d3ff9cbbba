// Keeps a window that nobody touches from undoing anything. Each window saves the rival's moves by
// itself, and a browser has no lock on its storage, so a busy one's save can land on a newer game.
// That can't be prevented, so such a save is marked, and a late one is put right.
import json { Json }
import ./diary { Diary }

// The game as the latest press left it. Only a press saves this, so nothing lands on it unasked.
pub data LastPress { number: Size = 0, diary: Diary = Diary { seed: 0 } }
pub LastPress is Json

// Why a window saves: someone pressed something, or it's acting by itself.
pub type Cause = press | window

// The last press once this diary has been saved, or none if it stays as it is.
pub fn LastPress.after(self, cause: Cause, diary: Diary) -> LastPress? {
  if cause == :press { LastPress { number: @number + 1, diary } } else { none }
}

// The diary as a window saves it by itself, so that any other can tell if it lands late.
pub fn LastPress.mark(self, diary: Diary) -> Diary { Diary { ..diary, after_press: @number } }

// What to save for a change. It's made to the newest game, whose mark stays if nothing comes of it.
pub fn changed(
  saved: Diary,
  press: LastPress,
  shown: Diary,
  make_change: pure fn(edit Diary),
  cause: Cause,
) -> Diary {
  before = newest(saved, press, shown)
  var diary = copy before
  make_change(edit diary)
  if diary == before { return before }
  match cause {
    :press => Diary { ..diary, after_press: none }
    :window => press.mark(diary)
  }
}

// The game to go on with, given what's saved and what this window has been showing.
pub fn newest(saved: Diary, press: LastPress, shown: Diary) -> Diary {
  // What a person saved always stands.
  claim if saved.after_press is none { result == saved }

  // What a window saved by itself never takes back a press, or a move that has been shown since.
  claim if saved.after_press is some(number) and number < press.number {
    result.seed == press.diary.seed and result.steps.size >= press.diary.steps.size
  }

  claim if saved.after_press is some(number)
      and number <= press.number
      and shown.after_press == press.number
      and shown.seed == result.seed {
    result.steps.size >= shown.steps.size
  }

  number = saved.after_press else return saved
  kept = if number < press.number { press.mark(press.diary) } else { saved }
  is_same_game = shown.after_press == kept.after_press and shown.seed == kept.seed
  if is_same_game and shown.steps.size > kept.steps.size { shown } else { kept }
}
