// Keeps a window that nobody touches from undoing anything. Each window saves the rival's moves by
// itself, and a browser has no lock on its storage, so a busy one's save can land on a newer game.
// That can't be prevented, so such a save is marked, and a late one is put right.
import json { Json }
import ./diary { Diary }

// The game as the latest press left it. Only a press saves this, so nothing lands on it unasked.
pub data LastPress { number: Size = 0, diary: Diary = Diary { seed: 0 } }
pub LastPress is Json

// The game to go on with, given what's saved and what this window has been showing.
pub fn newest(saved: Diary, press: LastPress, shown: Diary) -> Diary {
  // What a person saved always stands.
  claim if saved.after_press is none { result == saved }

  // What a window saved by itself never takes back a press, or a move that has been shown since.
  claim if saved.after_press is some(number) and number < press.number {
    result.seed == press.diary.seed and result.steps.size >= press.diary.steps.size
  }

  claim if saved.after_press is some(number)
      and number <= press.number
      and shown.after_press == press.number
      and shown.seed == result.seed {
    result.steps.size >= shown.steps.size
  }

  number = saved.after_press else return saved
  kept = if number < press.number {
    Diary { ..press.diary, after_press: press.number }
  } else {
    saved
  }

  is_same_game = shown.after_press == kept.after_press and shown.seed == kept.seed
  if is_same_game and shown.steps.size > kept.steps.size { shown } else { kept }
}
