// What the browser keeps. A picnic is saved as its steps, and is read back through the rules.
import json { Json }
import ./family { Team }
import ./picnic { Picnic, Step }
import ./rival { Captain }

// `winner` is none for a draw.
pub data Result { captain: Captain, winner: Team? }
pub Result is Json

pub data Diary {
  seed: Int,
  captain: Captain = :poppy,
  steps: List<Step> = [],
  results: List<Result> = [],
}

pub Diary is Json

pub fn Diary.picnic(self) -> Picnic { Picnic.replay(@seed, @steps) }

// Identifies a moment in a game.
pub data Bookmark { seed: Int, steps_taken: Int }

pub fn Diary.bookmark(self) -> Bookmark { Bookmark { seed: @seed, steps_taken: @steps.size } }

// A step is dropped if the game has moved on since it was chosen, as it may have in another tab.
pub fn Diary.record(edit self, step: Step, chosen_at: Bookmark) {
  claim if chosen_at != (old self).bookmark() { identical(self, old self) }

  var picnic = @picnic()
  if chosen_at != @bookmark() or not picnic.apply(step) { return }
  @steps.push(step)
  if picnic.is_over() {
    @results.push(Result { captain: @captain, winner: picnic.ahead() })
  }
}

pub fn Diary.start(edit self, seed: Int, captain: Captain) {
  self = Diary { seed, captain, results: @results }
}
