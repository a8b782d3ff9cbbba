// Whose side the page shows, as two players pass the device between them.
import ./diary { Bookmark, Diary }
import ./family { Team }

// A player's own view is opened for one moment of one game.
pub data Opening { team: Team, at: Bookmark }

// After its player's move, a view stays open if the next turn is theirs too.
pub fn Opening.after_move(self) -> Opening {
  Opening { team: @team, at: Bookmark { ..@at, steps_taken: @at.steps_taken + 1 } }
}

// Returns none for the view that two players share.
pub fn viewer(diary: Diary, opened: Opening?) -> Team? {
  claim if diary.players is :against(_) { result == :red }

  // A player's view shows just if it's their turn, and it was opened for them at this very moment.
  claim every team: Team {
    if diary.players is :between(_) {
      (result == team)
        == (diary.picnic().round.mover() == team
          and opened == Opening { team, at: diary.bookmark() })
    }
  }

  if diary.players is :against(_) { return :red }
  Opening { team, at } = try opened
  if at == diary.bookmark() and diary.picnic().round.mover() == team { team } else { none }
}
