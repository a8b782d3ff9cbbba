// Helpers for tests that set up a round by hand.
import ./family { Child, Team }
import ./plank { Plank, Seat }
import ./round { Move, PlankIndex, Round, Side }

// The loads are 40, 50 and 60.
pub fn round_of(red: [Child], blue: [Child], leader: Team = :red) -> Round {
  Round {
    red: Side { hand: red },
    blue: Side { hand: blue },
    planks: [Plank(:ned), Plank(:raj), Plank(:gus)],
    next: leader,
  }
}

pub fn show(child: Child, plank: PlankIndex, seat: Seat) -> Move { Move { child, plank, seat } }

pub fn hide(child: Child, plank: PlankIndex, seat: Seat) -> Move {
  Move { child, plank, seat, is_hidden: true }
}

// Each move is made by the team whose turn it is.
pub fn after(take round: Round, moves: [Move]) -> Round {
  for move in moves {
    team = round.mover() else panic("the round is over")
    if not round.play(team, move) { panic("{move.child.title} can't sit there") }
  }

  round
}
