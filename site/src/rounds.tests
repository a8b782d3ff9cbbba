// Helpers for tests that set up a round by hand.
import ./family { Child, Team }
import ./plank { Plank, Seat }
import ./round { Move, PlankIndex, Round, Side }

// The loads are 40, 50 and 60.
pub fn round_of(red: [Child], blue: [Child], leader: Team = :red) -> Round {
  Round {
    red: Side { hand: red },
    blue: Side { hand: blue },
    planks: [Plank(:ned), Plank(:raj), Plank(:gus)],
    next: leader,
  }
}

pub fn show(child: Child, plank: PlankIndex, seat: Seat) -> Move { Move { child, plank, seat } }

pub fn hide(child: Child, plank: PlankIndex, seat: Seat) -> Move {
  Move { child, plank, seat, is_hidden: true }
}

// Each move is made by the team whose turn it is.
pub fn after(take round: Round, moves: [Move]) -> Round {
  for move in moves {
    team = round.mover() else panic("the round is over")
    if not round.play(team, move) { panic("{move.child.title} can't sit there") }
  }

  round
}

// With seed 3, Ann has then played her last child, and Ben holds Dex, Bea, Kit, Otto and Tess.
pub fn until_ann_runs_out() -> List<Move> {
  [
    show(:dot, 2, 1), show(:dex, 2, 2), show(:theo, 2, 3), show(:bea, 2, 5), show(:hana, 2, 4),
    show(:dex, 0, 1), show(:kay, 0, 2), show(:bea, 0, 3), show(:remy, 0, 5), show(:mina, 1, 1),
    show(:hugo, 1, 2),
  ]
}
