// Helpers for tests that play at random.
import random { Rng }
import ./diary { Diary }
import ./picnic { Picnic, Step }
import ./round { Move, Round }
import ./rounds { after }

pub type Turn = Int where 0 <= it <= 12

// One of the moves that can be made now, or none if the round is over. Nobody hides before the turn
// `first_blanket`. Left to chance, the blankets would mostly be gone before anyone was sent back.
pub fn any_move(round: Round, edit rng: Rng, first_blanket: Turn = 0) -> Move? {
  team = try round.mover()
  loop {
    move = Move {
      child: try rng.choice(round.side(team).hand),
      plank: rng.below(3),
      seat: rng.between(1, 5),
      is_hidden: rng.chance(0.4),
    }

    if round.allows(team, move) {
      return Move { ..move, is_hidden: move.is_hidden and round.moves_made >= first_blanket }
    }
  }
}

// This many moves, or fewer if the round ends first.
pub fn any_moves(take round: Round, count: Int, edit rng: Rng) -> List<Move> {
  var moves = List<Move>()
  for _ in 0..count {
    move = any_move(round, edit rng) else break
    moves.push(move)
    round = after(round, [move])
  }

  moves
}

// A move, or the next deal if the round is over.
pub fn any_step(picnic: Picnic, edit rng: Rng) -> Step {
  any_move(picnic.round, edit rng).map(move => Step.play(move)) else Step.deal_again
}

// The steps that take this picnic to its end, or to the first moment that's wanted.
pub fn steps_until(
  take picnic: Picnic,
  edit rng: Rng,
  is_wanted: fn(Picnic) -> Bool,
) -> List<Step> {
  var steps = List<Step>()
  while not picnic.is_over() and not is_wanted(picnic) {
    step = any_step(picnic, edit rng)
    steps.push(step)
    picnic = picnic.after(step)
  }

  steps
}

pub fn steps_to_end(picnic: Picnic, edit rng: Rng) -> List<Step> {
  steps_until(picnic, edit rng, _ => false)
}

// The first moment in some random picnics that's like this.
pub fn first_moment(is_wanted: fn(Picnic) -> Bool) -> Diary {
  var rng = random.new(1)
  loop {
    seed = rng.below(1_000_000)
    diary = Diary { seed, steps: steps_until(Picnic(seed), edit rng, is_wanted) }
    if is_wanted(diary.picnic()) { return diary }
  }
}
