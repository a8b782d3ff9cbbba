// The rival's mind. It deals the cards that it can't see in many ways, plays each of its moves out
// to the end of the round, and picks the move that scores best.
import json { Json }
import random { Rng }
import ./estimate { Estimate }
import ./family { Child, Team }
import ./plank { Plank, Seat, seat_count }
import ./round { Move, Round, Side, plank_count }
import ./sight { TeamSight }

// A captain tries every move on `deals` imagined deals. With each of its `rethinks`, it drops the
// worse half of the moves and tries the rest again.
pub table Captain | title: Str | manner: Str                          | deals: Int | rethinks: Int {
  poppy           | "Poppy"    | "Easy. She has one eye on the cake." | 1          | 0
  felix           | "Felix"    | "Fair. He counts on his fingers."    | 3          | 2
  vera            | "Vera"     | "Hard. She brought a notebook."      | 24         | 6
}

pub Captain is Json

const deck_average = Child.all.sum(child => Int(child.weight)) / Child.all.size

data Candidate { move: Move, total: Int = 0 }

// It has to be the turn of the team that has this sight.
pub fn choose(sight: TeamSight, captain: Captain, edit rng: Rng) -> Move {
  estimate = Estimate(sight)
  var candidates = moves(sight).map(move => Candidate { move })
  for _ in 0..=captain.rethinks {
    for _ in 0..captain.deals {
      round = imagine(sight, estimate, edit rng)
      for edit candidate in candidates {
        candidate.total += play_out(round, sight.team(), candidate.move, edit rng)
      }
    }

    candidates.sort_by(candidate => -candidate.total)
    candidates.truncate(candidates.size.ceil_div(2))
  }

  best = candidates[0].move
  Move { ..best, is_hidden: is_worth_hiding(sight, estimate, best, edit rng) }
}

// The outer seats come first, so that they win a tie.
fn moves(sight: TeamSight) -> List<Move> {
  var found = List<Move>()
  for seat in reverse 1..=seat_count {
    for at, plank in sight.planks {
      if not plank.is_free(seat) { continue }
      for child in sight.hand { found.push(Move { child, plank: at, seat }) }
    }
  }

  found
}

// A whole round that fits what the team can see.
fn imagine(sight: TeamSight, estimate: Estimate, edit rng: Rng) -> Round {
  team = sight.team()
  guess = estimate.guesses[rng.below(estimate.guesses.size)]
  spare = sight.unseen()
    .filter(child => not guess.planks.any(plank => plank.children_of(team.other()).has(child)))
  unknown = sight.holding(team.other()).children - guess.in_hand.size
  own = Side { hand: sight.hand, blankets: sight.holding(team).blankets }
  other = Side { hand: guess.in_hand + rng.sample(spare, unknown) }

  (red, blue) = if team == :red { (own, other) } else { (other, own) }
  Round { red, blue, planks: guess.planks, next: team }
}

// Returns the team's lead at the end of the round.
fn play_out(take round: Round, team: Team, first: Move, edit rng: Rng) -> Int {
  var mover = team, move = first
  loop {
    if not round.play(mover, move) { panic("the rival imagined a move that isn't allowed") }
    mover = round.mover() else return round.score(team) - round.score(team.other())
    move = winning_move(round, mover) else hasty_move(round, mover, edit rng)
  }
}

// The move that wins the heaviest uncle at once, with the lightest child who can do it.
fn winning_move(round: Round, team: Team) -> Move? {
  for at in reverse 0..plank_count {
    plank = round.planks[at]
    seat = best_seat(plank) else continue
    (ours, theirs) = (plank.lift_of(team), plank.lift_of(team.other()))
    needed = max(plank.uncle.load - ours - theirs, theirs - ours + 1)
    able = round.side(team).hand.filter(child => child.weight * seat >= needed)
    if able.min_by(child => child.weight) is some(child) { return Move { child, plank: at, seat } }
  }

  none
}

// Any child, in the best seat of any open plank.
fn hasty_move(round: Round, team: Team, edit rng: Rng) -> Move {
  hand = round.side(team).hand
  loop {
    at = rng.below(plank_count)
    seat = best_seat(round.planks[at]) else continue
    return Move { child: hand[rng.below(hand.size)], plank: at, seat }
  }
}

fn best_seat(plank: Plank) -> Seat? {
  for seat in reverse 1..=seat_count {
    if plank.is_free(seat) { return seat }
  }

  none
}

// A blanket pays when the lift is far from what an average child would give, and is wasted on a
// move that's likely to settle the plank. Chance comes into it, or a blanket would be easy to read.
fn is_worth_hiding(sight: TeamSight, estimate: Estimate, move: Move, edit rng: Rng) -> Bool {
  outcomes = estimate.outcomes(move)
  stays_open = 2 * outcomes.count(outcome => outcome == :open) > outcomes.size
  surprise = (move.child.weight - deck_average).abs() * move.seat
  sight.holding(sight.team()).blankets > 0 and stays_open and rng.below(20) < surprise + 4
}
