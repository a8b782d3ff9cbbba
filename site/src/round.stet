// One deal: two hands, three planks, and the turns that the teams take.
import json { Json }
import ./family { Child, Team, Uncle }
import ./plank { Plank, Rider, Seat, seat_count }

part proofs/round

pub const hand_size = 6
pub const plank_count = 3
pub const blankets_each = 2

pub type PlankIndex = Int where 0 <= it < plank_count

// A hidden child is a card played face down, which takes one of the team's blankets.
pub data Move { child: Child, plank: PlankIndex, seat: Seat, is_hidden: Bool = false }
pub Move is Json

pub fn Move.rider(self, team: Team, turn: Int) -> Rider {
  Rider { child: @child, team, seat: @seat, is_hidden: @is_hidden, turn }
}

pub data Side { hand: List<Child>, blankets: Size = blankets_each }

pub data Round {
  red: Side,
  blue: Side,
  planks: [Plank; plank_count],
  next: Team,
  moves_made: Int = 0,
}

pub fn Round.deal(deck: [Child], uncles: [Uncle; plank_count], leader: Team) -> Round {
  require deck.size >= 2 * hand_size
  claim every child: Child {
    in_hand(result, :red, child) + in_hand(result, :blue, child) <= held(deck, child)
  }

  claim is_fresh(result, uncles, leader)

  Round {
    red: Side { hand: deck[..hand_size] },
    blue: Side { hand: deck[hand_size..2 * hand_size] },
    planks: [Plank(uncles[0]), Plank(uncles[1]), Plank(uncles[2])],
    next: leader,
  }
}

// Each team has six children and two blankets, and nobody has sat down.
pub spec fn is_fresh(round: Round, uncles: [Uncle; plank_count], leader: Team) -> Bool {
  (every team: Team {
    round.side(team).hand.size == 6 and round.side(team).blankets == 2
  })
    and (every at, plank in round.planks { plank.uncle == uncles[at] and plank.riders.size == 0 })
    and round.mover() == leader
    and round.moves_made == 0
}

pub fn Round.side(self, team: Team) -> read Side {
  claim identical(result, if team == :red { @red } else { @blue })

  if team == :red { @red } else { @blue }
}

// The team whose turn it is, or none once the round is over. A team with an empty hand is skipped.
pub fn Round.mover(self) -> Team? {
  claim (result is none)
    == ((every plank in @planks { plank.outcome != :open })
      or (@red.hand.is_empty() and @blue.hand.is_empty()))

  // Nobody is asked to play from an empty hand, and nobody who has a child loses a turn.
  claim if result == :red {
    @red.hand.size > 0 and (@next == :red or @blue.hand.size == 0)
  }

  claim if result == :blue {
    @blue.hand.size > 0 and (@next == :blue or @red.hand.size == 0)
  }

  if @planks.all(plank => plank.outcome != :open) { return none }
  if not @side(@next).hand.is_empty() { return @next }
  if not @side(@next.other()).hand.is_empty() { return @next.other() }
  none
}

pub fn Round.allows(self, team: Team, move: Move) -> Bool {
  // On its turn, a team may put any child that it holds in any empty seat of an open plank. To
  // hide the child, it needs a blanket. No other move is allowed.
  spec own = if team == :red { @red } else { @blue }
  spec plank = @planks[move.plank]
  claim result
    == (@mover() == team
      and held(own.hand, move.child) > 0
      and plank.outcome == :open
      and (every rider in plank.riders { rider.seat != move.seat })
      and (if move.is_hidden { own.blankets >= 1 }))

  @mover() == team
    and @side(team).hand.has(move.child)
    and @planks[move.plank].is_free(move.seat)
    and (@side(team).blankets > 0 or not move.is_hidden)
}

// The game can't jam: a team whose turn it is has a move that it may make.
pub proof fn mover_can_move(round: Round, team: Team) {
  require round.mover() == team
  claim any plank in 0..plank_count {
    any seat in 1..=seat_count {
      round.allows(team, Move { child: round.side(team).hand[0], plank, seat })
    }
  }
}

// Returns false if the move isn't allowed.
pub fn Round.play(edit self, team: Team, move: Move) -> Bool {
  spec before = old self
  claim result == before.allows(team, move)
  claim if not result { identical(self, before) }

  // The child takes the seat, the other planks are left alone, and the turn passes.
  spec newcomer = Rider {
    child: move.child,
    team,
    seat: move.seat,
    is_hidden: move.is_hidden,
    turn: before.moves_made,
  }

  spec riders = before.planks[move.plank].riders + [newcomer]
  claim if result { @planks[move.plank].riders == riders and @next != team }
  claim if result { @moves_made == before.moves_made + 1 }
  claim @planks[move.plank].uncle == before.planks[move.plank].uncle
  claim every at in 0..plank_count {
    at == move.plank or identical(@planks[at], before.planks[at])
  }

  // If that settles the plank, every child of a team that didn't win it is back in that team's
  // hand. No other child comes into a hand, and only the one who was played leaves.
  claim every owner: Team, child: Child {
    played = if owner == team and child == move.child { 1 } else { 0 }
    returned = losers(@planks[move.plank], owner, child)
    if result {
      in_hand(self, owner, child) == in_hand(before, owner, child) - played + returned
    }
  }

  // No child is ever lost, doubled or handed to the other team.
  claim every owner: Team, child: Child {
    copies(self, owner, child) == copies(before, owner, child)
  }

  // The planks go on being a true record of the round.
  claim if has_no_doubles(before) and has_true_record(before) { has_true_record(self) }

  // An uncle who has been won stays won.
  claim every owner: Team { loads_won(self, owner) >= loads_won(before, owner) }

  // Hiding a child costs a blanket, and nothing else does.
  claim every owner: Team {
    used = if result and owner == team and move.is_hidden { 1 } else { 0 }
    @side(owner).blankets == before.side(owner).blankets - used
  }

  if not @allows(team, move) { return false }
  if team == :red { @red.give_up(move) } else { @blue.give_up(move) }
  @planks[move.plank].seat(move.rider(team, @moves_made))
  @red.take_back(@planks[move.plank], :red)
  @blue.take_back(@planks[move.plank], :blue)
  @next = team.other()
  @moves_made += 1
  prove every owner: Team, child: Child {
    copies(self, owner, child) == copies(before, owner, child)
  }

  proof move_keeps_record(before, self, move.plank, newcomer)
  true
}

// The round as `play` would leave it. It's for claims, which can't call a function that edits.
pub fn Round.after(take self, team: Team, move: Move) -> Round {
  _ = @play(team, move)
  self
}

fn Side.give_up(edit self, move: Move) {
  require @hand.has(move.child)
  claim every child: Child {
    held(@hand, child) == held(old @hand, child) - (if child == move.child { 1 } else { 0 })
  }

  _ = @hand.remove(@hand.find(move.child) else panic("the child isn't in this hand"))
  if move.is_hidden { @blankets -= 1 }
}

fn Side.take_back(edit self, plank: Plank, team: Team) {
  claim every child: Child {
    held(@hand, child) == held(old @hand, child) + losers(plank, team, child)
  }

  if plank.outcome.sends_back(team) { @hand += plank.children_of(team) }
}

pub fn Round.uncles_won(self, team: Team) -> List<Uncle> {
  claim result.sum(uncle => uncle.load) == loads_won(self, team)

  @planks.filter(plank => plank.outcome == :won(team)).map(plank => plank.uncle)
}

pub fn Round.score(self, team: Team) -> Int {
  claim result == loads_won(self, team)

  @uncles_won(team).sum(uncle => uncle.load)
}

pub spec fn loads_won(round: Round, team: Team) -> Int {
  round.planks.sum(plank => if plank.outcome == :won(team) { plank.uncle.load } else { 0 })
}

spec fn held(hand: [Child], child: Child) -> Int { hand.count(other => other == child) }

spec fn in_hand(round: Round, team: Team, child: Child) -> Int {
  held(round.side(team).hand, child)
}

pub spec fn seated(plank: Plank, team: Team, child: Child) -> Int {
  plank.riders.count(rider => rider.team == team and rider.child == child)
}

spec fn losers(plank: Plank, team: Team, child: Child) -> Int {
  if plank.outcome == :open or plank.outcome == :won(team) { 0 } else { seated(plank, team, child) }
}

// How many of this child a team has: in its hand, on an open plank, or holding up an uncle it won.
pub spec fn copies(round: Round, team: Team, child: Child) -> Int {
  in_hand(round, team, child)
    + round.planks.sum(plank => seated(plank, team, child) - losers(plank, team, child))
}

pub spec fn has_no_doubles(round: Round) -> Bool {
  every child: Child {
    copies(round, :red, child) + copies(round, :blue, child) <= 1
  }
}

// What card counting relies on. Each rider sat down on an earlier turn, and is still that team's.
// One who's on an open plank sat down after the last move on any other plank that they've been on.
pub spec fn has_true_record(round: Round) -> Bool {
  opaque
  every at in 0..plank_count {
    every rider in round.planks[at].riders {
      rider.turn < round.moves_made
        and copies(round, rider.team, rider.child) >= 1
        and every other in 0..plank_count {
          if other != at
              and round.planks[at].outcome == :open
              and seated(round.planks[other], rider.team, rider.child) > 0 {
            every earlier in round.planks[other].riders { earlier.turn < rider.turn }
          }
        }
    }
  }
}
