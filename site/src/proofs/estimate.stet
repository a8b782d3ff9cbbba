// The lemmas which show that an estimate's guesses are just the possible ones.
part of estimate

// All that `is_possible` asks, apart from who may be under the blankets.
spec fn fits(guess: Guess, sight: TeamSight, sent_back: [Child]) -> Bool {
  opaque
  (every at in 0..plank_count { looks_like(guess.planks[at], sight.planks[at], sight.team()) })
    and guess.in_hand == sent_back.filter(child => not line_up_of(guess, sight).has(child))
    and guess.in_hand.size <= sight.holding(sight.team().other()).children
}

proof fn possible_if_line_up_fits(guess: Guess, sight: TeamSight, sent_back: [Child]) {
  require sent_back == sight.sent_back_before(Int.max_value())
  claim is_possible(guess, sight)
    == (fits(guess, sight, sent_back)
      and is_line_up(line_up_of(guess, sight), blankets(sight), sight))

  if every at in 0..plank_count { looks_like(guess.planks[at], sight.planks[at], sight.team()) } {
    secrets_match_blankets(guess.planks[0], sight, 0, guess.planks[0].riders.size)
    secrets_match_blankets(guess.planks[1], sight, 1, guess.planks[1].riders.size)
    secrets_match_blankets(guess.planks[2], sight, 2, guess.planks[2].riders.size)
    hidden = all_secrets(guess.planks, sight)
    prove hidden.map(rider => rider.turn) == blankets(sight).map(rider => rider.turn)
    line_up_by_riders(hidden, blankets(sight), sight)
  }
}

proof fn line_up_by_riders(hidden: [Rider], covered: [Spotted], sight: TeamSight) {
  require hidden.map(rider => rider.turn) == covered.map(rider => rider.turn)
  claim is_line_up(children(hidden), covered, sight)
    == (hidden.all_distinct(rider => rider.child)
      and every rider in hidden { is_suspect(sight, rider.child, rider.turn) })
}

// A proof's lists have no limit, so this shows that code could hold this one.
proof fn line_up_is_short(guess: Guess, sight: TeamSight) {
  claim line_up_of(guess, sight).size <= plank_count * seat_count

  prove every plank in guess.planks { plank.riders.size <= seat_count } by {
    pigeonhole_in_range(plank.riders, rider => Int(rider.seat), 1, seat_count + 1)
  }
}

// A guess has this line-up just if each of its planks has its own share of it.
proof fn line_up_splits(guess: Guess, sight: TeamSight, line_up: [Child], first: Int, second: Int) {
  require every at in 0..plank_count {
    looks_like(guess.planks[at], sight.planks[at], sight.team())
  }

  require first == sight.planks[0].riders.count(rider => rider.child is none)
  require second == first + sight.planks[1].riders.count(rider => rider.child is none)
  require second <= line_up.size
  claim (line_up_of(guess, sight) == line_up)
    == (is_filled(guess.planks[0], sight, 0, line_up[..first])
      and is_filled(guess.planks[1], sight, 1, line_up[first..second])
      and is_filled(guess.planks[2], sight, 2, line_up[second..]))

  secrets_match_blankets(guess.planks[0], sight, 0, guess.planks[0].riders.size)
  secrets_match_blankets(guess.planks[1], sight, 1, guess.planks[1].riders.size)
  top = children(secrets(guess.planks[0].riders, sight.planks[0].is_in_play(), sight.team()))
  middle = children(secrets(guess.planks[1].riders, sight.planks[1].is_in_play(), sight.team()))
  bottom = children(secrets(guess.planks[2].riders, sight.planks[2].is_in_play(), sight.team()))
  prove top.size == first and middle.size == second - first
  prove line_up_of(guess, sight) == top + middle + bottom
  prove line_up == line_up[..first] + line_up[first..second] + line_up[second..]
}

spec fn is_filled(plank: Plank, sight: TeamSight, at: PlankIndex, hidden: [Child]) -> Bool {
  looks_like(plank, sight.planks[at], sight.team())
    and children(secrets(plank.riders, sight.planks[at].is_in_play(), sight.team())) == hidden
}

spec fn could_be(spotted: Spotted, rider: Rider) -> Bool {
  (spotted.child is none or spotted.child == rider.child)
    and (spotted.team, spotted.seat) == (rider.team, rider.seat)
    and (spotted.is_hidden, spotted.turn) == (rider.is_hidden, rider.turn)
}

// Any plank can be built again by seating its riders in order.
proof fn was_free(plank: Plank, earlier: Plank, place: Int) {
  require 0 <= place < plank.riders.size
  require earlier.uncle == plank.uncle and earlier.riders == plank.riders[..place]
  claim earlier.is_free(plank.riders[place].seat)
}

// The secrets come in the same order as the blankets that cover them.
proof fn secret_is_next(plank: Plank, sight: TeamSight, at: PlankIndex, place: Int) {
  require looks_like(plank, sight.planks[at], sight.team()) and 0 <= place < plank.riders.size

  spec used = sight.planks[at].riders[..place].count(rider => rider.child is none)
  spec hidden = secrets(plank.riders, sight.planks[at].is_in_play(), sight.team())
  claim if sight.planks[at].riders[place].child is none {
    used < hidden.size and hidden[used] == plank.riders[place]
  }

  prove plank.riders == plank.riders[..place] + [plank.riders[place]] + plank.riders[place + 1..]
  prove hidden
    == secrets(plank.riders[..place], sight.planks[at].is_in_play(), sight.team())
      + secrets([plank.riders[place]], sight.planks[at].is_in_play(), sight.team())
      + secrets(plank.riders[place + 1..], sight.planks[at].is_in_play(), sight.team())
}

proof fn secrets_match_blankets(plank: Plank, sight: TeamSight, at: PlankIndex, place: Int) {
  require looks_like(plank, sight.planks[at], sight.team()) and 0 <= place <= plank.riders.size
  claim secrets(plank.riders[..place], sight.planks[at].is_in_play(), sight.team())
      .map(rider => rider.turn)
    == sight.planks[at].riders[..place]
      .filter(rider => rider.child is none)
      .map(rider => rider.turn)

  if place > 0 { secrets_match_blankets(plank, sight, at, place - 1) }
}

spec fn is_sight_of(round: Round, sight: TeamSight) -> Bool {
  has_no_doubles(round)
    and has_true_record(round)
    and sight.hand == round.side(sight.team()).hand
    and sight.holding(sight.team().other()).children == round.side(sight.team().other()).hand.size
    and every at in 0..plank_count { looks_like(round.planks[at], sight.planks[at], sight.team()) }
}

proof fn truth_is_possible(round: Round, sight: TeamSight, truth: Guess) {
  require is_sight_of(round, sight) and truth.planks == round.planks
  require truth.in_hand == sight.sent_back_before(Int.max_value())
    .filter(child => not children(all_secrets(round.planks, sight)).has(child))
  claim is_possible(truth, sight)
  claim every child in truth.in_hand { round.side(sight.team().other()).hand.has(child) }

  secrets_differ(round, sight)
  prove every at in 0..plank_count {
    every rider in secrets(round.planks[at].riders, sight.planks[at].is_in_play(), sight.team()) {
      is_suspect(sight, rider.child, rider.turn)
    }
  } by {
    secret_is_suspected(round, sight, at, rider)
  }

  prove every child in truth.in_hand { round.side(sight.team().other()).hand.has(child) } by {
    sent_back_is_held_or_hidden(round, sight, child)
  }

  pigeonhole(truth.in_hand, child => child, round.side(sight.team().other()).hand)
}

proof fn secrets_differ(round: Round, sight: TeamSight) {
  require is_sight_of(round, sight)
  claim all_secrets(round.planks, sight).all_distinct(rider => rider.child)

  hidden = all_secrets(round.planks, sight)
  prove every child: Child { hidden.count(rider => rider.child == child) <= 1 } by {
    is_hidden_once(round, sight, child)
  }

  singles_differ(hidden)
}

proof fn is_hidden_once(round: Round, sight: TeamSight, child: Child) {
  require copies(round, :red, child) + copies(round, :blue, child) <= 1
  require every at in 0..plank_count { sight.planks[at].outcome == round.planks[at].outcome }
  claim all_secrets(round.planks, sight).count(rider => rider.child == child) <= 1

  secrets_are_seated(round.planks[0].riders, sight.planks[0].is_in_play(), sight.team(), child)
  secrets_are_seated(round.planks[1].riders, sight.planks[1].is_in_play(), sight.team(), child)
  secrets_are_seated(round.planks[2].riders, sight.planks[2].is_in_play(), sight.team(), child)
  prove copies(round, sight.team().other(), child) <= 1
}

proof fn secrets_are_seated(riders: [Rider], is_in_play: Bool, viewer: Team, child: Child) {
  claim secrets(riders, is_in_play, viewer).count(rider => rider.child == child)
    <= if is_in_play {
      riders.count(rider => rider.team == viewer.other() and rider.child == child)
    } else {
      0
    }
}

proof fn singles_differ(riders: [Rider]) {
  require every child: Child { riders.count(rider => rider.child == child) <= 1 }
  claim riders.all_distinct(rider => rider.child)

  if riders.size > 0 { singles_differ(riders[..riders.size - 1]) }
}

proof fn secret_is_suspected(round: Round, sight: TeamSight, at: PlankIndex, rider: Rider) {
  require is_sight_of(round, sight)
  require sight.planks[at].is_in_play() and round.planks[at].riders.has(rider)
  require rider.is_hidden and rider.team != sight.team()
  claim is_suspect(sight, rider.child, rider.turn)

  sits_in_one_place(round, at, rider)
  prove every other in 0..plank_count {
    every place, spotted in sight.planks[other].riders {
      if spotted.child == rider.child {
        spotted.team == rider.team
          and sight.planks[other].outcome.sends_back(rider.team)
          and every earlier in sight.planks[other].riders { earlier.turn < rider.turn }
      }
    }
  } by {
    was_seen_earlier(round, sight, at, rider, other, place)
  }
}

// Wherever a hidden child can be seen, they were sent back from there before they were hidden.
proof fn was_seen_earlier(
  round: Round,
  sight: TeamSight,
  at: PlankIndex,
  rider: Rider,
  other: PlankIndex,
  place: Int,
) {
  require is_sight_of(round, sight)
  require sight.planks[at].is_in_play() and round.planks[at].riders.has(rider)
  require rider.is_hidden and rider.team != sight.team()
  require 0 <= place < sight.planks[other].riders.size
    and sight.planks[other].riders[place].child == rider.child
  claim sight.planks[other].riders[place].team == rider.team
    and sight.planks[other].outcome.sends_back(rider.team)
  claim every earlier in sight.planks[other].riders { earlier.turn < rider.turn }

  sits_in_one_place(round, at, rider)
  same = round.planks[other].riders[place]
  prove same.child == rider.child and copies(round, same.team, rider.child) >= 1
  prove same.team == rider.team and other != at
  prove every earlier in round.planks[other].riders { earlier.turn < rider.turn }
}

proof fn sent_back_is_held_or_hidden(round: Round, sight: TeamSight, child: Child) {
  require is_sight_of(round, sight) and was_sent_back(sight, child, Int.max_value())
  require not children(all_secrets(round.planks, sight)).has(child)
  claim round.side(sight.team().other()).hand.has(child)

  owner = sight.team().other()
  prove copies(round, owner, child) >= 1
  prove every at in 0..plank_count {
    every rider in secrets(round.planks[at].riders, sight.planks[at].is_in_play(), sight.team()) {
      rider.child != child
    }
  }

  prove every at in 0..plank_count {
    every place, rider in round.planks[at].riders {
      if rider.child == child {
        sight.planks[at].riders[place].child == child and round.planks[at].outcome.sends_back(owner)
      }
    }
  }

  is_held_unless_seated(round, owner, child)
}
