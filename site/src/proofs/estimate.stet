// The lemmas which show that an estimate's guesses are just the possible ones.
part of estimate

// All that `is_possible` asks, apart from who may be under the blankets.
spec fn fits(guess: Guess, sight: TeamSight, returned: [Child]) -> Bool {
  opaque
  (every at in 0..plank_count { looks_like(guess.planks[at], sight.planks[at], sight.viewer) })
    and guess.in_hand == returned.filter(child => not line_up_of(guess, sight).has(child))
    and guess.in_hand.size <= sight.holding(sight.team().other()).children
}

proof fn possible_if_line_up_fits(guess: Guess, sight: TeamSight, returned: [Child]) {
  require returned == sent_back(sight, sight.team().other())
  claim is_possible(guess, sight)
    == (fits(guess, sight, returned)
      and is_line_up(line_up_of(guess, sight), blankets(sight), sight))

  if every at in 0..plank_count { looks_like(guess.planks[at], sight.planks[at], sight.viewer) } {
    secrets_are_under_blankets(guess.planks, sight)
    line_up_by_riders(all_secrets(guess.planks, sight), blankets(sight), sight)
  }
}

proof fn blankets_are_counted(sight: Sight) { claim blankets(sight).size == blanket_count(sight) }

// Each of these riders has the blanket in the same place, and is light enough to be under it.
spec fn are_under(hidden: [Rider], covered: [Blanket], sight: Sight) -> Bool {
  hidden.size == covered.size and every at, rider in hidden {
    (covered[at].team, covered[at].turn) == (rider.team, rider.turn)
      and is_light_enough(sight, covered[at], rider.child)
  }
}

proof fn secrets_are_under_blankets(planks: [Plank; plank_count], sight: TeamSight) {
  require every at in 0..plank_count { looks_like(planks[at], sight.planks[at], sight.viewer) }
  claim are_under(all_secrets(planks, sight), blankets(sight), sight)

  // Both lists are the three planks' own, joined in the same order.
  prove every at in 0..plank_count {
    are_under(
      secrets(planks[at].riders, sight.planks[at].is_in_play(), sight.viewer),
      blankets_on(sight, at),
      sight,
    )
  } by {
    secrets_are_light(planks[at], sight, at)
  }
}

proof fn secrets_are_light(plank: Plank, sight: TeamSight, at: PlankIndex) {
  require looks_like(plank, sight.planks[at], sight.viewer)

  spec hidden = secrets(plank.riders, sight.planks[at].is_in_play(), sight.viewer)
  claim are_under(hidden, blankets_on(sight, at), sight)

  secrets_match_blankets(plank, sight, at, plank.riders.size)
  prove hidden.map(rider => blanket_over(rider, at)) == blankets_on(sight, at)
  prove every place, rider in plank.riders {
    if plank.outcome == :open { is_light_enough(sight, blanket_over(rider, at), rider.child) }
  } by {
    if plank.outcome == :open { rider_is_light_enough(plank, sight, at, place) }
  }
}

proof fn line_up_by_riders(hidden: [Rider], covered: [Blanket], sight: Sight) {
  require are_under(hidden, covered, sight)
  claim is_line_up(children(hidden), covered, sight)
    == (hidden.all_distinct(rider => rider.child)
      and every rider in hidden { is_suspect(sight, rider.team, rider.child, rider.turn) })
}

// A guess has this line-up just if each of its planks has its own share of it.
proof fn line_up_splits(guess: Guess, sight: TeamSight, line_up: [Child], first: Int, second: Int) {
  require every at in 0..plank_count {
    looks_like(guess.planks[at], sight.planks[at], sight.viewer)
  }

  require first == sight.planks[0].riders.count(rider => rider.child is none)
  require second == first + sight.planks[1].riders.count(rider => rider.child is none)
  require second <= line_up.size
  claim (line_up_of(guess, sight) == line_up)
    == (is_filled(guess.planks[0], sight, 0, line_up[..first])
      and is_filled(guess.planks[1], sight, 1, line_up[first..second])
      and is_filled(guess.planks[2], sight, 2, line_up[second..]))

  top = children(secrets(guess.planks[0].riders, sight.planks[0].is_in_play(), sight.viewer))
  middle = children(secrets(guess.planks[1].riders, sight.planks[1].is_in_play(), sight.viewer))
  bottom = children(secrets(guess.planks[2].riders, sight.planks[2].is_in_play(), sight.viewer))
  prove top.size == first and middle.size == second - first
  prove line_up_of(guess, sight) == top + middle + bottom
}

spec fn is_filled(plank: Plank, sight: TeamSight, at: PlankIndex, hidden: [Child]) -> Bool {
  looks_like(plank, sight.planks[at], sight.viewer)
    and children(secrets(plank.riders, sight.planks[at].is_in_play(), sight.viewer)) == hidden
}

spec fn could_be(spotted: Spotted, rider: Rider) -> Bool {
  (spotted.child is none or spotted.child == rider.child)
    and (spotted.team, spotted.seat) == (rider.team, rider.seat)
    and (spotted.is_hidden, spotted.turn) == (rider.is_hidden, rider.turn)
}

// Any plank can be built again by seating its riders in order.
proof fn was_free(plank: Plank, earlier: Plank, place: Int) {
  require 0 <= place < plank.riders.size
  require earlier.uncle == plank.uncle and earlier.riders == plank.riders[..place]
  claim earlier.is_free(plank.riders[place].seat)
}

// The secrets come in the same order as the blankets that cover them.
proof fn secret_is_next(plank: Plank, sight: TeamSight, at: PlankIndex, place: Int) {
  require looks_like(plank, sight.planks[at], sight.viewer) and 0 <= place < plank.riders.size

  spec used = sight.planks[at].riders[..place].count(rider => rider.child is none)
  spec hidden = secrets(plank.riders, sight.planks[at].is_in_play(), sight.viewer)
  claim if sight.planks[at].riders[place].child is none {
    used < hidden.size and hidden[used] == plank.riders[place]
  }

  prove plank.riders == plank.riders[..place] + [plank.riders[place]] + plank.riders[place + 1..]
  prove hidden
    == secrets(plank.riders[..place], sight.planks[at].is_in_play(), sight.viewer)
      + secrets([plank.riders[place]], sight.planks[at].is_in_play(), sight.viewer)
      + secrets(plank.riders[place + 1..], sight.planks[at].is_in_play(), sight.viewer)
}

proof fn secrets_match_blankets(plank: Plank, sight: TeamSight, at: PlankIndex, place: Int) {
  require looks_like(plank, sight.planks[at], sight.viewer) and 0 <= place <= plank.riders.size
  claim secrets(plank.riders[..place], sight.planks[at].is_in_play(), sight.viewer)
      .map(rider => blanket_over(rider, at))
    == sight.planks[at].riders[..place]
      .filter(rider => rider.child is none)
      .map(rider => Blanket { plank: at, team: rider.team, seat: rider.seat, turn: rider.turn })

  if place > 0 { secrets_match_blankets(plank, sight, at, place - 1) }
}

proof fn truth_is_possible(round: Round, sight: TeamSight, truth: Guess) {
  require is_sight_of(round, sight) and truth.planks == round.planks
  require truth.in_hand == sent_back(sight, sight.team().other())
    .filter(child => not children(all_secrets(round.planks, sight)).has(child))
  claim is_possible(truth, sight)
  claim every child in truth.in_hand { round.side(sight.team().other()).hand.has(child) }

  secrets_differ(round, sight)
  prove every at in 0..plank_count {
    every place, rider in round.planks[at].riders {
      if sight.planks[at].riders[place].child is none {
        is_suspect(sight, rider.team, rider.child, rider.turn)
      }
    }
  } by {
    if sight.planks[at].riders[place].child is none { hidden_is_suspected(round, sight, at, place) }
  }

  prove every child in truth.in_hand { round.side(sight.team().other()).hand.has(child) } by {
    sent_back_is_held_or_hidden(round, sight, child)
  }

  pigeonhole(truth.in_hand, child => child, round.side(sight.team().other()).hand)
}

proof fn secrets_differ(round: Round, sight: TeamSight) {
  require is_sight_of(round, sight)
  claim all_secrets(round.planks, sight).all_distinct(rider => rider.child)

  hidden = all_secrets(round.planks, sight)
  prove every child: Child { hidden.count(rider => rider.child == child) <= 1 } by {
    is_hidden_once(round, sight, sight.team(), child)
  }

  singles_differ(hidden)
}

proof fn is_hidden_once(round: Round, sight: Sight, viewer: Team, child: Child) {
  require sight.viewer == viewer and copies(round, viewer.other(), child) <= 1
  require every at in 0..plank_count { sight.planks[at].outcome == round.planks[at].outcome }
  claim all_secrets(round.planks, sight).count(rider => rider.child == child) <= 1

  prove every at in 0..plank_count {
    secrets(round.planks[at].riders, sight.planks[at].is_in_play(), sight.viewer)
        .count(rider => rider.child == child)
      <= if round.planks[at].outcome == :open {
        seated(round.planks[at], viewer.other(), child)
      } else {
        0
      }
  }
}

proof fn singles_differ(riders: [Rider]) {
  require every child: Child { riders.count(rider => rider.child == child) <= 1 }
  claim riders.all_distinct(rider => rider.child)

  if riders.size > 0 { singles_differ(riders[..riders.size - 1]) }
}

proof fn sent_back_is_held_or_hidden(round: Round, sight: TeamSight, child: Child) {
  require is_sight_of(round, sight) and was_sent_back(sight, sight.team().other(), child, now)
  require not children(all_secrets(round.planks, sight)).has(child)
  claim round.side(sight.team().other()).hand.has(child)

  prove every at in 0..plank_count {
    every rider in secrets(round.planks[at].riders, sight.planks[at].is_in_play(), sight.viewer) {
      rider.child != child
    }
  }

  is_held_unless_hidden(round, sight, sight.team().other(), child)
}
