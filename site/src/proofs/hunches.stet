// The lemmas which show that the weight that the rival says would leave the uncle down.
part of hunches

// Some child who's at least this heavy could sit in that seat, and leave the uncle down.
spec fn could_weigh(plank: PlankSight, seat: Int, weight: Int) -> Bool {
  any child: Child {
    child.weight >= weight and seen_lift(plank, seat, child.weight) < plank.uncle.load
  }
}

spec fn are_light_enough(sight: Sight, covered: [Blanket], line_up: [Child]) -> Bool {
  line_up.size == covered.size
    and every place, blanket in covered { is_light_enough(sight, blanket, line_up[place]) }
}

spec fn has_blanket(plank: PlankSight) -> Bool {
  any rider in plank.riders { rider.child is none }
}

spec fn is_sensible(sight: Sight, hunch: Hunch) -> Bool {
  any at in 0..plank_count {
    plank = sight.planks[at]
    plank.uncle == hunch.uncle
      and has_blanket(plank)
      and could_weigh(plank, hunch.seat, hunch.weight)
  }
}

proof fn lighter_leaves_down(plank: Plank, seen: PlankSight, hunch: Hunch) {
  require looks_like(plank, seen, none)
  claim if seen.is_in_play() and could_weigh(seen, hunch.seat, hunch.weight) {
    leaves_down(plank, hunch)
  }
}

proof fn total_is_bounded(all_ways: [Ways], place: Int, most: Int) {
  require every ways in all_ways { 0 <= place < ways.red.size }
  claim if every ways in all_ways { ways.red[place].weight <= most } {
    all_ways.sum(ways => ways.count * ways.red[place].weight)
      <= most * all_ways.sum(ways => Int(ways.count))
  }

  if all_ways.size > 0 { total_is_bounded(all_ways[..all_ways.size - 1], place, most) }
}
