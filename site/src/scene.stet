// What the page draws of a round, for a player or for an onlooker. What's drawn from a Scene can't
// give away a hand, or what's under a blanket.
import ./family { Child, Team }
import ./round { Round, Side, plank_count }
import ./sight {
  PlankSight, Spotted, differ_only_under_blankets, look_at, looks_like, seated_owner,
}

// What anyone can tell of a team's hand.
pub data Holding { children: Size, blankets: Size }

// `viewer` is none for an onlooker, who has no hand.
pub type Scene {
  pub readonly viewer: Team?,
  pub readonly hand: List<Child>,
  red: Holding,
  blue: Holding,
  pub readonly planks: List<PlankSight>,
}

pub fn Scene.new(round: Round, viewer: Team?) -> Scene {
  claim result.viewer == viewer
  claim if viewer is some(team) { result.hand == round.side(team).hand } else { result.hand == [] }
  claim every team: Team {
    result.holding(team).children == round.side(team).hand.size
      and result.holding(team).blankets == round.side(team).blankets
  }

  claim result.planks.size == plank_count
  claim every at in 0..plank_count { looks_like(round.planks[at], result.planks[at], viewer) }
  claim every plank in result.planks { plank.is_round_over == (round.mover() is none) }

  is_round_over = round.mover() is none
  Scene {
    viewer,
    hand: if viewer is some(team) { round.side(team).hand } else { [] },
    red: holding_of(round.red),
    blue: holding_of(round.blue),
    planks: round.planks.map(plank => look_at(plank, viewer, is_round_over)),
  }
}

fn holding_of(side: Side) -> Holding {
  Holding { children: side.hand.size, blankets: side.blankets }
}

pub fn Scene.holding(self, team: Team) -> Holding {
  if team == :red { @red } else { @blue }
}

// Swap the children in any hand but the viewer's for any others, and the scene is exactly the same.
// Until the round is over, that goes for those under any blankets but the viewer's too.
pub proof fn keeps_secrets(round: Round, swapped: Round, viewer: Team?) {
  require every team: Team {
    round.side(team).hand.size == swapped.side(team).hand.size
      and round.side(team).blankets == swapped.side(team).blankets
      and (if team == viewer { round.side(team).hand == swapped.side(team).hand })
  }

  require every at in 0..plank_count {
    if round.mover() is none {
      round.planks[at] == swapped.planks[at]
    } else {
      differ_only_under_blankets(round.planks[at], swapped.planks[at], viewer)
    }
  }

  claim Scene(round, viewer) == Scene(swapped, viewer)
}

// The team that a child is known to belong to this round, or none if the card hasn't been seen.
pub fn Scene.owner_of(self, child: Child) -> Team? {
  if @hand.has(child) { @viewer } else { seated_owner(@planks, child) }
}

pub fn Scene.unseen(self) -> List<Child> { Child.all.filter(child => @owner_of(child) is none) }

// A move as the viewer saw it. `settles` is true if it was the one that settled its plank.
pub data SeenMove { rider: Spotted, plank: PlankSight, settles: Bool }

pub fn Scene.moves(self) -> List<SeenMove> {
  var moves = List<SeenMove>()
  for plank in @planks {
    for at, rider in plank.riders {
      moves.push(SeenMove {
        rider,
        plank,
        settles: plank.outcome != :open and at == plank.riders.size - 1,
      })
    }
  }

  moves.sorted_by(move => move.rider.turn)
}

pub fn Scene.has_just_settled(self) -> Bool { @moves().last()?.settles else false }
