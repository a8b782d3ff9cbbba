// What a player or an onlooker can see of a round. The page is drawn from a Sight, and the rival
// and Grandma think from one, so none of them can give away a hand, or what's under a blanket.
import ./family { Child, Team, Uncle }
import ./plank { Outcome, Plank, Rider, Seat }
import ./round { Round, Side, plank_count }

// `child` is none while it's under a blanket that isn't the viewer's.
pub data Spotted { child: Child?, team: Team, seat: Seat, is_hidden: Bool, turn: Int }

pub fn Spotted.lift(self) -> Int? { @child.map(child => child.weight * @seat) }

pub data PlankSight { uncle: Uncle, outcome: Outcome, is_round_over: Bool, riders: List<Spotted> }

// The blankets come off when a plank is settled, or the round ends with it still open.
pub fn PlankSight.is_in_play(self) -> Bool { @outcome == :open and not @is_round_over }

// What anyone can tell of a team's hand.
pub data Holding { children: Size, blankets: Size }

// `viewer` is none for an onlooker, who's on neither team and has no hand.
pub type Sight {
  pub readonly viewer: Team?,
  pub readonly hand: List<Child>,
  red: Holding,
  blue: Holding,
  pub readonly planks: List<PlankSight>,
}
  claim if @viewer is none { @hand.is_empty() }
  claim @planks.size == plank_count
  claim every plank in @planks {
    every rider in plank.riders {
      (rider.child is none) == (rider.is_hidden and rider.team != @viewer and plank.is_in_play())
    }
  }

// A sight that isn't an onlooker's.
pub type TeamSight = Sight where it.viewer is not none

pub fn Sight.new(round: Round, viewer: Team?) -> Sight {
  // The viewer sees their own hand, how many children and blankets each team has, and each plank.
  claim result.viewer == viewer
  claim match viewer {
    some(:red) => identical(result.hand, round.red.hand)
    some(:blue) => identical(result.hand, round.blue.hand)
    none => result.hand == []
  }

  claim every team: Team {
    result.holding(team).children == round.side(team).hand.size
      and result.holding(team).blankets == round.side(team).blankets
  }

  claim every at in 0..plank_count { looks_like(round.planks[at], result.planks[at], viewer) }
  claim every plank in result.planks { plank.is_round_over == (round.mover() is none) }

  // Once the round is over, nobody is under a blanket.
  claim if round.mover() is none {
    every plank in result.planks {
      every rider in plank.riders { rider.child is not none }
    }
  }

  is_round_over = round.mover() is none
  Sight {
    viewer,
    hand: if viewer is some(team) { round.side(team).hand } else { [] },
    red: holding_of(round.red),
    blue: holding_of(round.blue),
    planks: round.planks.map(plank => look_at(plank, viewer, is_round_over)),
  }
}

fn holding_of(side: Side) -> Holding {
  Holding { children: side.hand.size, blankets: side.blankets }
}

pub fn Sight.holding(self, team: Team) -> Holding {
  if team == :red { @red } else { @blue }
}

pub fn Sight.team(self) -> Team {
  require @viewer is not none

  @viewer else panic("an onlooker is on neither team")
}

pub fn look_at(plank: Plank, viewer: Team?, is_round_over: Bool = false) -> PlankSight {
  claim looks_like(plank, result, viewer) and result.is_round_over == is_round_over

  is_in_play = plank.outcome == :open and not is_round_over
  riders = plank.riders.map(rider => spot(rider, viewer, is_in_play))
  PlankSight { uncle: plank.uncle, outcome: plank.outcome, is_round_over, riders }
}

fn spot(rider: Rider, viewer: Team?, is_in_play: Bool) -> Spotted {
  Rider { child, team, seat, is_hidden, turn } = rider
  is_covered = is_hidden and is_in_play and team != viewer
  Spotted { child: if is_covered { none } else { child }, team, seat, is_hidden, turn }
}

// Viewers see their own children, those who are face up, and everyone on a plank that's out of
// play. Of any other rider, they see all but who it is.
pub spec fn looks_like(plank: Plank, seen: PlankSight, viewer: Team?) -> Bool {
  seen.uncle == plank.uncle
    and seen.outcome == plank.outcome
    and seen.riders.size == plank.riders.size
    and every at, rider in plank.riders {
      spotted = seen.riders[at]
      is_in_view = rider.team == viewer or not rider.is_hidden or not seen.is_in_play()
      (if is_in_view { spotted.child == rider.child } else { spotted.child is none })
        and (spotted.team, spotted.seat) == (rider.team, rider.seat)
        and (spotted.is_hidden, spotted.turn) == (rider.is_hidden, rider.turn)
    }
}

// Swap the children in any hand but the viewer's for any others, and the sight is exactly the same.
// Until the round is over, that goes for those under any blankets but the viewer's too.
pub proof fn keeps_secrets(round: Round, swapped: Round, viewer: Team?) {
  require every team: Team {
    round.side(team).hand.size == swapped.side(team).hand.size
      and round.side(team).blankets == swapped.side(team).blankets
      and (if team == viewer { round.side(team).hand == swapped.side(team).hand })
  }

  require every at in 0..plank_count {
    if round.mover() is none {
      round.planks[at] == swapped.planks[at]
    } else {
      differ_only_under_blankets(round.planks[at], swapped.planks[at], viewer)
    }
  }

  claim Sight(round, viewer) == Sight(swapped, viewer)
}

// The planks are alike, but for who's under the blankets that aren't the viewer's.
pub spec fn differ_only_under_blankets(a: Plank, b: Plank, viewer: Team?) -> Bool {
  a.uncle == b.uncle
    and a.outcome == b.outcome
    and a.riders.size == b.riders.size
    and every at, rider in a.riders {
      is_secret = rider.team != viewer and rider.is_hidden and a.outcome == :open
      b.riders[at]
        == Rider { ..rider, child: if is_secret { b.riders[at].child } else { rider.child } }
    }
}

pub fn PlankSight.rider_in(self, seat: Int) -> Spotted? {
  @riders.first_where(rider => rider.seat == seat)
}

pub fn PlankSight.is_free(self, seat: Int) -> Bool { @outcome == :open and @rider_in(seat) is none }

// A team's lift, leaving out any children who can't be seen.
pub fn PlankSight.known_lift(self, team: Team) -> Int {
  @riders.filter(rider => rider.team == team).filter_map(rider => rider.lift()).sum()
}

pub fn PlankSight.has_secrets(self, team: Team) -> Bool {
  @riders.any(rider => rider.team == team and rider.child is none)
}

// How far the lift that can be seen is from the load.
pub fn PlankSight.shortfall(self) -> Int { @uncle.load - @known_lift(:red) - @known_lift(:blue) }

pub fn PlankSight.shows(self, child: Child) -> Bool { @riders.any(rider => rider.child == child) }

// The team that a child is known to belong to this round, or none if the card hasn't been seen.
pub fn Sight.owner_of(self, child: Child) -> Team? {
  claim (result is none) == is_unseen(self, child)
  claim if result is some(owner) {
    if @hand.has(child) { owner == @viewer } else { is_seen_with(self, child, owner) }
  }

  if @hand.has(child) { return @viewer }
  for plank in @planks {
    if plank.riders.first_where(rider => rider.child == child) is some(rider) { return rider.team }
  }

  none
}

pub fn Sight.unseen(self) -> List<Child> {
  claim every child: Child { result.has(child) == is_unseen(self, child) }
  claim result.all_distinct(child => child)

  Child.all.filter(child => @owner_of(child) is none)
}

pub spec fn is_unseen(sight: Sight, child: Child) -> Bool {
  not sight.hand.has(child) and every plank in sight.planks {
    every rider in plank.riders { rider.child != child }
  }
}

pub spec fn is_seen_with(sight: Sight, child: Child, team: Team) -> Bool {
  any plank in sight.planks {
    any rider in plank.riders { rider.child == child and rider.team == team }
  }
}

// A move as the viewer saw it. `settles` is true if it was the one that settled its plank.
pub data SeenMove { rider: Spotted, plank: PlankSight, settles: Bool }

pub fn Sight.moves(self) -> List<SeenMove> {
  var moves = List<SeenMove>()
  for plank in @planks {
    for at, rider in plank.riders {
      moves.push(SeenMove {
        rider,
        plank,
        settles: plank.outcome != :open and at == plank.riders.size - 1,
      })
    }
  }

  moves.sorted_by(move => move.rider.turn)
}

pub fn Sight.has_just_settled(self) -> Bool { @moves().last()?.settles else false }
