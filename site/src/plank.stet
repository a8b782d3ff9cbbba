// One seesaw: who sits where, and what becomes of its uncle.
import ./family { Child, Team, Uncle }

pub const seat_count = 5

// Seats are numbered outward from the pivot.
pub type Seat = Int where 1 <= it <= seat_count

// `turn` is the number of moves that the round had seen when this child sat down.
pub data Rider { child: Child, team: Team, seat: Seat, is_hidden: Bool = false, turn: Int = 0 }

pub fn Rider.lift(self) -> Int { @child.weight * @seat }

// A `tied` uncle rose with equal lift from both teams. A `stuck` one is still down on a full plank.
pub type Outcome = open | won(Team) | tied | stuck

pub fn Outcome.has_risen(self) -> Bool { self is :won(_) | :tied }

// Whether this outcome returns a team's children to its hand.
pub fn Outcome.sends_back(self, team: Team) -> Bool { self != :open and self != :won(team) }

// A plank that's settled keeps all its riders as a record, even those who have been sent back.
pub type Plank {
  pub readonly uncle: Uncle,
  pub readonly riders: List<Rider>,
  pub readonly outcome: Outcome,
}
  // Each seat holds one child.
  claim every later in 0..@riders.size {
    every earlier in 0..later { @riders[earlier].seat != @riders[later].seat }
  }
  // The uncle rises exactly when weight times seat adds up to his load, hidden or not.
  claim (@outcome is :won(_) | :tied)
    == (@riders.sum(rider => rider.child.weight * rider.seat) >= @uncle.load)
  // He then goes to the team that supplies more lift, if there is one.
  claim if @outcome == :won(:red) { supplied(@riders, :red) > supplied(@riders, :blue) }
  claim if @outcome == :won(:blue) { supplied(@riders, :blue) > supplied(@riders, :red) }
  claim if @outcome == :tied { supplied(@riders, :red) == supplied(@riders, :blue) }
  // Nobody gives up on an uncle while there's a seat left, or waits for one when there isn't.
  claim if @outcome == :stuck { not has_room(@riders) }
  claim if @outcome == :open { has_room(@riders) }
  // Nobody sits down once he has risen.
  claim every at in 0..@riders.size {
    @riders[..at].sum(rider => rider.child.weight * rider.seat) < @uncle.load
  }

spec fn supplied(riders: [Rider], team: Team) -> Int {
  riders.sum(rider => if rider.team == team { rider.child.weight * rider.seat } else { 0 })
}

spec fn has_room(riders: [Rider]) -> Bool {
  any seat in 1..=seat_count {
    every rider in riders { rider.seat != seat }
  }
}

pub fn Plank.new(uncle: Uncle) -> Plank { Plank { uncle, riders: [], outcome: :open } }

pub fn Plank.is_free(self, seat: Int) -> Bool { @outcome == :open and is_empty(@riders, seat) }

pub fn Plank.lift_of(self, team: Team) -> Int { team_lift(@riders, team) }

pub fn Plank.children_of(self, team: Team) -> List<Child> {
  @riders.filter(rider => rider.team == team).map(rider => rider.child)
}

pub fn Plank.seat(edit self, rider: Rider) {
  proved require @is_free(rider.seat)
  claim @riders == old @riders + [rider] and @uncle == old @uncle

  @riders.push(rider)
  @outcome = judge(@uncle, team_lift(@riders, :red), team_lift(@riders, :blue), is_full(@riders))
}

// What would become of the plank if this rider sat down, or none if the seat isn't free.
pub fn Plank.outcome_with(self, rider: Rider) -> Outcome? {
  if not @is_free(rider.seat) { return none }
  var plank = copy self
  plank.seat(rider)
  plank.outcome
}

// That's what does become of it, on whichever turn the rider sits down.
pub proof fn ends_as_foretold(before: Plank, after: Plank, rider: Rider, turn: Int) {
  require before.is_free(rider.seat)
  require after.uncle == before.uncle and after.riders == before.riders + [Rider { ..rider, turn }]
  claim before.outcome_with(rider) == after.outcome
}

fn judge(uncle: Uncle, red_lift: Int, blue_lift: Int, is_full: Bool) -> Outcome {
  if red_lift + blue_lift < uncle.load {
    return if is_full { :stuck } else { :open }
  }

  if red_lift == blue_lift { return :tied }
  :won(if red_lift > blue_lift { :red } else { :blue })
}

fn team_lift(riders: [Rider], team: Team) -> Int {
  riders.sum(rider => if rider.team == team { rider.lift() } else { 0 })
}

fn is_empty(riders: [Rider], seat: Int) -> Bool { riders.all(rider => rider.seat != seat) }

fn is_full(riders: [Rider]) -> Bool {
  for seat in 1..=seat_count {
    if is_empty(riders, seat) { return false }
  }

  true
}
