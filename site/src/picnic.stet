// A whole game, which is three rounds. Its seed and its steps decide everything in it.
import json { Json }
import random
import ./family { Child, Team, Uncle }
import ./round {
  Move, Round, copies, hand_size, has_no_doubles, has_true_record, is_fresh, loads_won, plank_count,
}

// Each course has its uncles in order of load.
pub table Course | title: Str | uncles: [Uncle; plank_count] {
  lunch          | "Lunch"    | [:ned, :raj, :gus]
  tea            | "Tea"      | [:lou, :kofi, :bruno]
  supper         | "Supper"   | [:wen, :sal, :magnus]
}

pub fn Course.next(self) -> Course? { Course.all.get(Int(self) + 1) }

pub type Step = play(Move) | deal_again
pub Step is Json

pub type Picnic {
  seed: Int,
  pub readonly course: Course,
  pub readonly round: Round,
  earlier: List<Round>,
}
  // In any picnic that can be reached, each team has six children, and no child is in two places.
  claim every team: Team { head_count(@round, team) == hand_size }
  claim has_no_doubles(@round)
  claim has_true_record(@round)
  // Each earlier course has left one round to be scored, and that round was played to its end.
  claim @earlier.size == Int(@course) and every past in @earlier { past.mover() is none }

pub fn Picnic.new(seed: Int) -> Picnic {
  claim result.course == :lunch and is_fresh(result.round, Course.lunch.uncles, :red)

  Picnic { seed, course: :lunch, round: deal(seed, :lunch, :red), earlier: [] }
}

// A step that the rules refuse is passed over, so no list of steps can give an illegal game.
pub fn Picnic.replay(seed: Int, steps: [Step]) -> Picnic {
  claim if steps.size == 0 { identical(result, Picnic(seed)) }

  var picnic = Picnic(seed)
  for step in steps { picnic = picnic.after(step) }
  picnic
}

// A replay takes each step once, in order.
pub proof fn replay_goes_on(seed: Int, steps: [Step], longer: [Step], step: Step) {
  require longer == steps + [step]
  claim identical(Picnic.replay(seed, longer), Picnic.replay(seed, steps).after(step))

  prove every taken in 0..steps.size + 1 {
    identical(
      Picnic.replay.given(seed, longer).after(taken).picnic,
      Picnic.replay.given(seed, steps).after(taken).picnic,
    )
  }

  spec so_far = Picnic.replay.given(seed, longer).after(steps.size).picnic
  prove identical(Picnic.replay(seed, steps), so_far)
  prove identical(
    Picnic.replay(seed, longer),
    Picnic.replay.given(seed, longer).after(steps.size + 1).picnic,
  )
  prove identical(
    so_far.after(step),
    Picnic.replay.given(seed, longer).after(steps.size + 1).picnic,
  )
}

// A move is for the team whose turn it is. A new deal waits for the end of lunch or tea.
pub spec fn is_allowed(picnic: Picnic, step: Step) -> Bool {
  match step {
    :play(move) => picnic.round.allows(:red, move) or picnic.round.allows(:blue, move)
    :deal_again => picnic.round.mover() is none and picnic.course != :supper
  }
}

// Returns false if the step isn't allowed now.
pub fn Picnic.apply(edit self, step: Step) -> Bool {
  spec before = old self
  claim result == is_allowed(before, step)
  claim result or identical(self, before)

  // A move is played by the round's rules, for the team whose turn it is, and that's all.
  claim if result and step is :play(move) and before.round.mover() is some(team) {
    identical(@round, before.round.after(team, move))
      and @course == before.course
      and identical(@earlier, before.earlier)
  }

  // A new deal starts the next course and keeps the scores. Blue leads only if it's behind.
  spec leader = if points(before, :blue) < points(before, :red) { Team.blue } else { Team.red }
  claim if result and step == :deal_again {
    Int(@course) == Int(before.course) + 1
      and is_fresh(@round, @course.uncles, leader)
      and identical(@earlier, before.earlier + [before.round])
      and every team: Team { points(self, team) == points(before, team) }
  }

  claim @seed == before.seed

  // No step takes points away from anyone.
  claim every team: Team { points(self, team) >= points(before, team) }

  match step {
    :play(move) => {
      is_played = @round.play(@round.mover() else return false, move)
      prove every team: Team { head_count(@round, team) == head_count(before.round, team) }
      is_played
    }
    :deal_again => @deal_again()
  }
}

// The picnic as `apply` would leave it.
pub fn Picnic.after(take self, step: Step) -> Picnic {
  _ = @apply(step)
  self
}

fn Picnic.deal_again(edit self) -> Bool {
  course = @course.next() else return false
  if @round.mover() is not none { return false }
  fresh = deal(@seed, course, @next_leader())
  @earlier.push(replace(edit @round, fresh))
  @course = course
  true
}

fn deal(seed: Int, course: Course, leader: Team) -> Round {
  claim result.red.hand.size == hand_size and result.blue.hand.size == hand_size
  claim is_fresh(result, course.uncles, leader)

  // Nobody is dealt twice.
  claim every child: Child {
    result.red.hand.count(dealt => dealt == child) + result.blue.hand.count(dealt => dealt == child)
      <= 1
  }

  var deck: List<Child> = Child.all
  prove every child: Child { deck.count(card => card == child) == 1 }
  var rng = random.stream(seed, Int(course))
  rng.shuffle(edit deck)
  Round.deal(deck, course.uncles, leader)
}

// Moving first is an advantage, so it goes to the team that's behind.
pub fn Picnic.next_leader(self) -> Team {
  if @ahead() == :red { :blue } else { :red }
}

pub fn Picnic.is_over(self) -> Bool {
  claim result == (@course == :supper and @round.mover() is none)

  @course.next() is none and @round.mover() is none
}

pub fn Picnic.uncles_won(self, team: Team) -> List<Uncle> {
  claim result.sum(uncle => uncle.load) == points(self, team)

  var uncles = List<Uncle>()
  for past in @earlier { uncles += past.uncles_won(team) }
  uncles + @round.uncles_won(team)
}

pub fn Picnic.score(self, team: Team) -> Int {
  claim result == points(self, team)

  @uncles_won(team).sum(uncle => uncle.load)
}

pub fn Picnic.ahead(self) -> Team? {
  claim (result == :red) == (points(self, :red) > points(self, :blue))
  claim (result == :blue) == (points(self, :blue) > points(self, :red))

  if @score(:red) == @score(:blue) { return none }
  if @score(:red) > @score(:blue) { :red } else { :blue }
}

spec fn head_count(round: Round, team: Team) -> Int {
  Child.all.sum(child => copies(round, team, child))
}

spec fn points(picnic: Picnic, team: Team) -> Int {
  picnic.earlier.sum(past => loads_won(past, team)) + loads_won(picnic.round, team)
}
