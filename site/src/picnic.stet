// A whole game, which is three rounds. Its seed and its steps decide everything in it.
import json { Json }
import random
import ./family { Child, Team, Uncle }
import ./round { Move, Round, hand_size, plank_count }

// Each course has its uncles in order of load.
pub table Course | title: Str | uncles: [Uncle; plank_count] {
  lunch          | "Lunch"    | [:ned, :raj, :gus]
  tea            | "Tea"      | [:lou, :kofi, :bruno]
  supper         | "Supper"   | [:wen, :sal, :magnus]
}

pub fn Course.next(self) -> Course? { Course.all.get(Int(self) + 1) }

pub type Step = play(Move) | deal_again
pub Step is Json

pub type Picnic {
  seed: Int,
  pub readonly course: Course,
  pub readonly round: Round,
  earlier: List<Round>,
}

pub fn Picnic.new(seed: Int) -> Picnic {
  Picnic { seed, course: :lunch, round: deal(seed, :lunch, :you), earlier: [] }
}

// A step that the rules refuse is passed over, so no list of steps can give an illegal game.
pub fn Picnic.replay(seed: Int, steps: [Step]) -> Picnic {
  var picnic = Picnic(seed)
  for step in steps { _ = picnic.apply(step) }
  picnic
}

// Returns false if the step isn't allowed now.
pub fn Picnic.apply(edit self, step: Step) -> Bool {
  claim result or identical(self, old self)

  match step {
    :play(move) => @round.play(@round.mover() else return false, move)
    :deal_again => @deal_again()
  }
}

fn Picnic.deal_again(edit self) -> Bool {
  course = @course.next() else return false
  if @round.mover() is not none { return false }
  fresh = deal(@seed, course, @next_leader())
  @earlier.push(replace(edit @round, fresh))
  @course = course
  true
}

fn deal(seed: Int, course: Course, leader: Team) -> Round {
  claim result.yours.hand.size == hand_size and result.rivals.hand.size == hand_size

  // Nobody is dealt twice.
  claim every child: Child {
    result.yours.hand.count(dealt => dealt == child)
        + result.rivals.hand.count(dealt => dealt == child)
      <= 1
  }

  var deck: List<Child> = Child.all
  prove every child: Child { deck.count(card => card == child) == 1 }
  var rng = random.stream(seed, Int(course))
  rng.shuffle(edit deck)
  Round.deal(deck, course.uncles, leader)
}

// Moving first is an advantage, so it goes to the team that's behind.
pub fn Picnic.next_leader(self) -> Team {
  if @ahead() == :you { :rival } else { :you }
}

pub fn Picnic.is_over(self) -> Bool { @course.next() is none and @round.mover() is none }

pub fn Picnic.uncles_won(self, team: Team) -> List<Uncle> {
  @earlier.flat_map(round => round.uncles_won(team)) + @round.uncles_won(team)
}

pub fn Picnic.score(self, team: Team) -> Int { @uncles_won(team).sum(uncle => uncle.load) }

pub fn Picnic.ahead(self) -> Team? {
  if @score(:you) == @score(:rival) { return none }
  if @score(:you) > @score(:rival) { :you } else { :rival }
}
