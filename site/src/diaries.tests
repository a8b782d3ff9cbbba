// Helpers for tests that start from a saved game.
import random
import ./diary { Diary }
import ./picnic { Step }
import ./players { Pair }
import ./positions { usual_seed }
import ./rival
import ./round { Move }
import ./rounds { show }
import ./sight { Sight }

pub fn steps_of(moves: [Move]) -> List<Step> { moves.map(move => Step.play(move)) }

pub fn diary_after(moves: [Move]) -> Diary { Diary { seed: usual_seed, steps: steps_of(moves) } }

pub fn pair_of(red: Str, blue: Str) -> Pair {
  Pair.from_typed(red, blue) else panic("the names match")
}

// Ann is red, and is dealt what you'd be. Ben is blue.
pub fn for_two(diary: Diary, red: Str = "Ann", blue: Str = "Ben") -> Diary {
  Diary { ..diary, players: :between(pair_of(red, blue)), last_pair: pair_of(red, blue) }
}

// A finished picnic, in which Vera made your moves against Poppy.
pub fn well_played() -> Diary {
  var diary = Diary { seed: usual_seed }, rng = random.new(1)
  while not diary.picnic().is_over() {
    round = diary.picnic().round
    if round.mover() is some(team) {
      move = rival.choose(Sight(round, team), if team == :red { :vera } else { :poppy }, edit rng)
      diary.record(:play(move), diary.bookmark())
    } else {
      diary.record(:deal_again, diary.bookmark())
    }
  }

  diary
}

// You have Ned, Raj and Magnus, for 160. Poppy has Gus, Lou, Bruno and Wen, for 218. Kofi rose on a
// tie, and only Sal, who's worth 58, is still down.
pub fn one_move_from_a_draw() -> Diary {
  lunch = [
    show(:hana, 1, 4), show(:tess, 2, 5), show(:theo, 2, 4), show(:kit, 1, 5), show(:hugo, 0, 5),
  ]
  tea = [
    show(:hugo, 1, 2), show(:tess, 2, 4), show(:juno, 0, 5), show(:otto, 0, 3), show(:hana, 2, 5),
    show(:mina, 1, 5), show(:opal, 1, 4), show(:jude, 1, 3),
  ]
  supper = [
    show(:kit, 0, 4), show(:hugo, 2, 4), show(:hana, 2, 5), show(:juno, 1, 4), show(:opal, 1, 5),
    show(:jude, 0, 5),
  ]
  steps = steps_of(lunch) + [Step.deal_again] + steps_of(tea) + [Step.deal_again] + steps_of(supper)
  Diary { seed: usual_seed, steps }
}
