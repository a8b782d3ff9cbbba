// Whatever is on the page, it tells you nothing more about the rival's cards than the rules do.
import random
import test_tabs
import ./diary { Diary }
import ./family { Child }
import ./picnic { Picnic, Step }
import ./round { Move }
import ./rounds { after, any_move }
import ./scene { Scene }
import ./tabs { open_diary }

// These all deal you the same hand, and deal the rival different ones.
const look_alike_seeds = [3, 40_850, 107_794, 171_251, 272_248, 273_474]

test "the look-alike deals differ only in the rival's hand" {
  rounds = look_alike_seeds.map(seed => Picnic(seed).round)
  expect Set.of(rounds.map(round => round.yours.hand.sorted_by(child => Int(child)))).size == 1
  expect Set.of(rounds.map(round => round.rivals.hand.sorted_by(child => Int(child)))).size == 6
}

test "two games that differ only in the rival's secrets give the same page" with test_tabs {
  set_time_limit(4m)
  var rng = random.new(1), compared = 0
  while compared < 40 {
    seed = look_alike_seeds[rng.below(look_alike_seeds.size)]
    var round = copy Picnic(seed).round, moves = List<Move>()
    for _ in 0..rng.between(1, 12) {
      move = any_move(round, edit rng) else break
      moves.push(move)
      round = after(round, [move])
    }

    real = Diary { seed, steps: moves.map(move => Step.play(move)) }
    other = look_alike(moves, Scene(round, :you), edit rng)
    if other == real { continue }
    picked = if round.mover() is none { none } else { rng.choice(round.yours.hand) }
    expect page_of(other, picked) == page_of(real, picked)
    compared += 1
  }
}

// Any game that you couldn't tell from this one. It may be the same game.
fn look_alike(moves: [Move], scene: Scene, edit rng: random.Rng) -> Diary {
  loop {
    var diary = Diary { seed: look_alike_seeds[rng.below(look_alike_seeds.size)] }
    dealt = diary.picnic().round.rivals.hand
    for turn, seen in scene.moves() {
      child = seen.rider.child else dealt[rng.below(dealt.size)]
      diary.steps.push(:play(Move { ..moves[turn], child }))
    }

    if Scene(diary.picnic().round, :you).planks == scene.planks { return diary }
  }
}

// A child is picked, so that the seats show their chances.
fn page_of(diary: Diary, picked: Child?) -> Text {
  tab = open_diary(diary)
  if picked is some(child) {
    tab.press_in("{child.title}, weight {child.weight}", "enter")
  }

  screen = tab.screen()
  tab.close()
  screen
}
