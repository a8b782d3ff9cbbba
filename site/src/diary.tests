import random
import ./rounds { any_move }

test "a saved diary follows its picnic to the end, though two tabs send each step" (seed: u32) {
  earlier = Result { captain: :felix, winner: none }
  var diary = Diary { seed, captain: :vera, results: [earlier] }
  var played = Picnic(seed), rng = random.new(seed)
  while not played.is_over() {
    expect diary.results == [earlier]
    step = any_move(played.round, edit rng).map(move => Step.play(move)) else Step.deal_again
    expect played.apply(step)
    chosen_at = diary.bookmark()
    diary.record(step, chosen_at)
    diary.record(step, chosen_at)
    expect diary.steps.size == chosen_at.steps_taken + 1
  }

  diary.record(:deal_again, diary.bookmark())
  saved = json.decode<Diary>(json.encode(diary))
  expect saved.picnic() == played
  expect saved.results == [earlier, Result { captain: :vera, winner: played.ahead() }]
}
