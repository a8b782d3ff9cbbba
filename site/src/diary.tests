import random
import ./diaries { pair_of }
import ./random_play { any_step }
import ./rounds { hide }

test "a saved diary follows its picnic to the end, though two tabs send each step" (seed: u32) {
  earlier = Result { captain: :felix, winner: none }
  var diary = Diary { seed, players: :against(:vera), results: [earlier] }
  var played = Picnic(seed), rng = random.new(seed)
  while not played.is_over() {
    expect diary.results == [earlier]
    step = any_step(played, edit rng)
    expect played.apply(step)
    chosen_at = diary.bookmark()
    diary.record(step, chosen_at)
    diary.record(step, chosen_at)
    expect diary.steps.size == chosen_at.steps_taken + 1
  }

  diary.record(:deal_again, diary.bookmark())
  saved = json.decode<Diary>(json.encode(diary))
  expect saved.picnic() == played
  expect saved.results == [earlier, Result { captain: :vera, winner: played.ahead() }]
}

// Takes up to this many steps at random, and sends each of them twice.
fn play_on(edit diary: Diary, steps: Int, edit rng: random.Rng) {
  for _ in 0..steps {
    picnic = diary.picnic()
    if picnic.is_over() { return }
    step = any_step(picnic, edit rng)
    chosen_at = diary.bookmark()
    diary.record(step, chosen_at)
    diary.record(step, chosen_at)
  }
}

test "only a finished picnic is counted, and only for those who played it" (seed: u32) {
  set_time_limit(120s)
  (ann_and_ben, cal_and_ann) = (pair_of("Ann", "Ben"), pair_of("Cal", "Ann"))
  var diary = Diary { seed }, rng = random.new(seed)
  diary.start(seed, :between(ann_and_ben))
  play_on(edit diary, 100, edit rng)
  pairs_result = PairResult { pair: ann_and_ben, winner: diary.picnic().ahead() }

  diary.start(Int(seed) + 1, :between(cal_and_ann))
  play_on(edit diary, 5, edit rng)
  expect json.decode<Diary>(json.encode(diary)).players == :between(cal_and_ann)

  diary.start(Int(seed) + 2, :against(:vera))
  play_on(edit diary, 100, edit rng)
  saved = json.decode<Diary>(json.encode(diary))
  expect saved.pair_results == [pairs_result] and saved.last_pair == cal_and_ann
  expect saved.results == [Result { captain: :vera, winner: diary.picnic().ahead() }]
}

test "a save with two players of one name can't be read" {
  saved = json.encode(Diary { seed: 3, players: :between(pair_of("Ann", "Ben")) })
  expect json.try_decode<Diary>(saved) is not none
  expect json.try_decode<Diary>(saved.replace("Ben", "ANN")) is none
}

test "a save from before two people could play reads as it did" {
  saved = `{"seed":3,"captain":"felix","results":[{"captain":"poppy","winner":"you"}],`
    + `"steps":[{"play":{"child":"dot","plank":2,"seat":1,"is_hidden":true}}]}`
  expect json.decode<Diary>(saved) == Diary {
    seed: 3,
    players: :against(:felix),
    steps: [:play(hide(:dot, 2, 1))],
    results: [Result { captain: :poppy, winner: :red }],
  }
}
