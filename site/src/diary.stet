// What the browser keeps. A picnic is saved as its steps, and is read back through the rules.
import json { Json }
import ./family { Team }
import ./picnic { Picnic, Step, is_allowed, replay_goes_on }
import ./players { Pair, PairResult, Players }
import ./rival { Captain }

// `winner` is none for a draw.
pub data Result { captain: Captain, winner: Team? }
pub Result is Json

pub data Diary {
  seed: Int,
  players: Players = :against(:poppy),
  steps: List<Step> = [],
  results: List<Result> = [],
  pair_results: List<PairResult> = [],
  last_pair: Pair? = none,
  // If a window saved this by itself, the number of the last press that it had heard of.
  after_press: Size? = none,
}

// An older page that's still open can't read this version, so it won't play blue's team as a rival.
pub Diary is Json {
  is_saved = true
  version = 2
  fn upgrade(take old: DiaryV1) -> Diary {
    Diary { seed: old.seed, players: :against(old.captain), steps: old.steps, results: old.results }
  }
}

// The diary as it was saved before two people could play.
data DiaryV1 {
  seed: Int,
  captain: Captain = :poppy,
  steps: List<Step> = [],
  results: List<Result> = [],
}

pub DiaryV1 is Json

pub fn Diary.picnic(self) -> Picnic {
  claim if @steps.size == 0 { identical(result, Picnic(@seed)) }

  Picnic.replay(@seed, @steps)
}

// Identifies a moment in a game.
pub data Bookmark { seed: Int, steps_taken: Int }

pub fn Diary.bookmark(self) -> Bookmark { Bookmark { seed: @seed, steps_taken: @steps.size } }

// A step is dropped if the game has moved on since it was chosen, as it may have in another tab.
pub fn Diary.record(edit self, step: Step, chosen_at: Bookmark) {
  claim if chosen_at != (old self).bookmark() { identical(self, old self) }

  // Any other step is written down just if the rules allow it.
  spec before = old self
  spec is_taken = chosen_at.seed == before.seed
    and chosen_at.steps_taken == before.steps.size
    and is_allowed(before.picnic(), step)
  claim if is_taken { @steps == before.steps + [step] } else { identical(self, before) }
  claim @seed == before.seed and @players == before.players and @last_pair == before.last_pair

  // The diary then reads back as the same picnic, one step on.
  claim if is_taken { identical(@picnic(), before.picnic().after(step)) }

  // The step that ends a picnic adds its result for those who played it, and for nobody else.
  // Nothing can add it again.
  claim if is_taken and @picnic().is_over() and @players is :against(captain) {
    @results == before.results + [Result { captain, winner: @picnic().ahead() }]
  } else {
    @results == before.results
  }

  claim if is_taken and @picnic().is_over() and @players is :between(pair) {
    @pair_results == before.pair_results + [PairResult { pair, winner: @picnic().ahead() }]
  } else {
    @pair_results == before.pair_results
  }

  claim if before.picnic().is_over() { identical(self, before) }

  var picnic = @picnic()
  if chosen_at != @bookmark() or not picnic.apply(step) { return }
  @steps.push(step)
  proof replay_goes_on(@seed, before.steps, @steps, step)
  if not picnic.is_over() { return }
  match @players {
    :against(captain) => @results.push(Result { captain, winner: picnic.ahead() })
    :between(pair) => @pair_results.push(PairResult { pair, winner: picnic.ahead() })
  }
}

pub fn Diary.start(edit self, seed: Int, players: Players) {
  claim @seed == seed and @players == players and @steps.size == 0
  claim @results == old @results and @pair_results == old @pair_results
  claim if players is :between(pair) { @last_pair == pair } else { @last_pair == old @last_pair }

  self = Diary { ..self, seed, players, steps: [] }
  if players is :between(pair) { @last_pair = pair }
}
