// What the browser keeps. A picnic is saved as its steps, and is read back through the rules.
import json { Json }
import ./family { Team }
import ./picnic { Picnic, Step, is_allowed, replay_goes_on }
import ./rival { Captain }

// `winner` is none for a draw.
pub data Result { captain: Captain, winner: Team? }
pub Result is Json

pub data Diary {
  seed: Int,
  captain: Captain = :poppy,
  steps: List<Step> = [],
  results: List<Result> = [],
}

pub Diary is Json

pub fn Diary.picnic(self) -> Picnic {
  claim if @steps.size == 0 { identical(result, Picnic(@seed)) }

  Picnic.replay(@seed, @steps)
}

// Identifies a moment in a game.
pub data Bookmark { seed: Int, steps_taken: Int }

pub fn Diary.bookmark(self) -> Bookmark { Bookmark { seed: @seed, steps_taken: @steps.size } }

// A step is dropped if the game has moved on since it was chosen, as it may have in another tab.
pub fn Diary.record(edit self, step: Step, chosen_at: Bookmark) {
  claim if chosen_at != (old self).bookmark() { identical(self, old self) }

  // Any other step is written down just if the rules allow it.
  spec before = old self
  spec is_taken = chosen_at.seed == before.seed
    and chosen_at.steps_taken == before.steps.size
    and is_allowed(before.picnic(), step)
  claim if is_taken { @steps == before.steps + [step] } else { identical(self, before) }
  claim @seed == before.seed and @captain == before.captain

  // The diary then reads back as the same picnic, one step on.
  claim if is_taken { identical(@picnic(), before.picnic().after(step)) }

  // The step that ends a picnic adds its result, and nothing can add it again.
  claim if is_taken and @picnic().is_over() {
    @results == before.results + [Result { captain: @captain, winner: @picnic().ahead() }]
  } else {
    @results == before.results
  }

  claim if before.picnic().is_over() { identical(self, before) }

  var picnic = @picnic()
  if chosen_at != @bookmark() or not picnic.apply(step) { return }
  @steps.push(step)
  proof replay_goes_on(@seed, before.steps, @steps, step)
  if picnic.is_over() {
    @results.push(Result { captain: @captain, winner: picnic.ahead() })
  }
}

pub fn Diary.start(edit self, seed: Int, captain: Captain) {
  claim @seed == seed and @captain == captain and @steps.size == 0 and @results == old @results

  self = Diary { seed, captain, results: @results }
}
