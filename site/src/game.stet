// The state of the page, and everything that changes it.
import random
import storage
import widgets/toasts
import ./diary { Bookmark, Diary }
import ./estimate { Estimate }
import ./family { Child, Team }
import ./odds { Hunch }
import ./passing { Opening }
import ./picnic { Step }
import ./plank { Seat }
import ./players { Players }
import ./rival { Captain }
import ./round { Move, PlankIndex }
import ./scene { Scene }
import ./sight { Sight }
import ./sound
import ./tunes

const thinking_time = 1100ms

// How long the drawing takes to show a plank being settled.
pub const settling_time = 2600ms

var first_seed = fresh_seed()

live diary = storage.slot("diary", Diary { seed: @first_seed }, on.outside_change: catch_up())

// Whether to say that this game was dealt because the saved one couldn't be read.
pub var shows_lost_save = false

pub live players = @diary.value.players
pub live picnic = @diary.value.picnic()
pub live results = @diary.value.results
pub live pair_results = @diary.value.pair_results
pub live last_pair = @diary.value.last_pair
pub live is_over = @picnic.is_over()
pub live is_under_way = not @diary.value.steps.is_empty() and not @is_over
pub live mover = @picnic.round.mover()
live bookmark = @diary.value.bookmark()

// This is never saved, so a reload or a new tab gives the view that two players share.
var opened: Opening? = none

pub live viewer = passing.viewer(@diary.value, @opened)
pub live can_move = @viewer is not none and @viewer == @mover
pub live scene = Scene(@picnic.round, @viewer)
pub live blankets = @viewer.map(team => @scene.holding(team).blankets) else 0
pub live estimate = @viewer.map(team => Estimate(Sight(@picnic.round, team)))

pub live hunches: List<Hunch> = if @players is :against(_) {
  odds.hunches(Sight(@picnic.round, :you))
} else {
  []
}

var picked: Child? = none
var wants_blanket = false

// The hand can change under these choices, so they only count while they can be acted on.
pub live chosen = @scene.hand.first_where(child => child == @picked)
pub live is_hiding = @wants_blanket and @blankets > 0

// Grandma's advice lasts for one turn, and shows while the child that she named is chosen.
var advice: (Bookmark, Move)? = none

pub live hint: Move? = match @advice {
  some((given_at, move)) if given_at == @bookmark and move.child == @chosen => move
  else => none
}

fn fresh_seed() -> Int { Random.below(1_000_000_000) }

// A save that can't be read is left alone until you move, since a newer page may have written it.
task keep_first_deal {
  @shows_lost_save = @diary.is_unreadable
  if @diary.found is none and not @diary.is_unreadable { @diary.set(@diary.value) }
}

// Another tab has changed the game.
fn catch_up() {
  @shows_lost_save = false
  @opened = none
}

pub fn dismiss_lost_save() {
  @shows_lost_save = false
  Window.focus("hand")
}

pub fn start(chosen_players: Players) {
  seed = fresh_seed()
  @diary.change(it => it.start(seed, chosen_players))
  start_turn_afresh()
}

pub fn open_view(team: Team) {
  @opened = Opening { team, at: @bookmark }
  start_turn_afresh()
}

pub fn pick(child: Child?) { @picked = child }

pub fn toggle_blanket() { @wants_blanket = not @is_hiding and @blankets > 0 }

pub fn seat_chosen(plank: PlankIndex, seat: Seat) {
  if not @can_move { return }
  child = @chosen else return nudge("Pick a child from your hand first.")
  if not @scene.planks[plank].is_free(seat) { return nudge("That seat isn't free.") }
  sound.wake()
  move = Move { child, plank, seat, is_hidden: @is_hiding }

  // This comes first, so that a move which finds that another tab got there leaves the view closed.
  @opened = @opened.map(opening => opening.after_move())
  take_step(:play(move))
  start_turn_afresh()
}

pub fn ask_grandma() {
  team = @viewer else return
  if not @can_move { return }
  move = think_for(team, :vera)
  @advice = (@bookmark, move)
  @picked = move.child
  @wants_blanket = move.is_hidden
}

fn nudge(advice: Str) { toasts.show(advice, duration: 2500ms) }

pub fn deal_again() {
  take_step(:deal_again)
  start_turn_afresh()
}

fn start_turn_afresh() {
  @picked = none
  @wants_blanket = false
  @shows_lost_save = false
  Window.focus("hand")
}

fn take_step(step: Step) {
  now = @bookmark
  @diary.change(it => it.record(step, now))
  if @scene.moves().last() is some(move) { sound.play(tunes.tune_for(move, @players)) }
}

task play_for_rival {
  run while @mover == :rival
  restart on @bookmark

  :against(captain) = @players else return
  await sleep(if @scene.has_just_settled() { settling_time } else { thinking_time })
  take_step(:play(think_for(:rival, captain)))
}

// The luck in a choice comes from the seed, so reloading or asking again doesn't change it. The
// seed is negated to keep these numbers apart from those that shuffled the deck.
fn think_for(team: Team, thinker: Captain) -> Move {
  var rng = random.stream(-1 - i128(@bookmark.seed), @bookmark.steps_taken)
  rival.choose(Sight(@picnic.round, team), thinker, edit rng)
}
