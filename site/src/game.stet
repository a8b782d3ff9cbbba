// The state of the page, and everything that changes it. saving.stet keeps the diary itself.
import random
import widgets/toasts
import ./diary { Bookmark }
import ./estimate { Estimate }
import ./family { Child, Team }
import ./hunches { Hunch, said_aloud }
import ./passing { Opening }
import ./picnic { Step }
import ./plank { Seat }
import ./players { Players }
import ./rival { Captain }
import ./round { Move, PlankIndex }
import ./saving { saved_game }
import ./sight { Sight }
import ./sound
import ./tunes

const thinking_time = 1100ms

// Long enough for a window to hear what the others saved while it was busy.
const listening_time = 50ms

// How long the drawing takes to show a plank being settled.
pub const settling_time = 2600ms

live saved = saved_game(on.outside_change: @opened = none)
live diary = @saved.diary
pub live shows_lost_save = @saved.is_lost

pub live players = @diary.players
pub live picnic = @diary.picnic()
pub live results = @diary.results
pub live pair_results = @diary.pair_results
pub live last_pair = @diary.last_pair
pub live is_over = @picnic.is_over()
pub live is_under_way = not @diary.steps.is_empty() and not @is_over
pub live mover = @picnic.round.mover()
live bookmark = @diary.bookmark()

// This is never saved, so a reload or a new tab gives the view that two players share.
var opened: Opening? = none

pub live viewer = passing.viewer(@diary, @opened)
pub live can_move = @viewer is not none and @viewer == @mover
pub live sight = Sight(@picnic.round, @viewer)
pub live blankets = @viewer.map(team => @sight.holding(team).blankets) else 0
pub live estimate = if @sight.viewer is none { none } else { Estimate(@sight) }

pub live hunches: List<Hunch> = if @players is :against(_) { said_aloud(@picnic.round) } else { [] }

var picked: Child? = none
var wants_blanket = false

// The hand can change under these choices, so they only count while they can be acted on.
pub live chosen = @sight.hand.first_where(child => child == @picked)
pub live is_hiding = @wants_blanket and @blankets > 0

// Grandma's advice lasts for one turn, and shows while the child that she named is chosen.
var advice: (Bookmark, Move)? = none

pub live hint: Move? = match @advice {
  some((given_at, move)) if given_at == @bookmark and move.child == @chosen => move
  else => none
}

pub fn dismiss_lost_save() {
  @saved.dismiss_loss()
  Window.focus("hand")
}

pub fn start(chosen_players: Players) {
  @saved.start(chosen_players)
  start_turn_afresh()
}

pub fn open_view(team: Team) {
  @opened = Opening { team, at: @bookmark }
  start_turn_afresh()
}

pub fn pick(child: Child?) { @picked = child }

pub fn toggle_blanket() { @wants_blanket = not @is_hiding and @blankets > 0 }

pub fn seat_chosen(plank: PlankIndex, seat: Seat) {
  if not @can_move { return }
  child = @chosen else return nudge("Pick a child from your hand first.")
  if not @sight.planks[plank].is_free(seat) { return nudge("That seat isn't free.") }
  sound.wake()
  move = Move { child, plank, seat, is_hidden: @is_hiding }

  // This comes first, so that a move which finds that another tab got there leaves the view closed.
  @opened = @opened.map(opening => opening.after_move())
  take_step(:play(move))
}

pub fn ask_grandma() {
  team = @viewer else return
  if not @can_move { return }
  move = think_for(team, :vera)
  @advice = (@bookmark, move)
  @picked = move.child
  @wants_blanket = move.is_hidden
}

fn nudge(advice: Str) { toasts.show(advice, duration: 2500ms) }

pub fn deal_again() { take_step(:deal_again) }

fn take_step(step: Step) {
  @saved.record_press(step, @bookmark)
  sound_last_move()
  start_turn_afresh()
}

fn start_turn_afresh() {
  @picked = none
  @wants_blanket = false
  @saved.dismiss_loss()
  Window.focus("hand")
}

fn sound_last_move() {
  if @sight.moves().last() is some(move) { sound.play(tunes.tune_for(move, @players)) }
}

task play_for_rival {
  run while @mover == :blue
  restart on @bookmark

  :against(captain) = @players else return
  pause = if @sight.has_just_settled() { settling_time } else { thinking_time }
  await sleep(pause - listening_time)
  (move, chosen_at) = (think_for(:blue, captain), @bookmark)

  // Another window has often answered meanwhile, and hearing of that stops this task.
  await sleep(listening_time)
  @saved.record_answer(:play(move), chosen_at)
  sound_last_move()
}

// The luck in a choice comes from the seed, so reloading or asking again doesn't change it. The
// seed is negated to keep these numbers apart from those that shuffled the deck.
fn think_for(team: Team, thinker: Captain) -> Move {
  var rng = random.stream(-1 - i128(@bookmark.seed), @bookmark.steps_taken)
  rival.choose(Sight(@picnic.round, team), thinker, edit rng)
}
