// The state of the page, and everything that changes it.
import random
import storage
import widgets/toasts
import ./diary { Bookmark, Diary }
import ./estimate { Estimate }
import ./family { Child, Team }
import ./hunches { Hunch, said_aloud }
import ./late_saves { LastPress, newest }
import ./passing { Opening }
import ./picnic { Step }
import ./plank { Seat }
import ./players { Players }
import ./rival { Captain }
import ./round { Move, PlankIndex }
import ./sight { Sight }
import ./sound
import ./tunes

const thinking_time = 1100ms

// Long enough for a window to hear what the others saved while it was busy.
const listening_time = 50ms

// How long the drawing takes to show a plank being settled.
pub const settling_time = 2600ms

var first_seed = fresh_seed()

live saved = storage.slot("diary", Diary { seed: @first_seed }, on.outside_change: catch_up())

live last_press =
  storage.slot("last_press", LastPress {}, shows_notice: false, on.outside_change: catch_up())

// The game that this window shows. That's the saved one, unless a late save has landed on it.
var diary = newest(@saved.value, @last_press.value, @saved.value)

// Whether to say that this game was dealt because the saved one couldn't be read.
pub var shows_lost_save = false

pub live players = @diary.players
pub live picnic = @diary.picnic()
pub live results = @diary.results
pub live pair_results = @diary.pair_results
pub live last_pair = @diary.last_pair
pub live is_over = @picnic.is_over()
pub live is_under_way = not @diary.steps.is_empty() and not @is_over
pub live mover = @picnic.round.mover()
live bookmark = @diary.bookmark()

// This is never saved, so a reload or a new tab gives the view that two players share.
var opened: Opening? = none

pub live viewer = passing.viewer(@diary, @opened)
pub live can_move = @viewer is not none and @viewer == @mover
pub live sight = Sight(@picnic.round, @viewer)
pub live blankets = @viewer.map(team => @sight.holding(team).blankets) else 0
pub live estimate = if @viewer is none { none } else { Estimate(@sight) }

pub live hunches: List<Hunch> = if @players is :against(_) { said_aloud(@picnic.round) } else { [] }

var picked: Child? = none
var wants_blanket = false

// The hand can change under these choices, so they only count while they can be acted on.
pub live chosen = @sight.hand.first_where(child => child == @picked)
pub live is_hiding = @wants_blanket and @blankets > 0

// Grandma's advice lasts for one turn, and shows while the child that she named is chosen.
var advice: (Bookmark, Move)? = none

pub live hint: Move? = match @advice {
  some((given_at, move)) if given_at == @bookmark and move.child == @chosen => move
  else => none
}

fn fresh_seed() -> Int { Random.below(1_000_000_000) }

// A save that can't be read is left alone until you move, since a newer page may have written it.
task keep_first_deal {
  @shows_lost_save = @saved.is_unreadable
  if @saved.found is none and not @saved.is_unreadable {
    @saved.set(Diary { ..@diary, after_press: @last_press.value.number })
  }

  mend_late_save()
}

// Another tab has changed the game.
fn catch_up() {
  @shows_lost_save = false
  @opened = none
  mend_late_save()
}

fn mend_late_save() {
  @diary = newest(@saved.value, @last_press.value, @diary)
  if @diary != @saved.value { @saved.set(@diary) }
}

// A change that isn't a press is marked, so that any window can tell if it lands late.
fn save(make_change: pure fn(edit Diary), is_press: Bool) {
  (press, shown) = (copy @last_press.value, copy @diary)
  @saved.change(it => {
    before = newest(it, press, shown)
    it = before
    make_change(edit it)
    if it != before {
      it.after_press = if is_press { none } else { press.number }
    }
  })

  @diary = @saved.value
  if is_press {
    @last_press.set(LastPress { number: press.number + 1, diary: @diary })
  }
}

pub fn dismiss_lost_save() {
  @shows_lost_save = false
  Window.focus("hand")
}

pub fn start(chosen_players: Players) {
  seed = fresh_seed()
  save(it => it.start(seed, chosen_players), is_press: true)
  start_turn_afresh()
}

pub fn open_view(team: Team) {
  @opened = Opening { team, at: @bookmark }
  start_turn_afresh()
}

pub fn pick(child: Child?) { @picked = child }

pub fn toggle_blanket() { @wants_blanket = not @is_hiding and @blankets > 0 }

pub fn seat_chosen(plank: PlankIndex, seat: Seat) {
  if not @can_move { return }
  child = @chosen else return nudge("Pick a child from your hand first.")
  if not @sight.planks[plank].is_free(seat) { return nudge("That seat isn't free.") }
  sound.wake()
  move = Move { child, plank, seat, is_hidden: @is_hiding }

  // This comes first, so that a move which finds that another tab got there leaves the view closed.
  @opened = @opened.map(opening => opening.after_move())
  take_step(:play(move), @bookmark)
  start_turn_afresh()
}

pub fn ask_grandma() {
  team = @viewer else return
  if not @can_move { return }
  move = think_for(team, :vera)
  @advice = (@bookmark, move)
  @picked = move.child
  @wants_blanket = move.is_hidden
}

fn nudge(advice: Str) { toasts.show(advice, duration: 2500ms) }

pub fn deal_again() {
  take_step(:deal_again, @bookmark)
  start_turn_afresh()
}

fn start_turn_afresh() {
  @picked = none
  @wants_blanket = false
  @shows_lost_save = false
  Window.focus("hand")
}

fn take_step(step: Step, chosen_at: Bookmark, is_press: Bool = true) {
  save(it => it.record(step, chosen_at), is_press)
  if @sight.moves().last() is some(move) { sound.play(tunes.tune_for(move, @players)) }
}

task play_for_rival {
  run while @mover == :blue
  restart on @bookmark

  :against(captain) = @players else return
  pause = if @sight.has_just_settled() { settling_time } else { thinking_time }
  await sleep(pause - listening_time)
  (move, chosen_at) = (think_for(:blue, captain), @bookmark)

  // Another window has often answered meanwhile, and hearing of that stops this task.
  await sleep(listening_time)
  take_step(:play(move), chosen_at, is_press: false)
}

// The luck in a choice comes from the seed, so reloading or asking again doesn't change it. The
// seed is negated to keep these numbers apart from those that shuffled the deck.
fn think_for(team: Team, thinker: Captain) -> Move {
  var rng = random.stream(-1 - i128(@bookmark.seed), @bookmark.steps_taken)
  rival.choose(Sight(@picnic.round, team), thinker, edit rng)
}
