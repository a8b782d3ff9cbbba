// Keeps the diary in the browser's storage, which every window shares. When two of them disagree,
// late_saves.stet says which is right.
import storage
import ./diary { Bookmark, Diary }
import ./late_saves { Cause, LastPress, changed, newest }
import ./picnic { Step }
import ./players { Players }

// `on.outside_change` runs when another window has changed the game.
pub helper saved_game(on.outside_change) {
  var first_seed = fresh_seed()

  live saved = storage.slot("diary", Diary { seed: @first_seed }, on.outside_change: catch_up())

  live last_press =
    storage.slot("last_press", LastPress {}, shows_notice: false, on.outside_change: catch_up())

  // The game that this window shows. That's the saved one, unless a late save has landed on it.
  pub var diary = newest(@saved.value, @last_press.value, @saved.value)

  // Whether to say that this game was dealt because the saved one couldn't be read.
  pub var is_lost = false

  // A save that can't be read is left alone until you move, since a newer page may have written it.
  task keep_first_deal {
    @is_lost = @saved.is_unreadable
    if @saved.found is none and not @saved.is_unreadable {
      @saved.set(@last_press.value.mark(@diary))
    }

    mend_late_save()
  }

  pub fn dismiss_loss() { @is_lost = false }

  pub fn start(players: Players) {
    seed = fresh_seed()
    save(it => it.start(seed, players), :press)
  }

  // A move or a deal that someone asked for.
  pub fn record_press(step: Step, chosen_at: Bookmark) {
    save(it => it.record(step, chosen_at), :press)
  }

  // The rival's move, which every open window makes by itself.
  pub fn record_answer(step: Step, chosen_at: Bookmark) {
    save(it => it.record(step, chosen_at), :window)
  }

  fn save(make_change: pure fn(edit Diary), cause: Cause) {
    (press, shown) = (copy @last_press.value, copy @diary)
    @saved.change(it => it = changed(it, press, shown, make_change, cause))
    @diary = @saved.value
    if press.after(cause, @diary) is some(next) { @last_press.set(next) }
  }

  fn catch_up() {
    @is_lost = false
    on.outside_change()
    mend_late_save()
  }

  fn mend_late_save() {
    @diary = newest(@saved.value, @last_press.value, @diary)
    if @diary != @saved.value { @saved.set(@diary) }
  }
}

fn fresh_seed() -> Int { Random.below(1_000_000_000) }
