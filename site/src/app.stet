// The page: its layout, its toolbar and its dialogs.
import icons { Icon }
import widgets/shortcuts
import widgets/toasts
import widgets/tooltips
import ./carrying
import ./finale { Finale }
import ./game
import ./hand { Hand }
import ./help { Help }
import ./keys { Shortcut }
import ./lawn { Lawn }
import ./lost_save { LostSave }
import ./new_game { NewGame }
import ./notebook { Notebook }
import ./repeats
import ./sky { Sky }
import ./sound

type Popup = finale | new_game | help

var popup: Popup? = none

// The result waits for the last uncle to rise, and goes if another tab starts a new picnic.
task announce_result {
  restart on game.is_over

  if game.is_over {
    await sleep(game.settling_time)
    if @popup is none { @popup = :finale }
  } else if @popup == :finale {
    @popup = none
  }
}

fn run(shortcut: Shortcut) {
  match shortcut {
    :pick(weight) => game.pick(game.sight.hand.first_where(child => child.weight == weight))
    :sit(plank, seat) => game.seat_chosen(plank, seat)
    :face_down => game.toggle_blanket()
    :help => @popup = :help
    :put_back => {
      carrying.cancel()
      game.pick(none)
    }
  }
}

view Page() {
  var listener = shortcuts.Listener()

  <repeats.Area
    class="picnic light"
    class.with-notice={game.shows_lost_save}
    on.keydown={if @listener.press(event, keys.commands()) is some(shortcut) { run(shortcut) }}
  >
    <div><Sky><Tools/></Sky><LostSave/></div>
    <main>
      <Lawn/>
      <Notebook sight={game.sight} players={game.players} hunches={game.hunches}/>
    </main>
    <Hand on.again={@popup = :new_game}/>
    <Popups/>
    <toasts.ToastList/>
    <tooltips.Tooltips/>
  </repeats.Area>
}

view Tools() {
  <Tool label="Ask Grandma" disabled={not game.can_move} on.click={game.ask_grandma()}>
    <Icon name={icons.glasses}/>
  </Tool>
  <Tool label="Rules" on.click={@popup = :help}><Icon name={icons.book_open}/></Tool>

  // Its class brings it app.css's rules, though another file draws it.
  <repeats.Button
    control={:new_game}
    class="tool"
    aria-label="New game"
    data-tip="New game"
    on.press={@popup = :new_game}
  >
    <Icon name={icons.rotate_ccw}/> <span class="caption">"New game"</span>
  </repeats.Button>
  <button aria-label="Sound" aria-pressed={sound.is_on} data-tip="Sound" on.click={sound.toggle()}>
    <Icon name={if sound.is_on { icons.volume_2 } else { icons.volume_x }}/>
  </button>
}

// A narrow window shows just the icon.
view Tool(label: Str, children: view(), ...button) {
  <button aria-label={label} data-tip={label} ...>
    children() <span class="caption">{label}</span>
  </button>
}

view Popups() {
  shown = @popup else return

  match shown {
    :help => <Help on.close={@popup = none}/>
    :new_game => <NewGame on.close={@popup = none}/>
    :finale => <Finale
      picnic={game.picnic}
      players={game.players}
      on.again={@popup = :new_game}
      on.close={@popup = none}
    />
  }
}
