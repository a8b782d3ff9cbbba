import icons { Icon }
import widgets/toasts
import widgets/tooltips
import ./finale { Finale }
import ./game
import ./hand { Hand }
import ./lawn { Lawn }
import ./new_game { NewGame }
import ./notebook { Notebook }
import ./sky { Sky }

type Popup = finale | new_game

var popup: Popup? = none

// The result waits for the last uncle to rise, and goes if another tab starts a new picnic.
task announce_result {
  restart on game.is_over

  if game.is_over {
    await sleep(game.settling_time)
    if @popup is none { @popup = :finale }
  } else if @popup == :finale {
    @popup = none
  }
}

view Page() {
  <div class="picnic light">
    <Sky><Tools/></Sky>
    <main>
      <Lawn/>
      <Notebook sight={game.sight} captain={game.captain} hunches={game.hunches}/>
    </main>
    <Hand on.again={@popup = :new_game}/>
    <Popups/>
    <toasts.ToastList/>
    <tooltips.Tooltips/>
  </div>
}

view Tools() {
  <button aria-label="New game" on.click={@popup = :new_game}>
    <Icon name={icons.rotate_ccw}/><span class="caption">"New game"</span>
  </button>
}

view Popups() {
  shown = @popup else return

  match shown {
    :new_game => <NewGame on.close={@popup = none}/>
    :finale => <Finale
      picnic={game.picnic}
      captain={game.captain}
      on.again={@popup = :new_game}
      on.close={@popup = none}
    />
  }
}
