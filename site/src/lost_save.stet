// The notice that the saved game couldn't be read. It has its own row, so it covers nothing.
import icons { Icon }
import ./game

pub view LostSave() {
  if game.shows_lost_save {
    <div class="lost-save">
      <p role="alert">
        "Your saved game couldn't be read, so this is a new one, with no record of wins."
      </p>
      <button aria-label="Dismiss" on.click={game.dismiss_lost_save()}>
        <Icon name={icons.x}/>
      </button>
    </div>
  }
}
