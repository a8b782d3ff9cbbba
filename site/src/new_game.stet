// The dialog that starts a picnic against the captain of your choice.
import widgets/dialog
import ./child_figure { CaptainPortrait }
import ./game
import ./rival { Captain }

pub view NewGame(on.close) {
  <dialog.Dialog aria-label="Choose a rival" on.close={on.close()}>
    <h2>"Whose team will you take on?"</h2>
    if game.is_under_way { <p>"This ends the picnic that you're playing."</p> }
    <div class="captains">
      for captain in Captain.all {
        <button
          class="plain captain"
          id="play-{captain.name}"
          autofocus={game.players == :against(captain)}
          on.click={
            game.start(captain)
            on.close()
          }
        >
          <CaptainPortrait captain={captain}/>
          <span>
            <strong>"Cousin {captain.title}"</strong>
            <span>{captain.manner}</span>
            <small class="record">{record_against(captain)}</small>
          </span>
        </button>
      }
    </div>
    <footer><button on.click={on.close()}>"Cancel"</button></footer>
  </dialog.Dialog>
}

fn record_against(captain: Captain) -> Text {
  played = game.results.filter(result => result.captain == captain)
  if played.is_empty() { return "Not played yet" }
  "You've won {played.count(result => result.winner == :you)} of {played.size}"
}
