// The dialog that starts a picnic against the captain of your choice, or between two players.
import ./child_figure { CaptainPortrait }
import ./game
import ./players { Pair, cut_to_fit }
import ./repeats
import ./rival { Captain }

pub view NewGame(on.close) {
  <repeats.Dialog aria-label="Choose a rival" on.close={on.close()}>
    // With the focus here, the dialog opens at its warning, and a second Enter or Space does
    // nothing.
    <h2 tabindex="-1" autofocus on.keydown.space={event.prevent_default()}>
      "Whose team will you take on?"
    </h2>
    if game.is_under_way { <p>"This ends the picnic that you're playing."</p> }
    <div class="captains">
      for captain in Captain.all {
        <repeats.Button
          control={:choose_rival}
          class="plain captain"
          id="play-{captain.name}"
          on.press={
            game.start(:against(captain))
            on.close()
          }
        >
          <CaptainPortrait captain={captain}/>
          <span>
            <strong>"Cousin {captain.title}"</strong>
            <span>{captain.manner}</span>
            <small class="record">{record_against(captain)}</small>
          </span>
        </repeats.Button>
      }
      <TwoPlayers on.start={on.close()}/>
    </div>
    <footer><button on.click={on.close()}>"Cancel"</button></footer>
  </repeats.Dialog>
}

view TwoPlayers(on.start) {
  var red: Text = game.last_pair?.rematch().red else ""
  var blue: Text = game.last_pair?.rematch().blue else ""
  live pair = Pair.from_typed(@red, @blue)

  fn start() {
    game.start(:between(@pair else return))
    on.start()
  }

  <form class="pair" aria-label="Two players" on.submit={start()}>
    <strong>"Two players"</strong>
    <NameField color="Red" name={edit @red} class="team-red"/>
    <NameField color="Blue" name={edit @blue} class="team-blue"/>
    <small class="tally" class.refusal={@pair is none} role="status">
      if @pair is some(pair) { {record_of(pair)} } else { "Give the two players different names." }
    </small>
    // Enter in a name's field clicks this too.
    <repeats.Button
      control={if @pair is none { :refused_pair } else { :start_pair }}
      class="primary"
      id="play-pair"
    >
      "Start"
    </repeats.Button>
  </form>
}

view NameField(color: Str, edit name: Text, ...label) {
  <label ...>
    {color}
    <input
      value={@name}
      placeholder={color}
      autocomplete="off"
      on.input={@name = cut_to_fit(value)}
    />
  </label>
}

fn record_of(pair: Pair) -> Text {
  tally = pair.tally(game.pair_results)
  if tally.red_wins + tally.blue_wins + tally.draws == 0 { return "Not played yet" }
  "{pair.red} {tally.red_wins}, {pair.blue} {tally.blue_wins}, drawn {tally.draws}"
}

fn record_against(captain: Captain) -> Text {
  played = game.results.filter(result => result.captain == captain)
  if played.is_empty() { return "Not played yet" }
  "You've won {played.count(result => result.winner == :red)} of {played.size}"
}
