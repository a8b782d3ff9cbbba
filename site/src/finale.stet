// The end of the picnic, with each team's uncles lined up for a photograph.
import widgets/dialog
import ./family { Team }
import ./picnic { Picnic }
import ./players { Players }
import ./repeats
import ./uncle_figure { UncleFigure }
import ./words

pub view Finale(picnic: Picnic, players: Players, on.again, on.close) {
  <dialog.Dialog class="finale" aria-label="The result" on.close={on.close()}>
    if picnic.ahead() is some(winner) and players.cheer_for(winner) { <Confetti/> }
    <h2>{words.verdict(picnic, players)}</h2>
    for team in Team.all {
      <section class="team-{team.name}">
        <h3>
          <bdi>{words.name_of(team, players)}</bdi> " " <strong>"{picnic.score(team)}"</strong>
        </h3>
        <div class="line-up">
          if picnic.uncles_won(team).is_empty() { <p>"Not a single uncle."</p> }
          for uncle in picnic.uncles_won(team) key uncle {
            <figure>
              <svg viewBox="-72 -126 144 156" aria-hidden="true">
                <UncleFigure
                  uncle={uncle}
                  mood={if picnic.ahead() == team { :flying } else { :smug }}
                />
              </svg>
              <figcaption>{uncle.title}</figcaption>
            </figure>
          }
        </div>
      </section>
    }
    <footer>
      <button on.click={on.close()}>"See the planks"</button>
      <repeats.Button control={:new_game} class="primary" autofocus on.press={on.again()}>
        "Play again"
      </repeats.Button>
    </footer>
  </dialog.Dialog>
}

view Confetti() {
  <div class="confetti" aria-hidden="true">
    for piece in 0..33 {
      <span style.left="{3 * piece + 1}%" style.animation-delay="{piece * 370 % 1900}ms"></span>
    }
  </div>
}
