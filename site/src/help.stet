// The rules, with an example that's played and drawn by the game's own code.
import widgets/dialog
import widgets/shortcuts
import ./keys
import ./plank { Plank, Rider }
import ./seesaw { Seesaw }
import ./sight { PlankSight }

fn example() -> PlankSight {
  var plank = Plank(:ned)
  plank.seat(Rider { child: :opal, team: :red, seat: 5 })
  plank.seat(Rider { child: :theo, team: :blue, seat: 2 })
  sight.look_at(plank, :red)
}

pub view Help(on.close) {
  <dialog.Dialog class="help" aria-label="The rules" on.close={on.close()}>
    <h2 tabindex="-1" autofocus>"How to lift an uncle"</h2>
    <figure>
      <Seesaw plank={example()} hunches={[]}/>
      <figcaption>"25 + 18 reaches 40, so Ned rises. Your 5, far out, beats their 9."</figcaption>
    </figure>
    <ol>
      <li><b>"Take turns to seat a child"</b> " in any free seat. A child lifts weight × seat."</li>
      <li><b>"An uncle rises"</b> " as soon as the lift on his plank reaches his load."</li>
      <li>
        <b>"The team with more lift"</b>
        " scores his load, and its children stay to hold him up. The other team gets its children back."
      </li>
      <li>
        <b>"Twice a round,"</b>
        " you may play a child face down, under a blanket. Hidden children still count. Your rival guesses at them from the unseen cards, in a blue bubble."
      </li>
      <li>
        <b>"If he rises on a tie, or the plank fills before he rises,"</b>
        " nobody scores and everyone goes back. A baby in the best seat can spoil a plank."
      </li>
      <li>
        <b>"The higher score after three rounds wins."</b>
        " There's no passing. A round ends when the planks are all settled, or both hands are empty. Then every blanket comes off."
      </li>
    </ol>
    <p>
      "Once you've picked a child, a tag marks each seat that could settle its plank at once."
      " A tag with “may” depends on who's under your rival's blanket, and doesn't say how likely it is."
      " One without “may” always comes true."
    </p>
    <p>
      <b>"The notebook"</b>
      " turns face up the children who are known to be in a hand because they came back from a plank this round."
      " Any who could be under a blanket turn back over until it comes off."
    </p>
    <p>
      <b>"Two players"</b>
      " can share one device: choose that in New game, and give red and blue a name each."
      " Between turns, the page shows only what you both know. Pass it over, look away, and let the next player press the button with their name to see their hand."
      " Their move hides it again, unless the other hand is empty. The rules are the same, but the page makes no moves and no guesses."
    </p>
    <details>
      <summary>"Keyboard"</summary>
      <shortcuts.Sheet commands={keys.examples()}/>
    </details>
    <footer><button class="primary" on.click={on.close()}>"Got it"</button></footer>
  </dialog.Dialog>
}
