// The picnic cloth, which holds your children and says what to do next.
import ./carrying { CarriedChild }
import ./child_figure { BlanketFigure, CardFigure }
import ./family { Child }
import ./game
import ./words

pub view Hand(on.again) {
  <section class="cloth" id="hand" tabindex="-1" aria-label="Your hand">
    <p class="prompt" role="status">{prompt()}</p>
    <div class="cards">
      if game.mover is none {
        if game.picnic.course.next() is some(course) {
          <button class="primary onward" on.click={game.deal_again()}>"On to {course.name}"</button>
        } else {
          <button class="primary onward" on.click={on.again()}>"Another picnic"</button>
        }
      } else if game.viewer is not none {
        for child in game.scene.hand.sorted_by(child => Int(child)) key child {
          <Card child={child}/>
        }
        <BlanketButton/>
      }
    </div>
  </section>
  <CarriedChild/>
}

fn prompt() -> Text {
  if game.is_over { return words.verdict(game.picnic, game.players) }
  mover = game.mover else return words.round_summary(game.picnic, game.players)
  name = words.name_of(mover, game.players)
  if game.viewer is none { return "Pass to {name}." }
  if game.scene.hand.is_empty() { return "You have nobody left, so {name} plays on." }
  if not game.can_move { return "{name} is thinking…" }
  if game.hint is some(move) {
    return words.advice(move, game.scene.planks[move.plank].uncle)
  }

  child = game.chosen else return words.invitation(is_first_move: not game.is_under_way)
  if game.is_hiding { "Where will {child.title} hide?" } else { "Where will {child.title} sit?" }
}

view Card(child: Child) {
  is_chosen = game.chosen == child

  <button
    class="plain child-card"
    aria-label="{child.title}, weight {child.weight}"
    aria-pressed={is_chosen}
    on.pointerdown={carrying.press(child, event)}
    on.click={carrying.click(child, event)}
  >
    <svg viewBox="-40 -82 80 110" aria-hidden="true">
      <CardFigure child={child} is_hidden={is_chosen and game.is_hiding}/>
    </svg>
    <span class="corner">"{child.weight}"</span>
    <span class="name">{child.title}</span>
  </button>
}

view BlanketButton() {
  left = game.blankets

  <button
    class="plain blanket-button"
    aria-pressed={game.is_hiding}
    disabled={left == 0}
    on.click={game.toggle_blanket()}
  >
    <svg viewBox="-32 -64 64 72" aria-hidden="true"><BlanketFigure team={:you} weight={none}/></svg>
    <strong>"Face down"</strong>
    <small>"{left} left"</small>
  </button>
}
