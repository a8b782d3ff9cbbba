// The picnic cloth, which holds your children and says what to do next.
import ./carrying { CarriedChild }
import ./child_figure { BlanketFigure, CardFigure }
import ./family { Child, Team }
import ./game
import ./repeats
import ./words

pub view Hand(on.again) {
  <section
    class="cloth"
    id="hand"
    tabindex="-1"
    aria-label={words.hand_label(game.viewer, game.players)}
  >
    <p class="prompt" role="status">{prompt()}</p>
    <div class="cards">
      if game.mover is none {
        if game.picnic.course.next() is some(course) {
          <repeats.Button control={:next_deal} class="primary onward" on.press={game.deal_again()}>
            "On to {course.name}"
          </repeats.Button>
        } else {
          <repeats.Button control={:new_game} class="primary onward" on.press={on.again()}>
            "Another picnic"
          </repeats.Button>
        }
      } else if game.viewer is some(team) {
        for child in game.sight.hand.sorted_by(child => Int(child)) key child {
          <Card child={child} team={team}/>
        }
        <BlanketButton team={team}/>
      } else if game.mover is some(team) {
        <OpenButton team={team}/>
      }
    </div>
  </section>
  <CarriedChild/>
}

fn prompt() -> Text {
  if game.is_over { return words.verdict(game.picnic, game.players) }
  mover = game.mover else return words.round_summary(game.picnic, game.players)
  name = words.name_of(mover, game.players)
  if game.viewer is none { return "Pass to {name}." }
  if game.sight.hand.is_empty() { return words.playing_on(mover, game.players) }
  if not game.can_move { return "{name} is thinking…" }
  if game.hint is some(move) {
    return words.advice(move, game.sight.planks[move.plank].uncle)
  }

  child = game.chosen else return invitation(mover)
  if game.is_hiding { "Where will {child.title} hide?" } else { "Where will {child.title} sit?" }
}

fn invitation(mover: Team) -> Text {
  if game.players is :between(_) and game.sight.moves().last()?.rider.team == mover {
    return words.playing_on(mover, game.players)
  }

  words.invitation(mover, game.players, is_first_move: not game.is_under_way)
}

// It opens a player's own view.
view OpenButton(team: Team) {
  <repeats.Button
    control={:open_hand}
    class="open team-{team.name}"
    on.press={game.open_view(team)}
  >
    "I'm {words.name_of(team, game.players)}"
  </repeats.Button>
}

view Card(child: Child, team: Team) {
  is_chosen = game.chosen == child

  <button
    class="plain child-card team-{team.name}"
    aria-label="{child.title}, weight {child.weight}"
    aria-pressed={is_chosen}
    on.pointerdown={carrying.press(child, event)}
    on.click={carrying.click(child, event)}
  >
    <svg viewBox="-40 -82 80 110" aria-hidden="true">
      <CardFigure child={child} team={team} is_hidden={is_chosen and game.is_hiding}/>
    </svg>
    <span class="corner">"{child.weight}"</span>
    <span class="name">{child.title}</span>
  </button>
}

view BlanketButton(team: Team) {
  left = game.blankets

  <button
    class="plain blanket-button"
    aria-pressed={game.is_hiding}
    disabled={left == 0}
    on.click={game.toggle_blanket()}
  >
    <svg viewBox="-32 -64 64 72" aria-hidden="true"><BlanketFigure team={team} weight={none}/></svg>
    <strong>"Face down"</strong>
    <small>"{left} left"</small>
  </button>
}
