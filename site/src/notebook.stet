// What a careful player would jot down: the rival's hand, the unseen cards and the moves so far.
import ./child_figure { CaptainPortrait }
import ./family { Child, Team }
import ./odds { Hunch }
import ./rival { Captain }
import ./scene { Holding, Scene }
import ./words

pub view Notebook(scene: Scene, captain: Captain, hunches: [Hunch]) {
  <aside aria-label="Notebook">
    <RivalHand holding={scene.holding(:rival)} captain={captain} hunches={hunches}/>
    <Deck scene={scene} captain={captain}/>
    <Story scene={scene} captain={captain}/>
  </aside>
}

view RivalHand(holding: Holding, captain: Captain, hunches: [Hunch]) {
  children = holding.children.with_noun("child", "children")

  <section class="rival">
    <CaptainPortrait captain={captain}/>
    <div>
      <h2>"Cousin {captain.title}"</h2>
      <div class="backs">
        for _ in 0..holding.children { <span></span> }
      </div>
      <p class="holding">"{children}, {holding.blankets.with_noun("blanket", "blankets")}"</p>
    </div>
    for at, hunch in hunches key at { <p class="boast">{words.boast(hunch)}</p> }
  </section>
}

view Deck(scene: Scene, captain: Captain) {
  // The deck is one stop for Tab, and the arrows move within it.
  var current = Child.dot

  fn move_by(places: Int) {
    @current = Child.all.get(Int(@current) + places) else return
    Window.focus("chip-{@current.name}")
  }

  // Six cards are never dealt, so there are always some that are unseen.
  unseen = scene.unseen()
  average = F64(unseen.sum(child => Int(child.weight))) / F64(unseen.size)

  <section>
    <h2>"The deck"</h2>
    <div
      class="deck"
      on.keydown.up.prevent={move_by(-1)}
      on.keydown.down.prevent={move_by(1)}
      on.keydown.left.prevent={move_by(-2)}
      on.keydown.right.prevent={move_by(2)}
    >
      for child in Child.all {
        <Chip
          child={child}
          owner={scene.owner_of(child)}
          captain={captain}
          id="chip-{child.name}"
          tabindex={if child == @current { 0 } else { -1 }}
          on.focus={@current = child}
        />
      }
    </div>
    <p class="average">"{unseen.size} unseen cards, averaging {average.to_fixed(1)}"</p>
  </section>
}

view Chip(child: Child, owner: Team?, captain: Captain, ...span) {
  whose = match owner {
    some(:you) => "yours"
    some(:rival) => "{captain.title}'s"
    none => "unseen"
  }

  label = "{child.title} ({child.weight}) is {whose}"

  <span
    class.unseen={owner is none}
    class.team-you={owner == :you}
    class.team-rival={owner == :rival}
    role="img"
    aria-label={label}
    data-tip={label}
    ...
  >
    "{child.weight}"
  </span>
}

view Story(scene: Scene, captain: Captain) {
  moves = scene.moves()

  <section class="story">
    <h2>
      if moves.is_empty() { "In short" } else { "This round" }
    </h2>
    <div class="lines" role="log" aria-label="Moves" tabindex="0">
      if moves.is_empty() {
        <p>"A child lifts " <b>"weight × seat"</b> ". Both teams share the seats."</p>
        <p>"When the lift reaches the number on an uncle's belly, up he goes."</p>
        <p>
          "The team with "
          <b>"more lift"</b>
          " scores that number. The other gets its children back."
        </p>
      }
      for move in moves.reversed() key move.rider.turn {
        <p class="move team-{move.rider.team.name}">
          {words.seating(move, captain)}
          if move.settles { " " <b>{words.ending(move.plank, captain)}</b> }
        </p>
      }
    </div>
  </section>
}
