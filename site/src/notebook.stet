// What a careful player would jot down: the closed hands, the unseen cards and the moves so far.
import ./child_figure { CaptainPortrait }
import ./family { Child, Team }
import ./got_back { row_of }
import ./hunches { Hunch }
import ./players { Players }
import ./sight { Sight }
import ./words

pub view Notebook(sight: Sight, players: Players, hunches: [Hunch]) {
  <aside aria-label="Notebook">
    for team in Team.all.filter(team => team != sight.viewer) {
      <ClosedHand team={team} sight={sight} players={players} hunches={hunches}/>
    }
    <Deck key={sight.viewer} sight={sight} players={players}/>
    <Story sight={sight} players={players}/>
  </aside>
}

view ClosedHand(team: Team, sight: Sight, players: Players, hunches: [Hunch]) {
  holding = sight.holding(team)
  row = row_of(sight, team)
  known = row.filter_map(card => card)
  children = holding.children.with_noun("child", "children")

  <section
    class="team-{team.name}"
    class.rival={players is :against(_)}
    class.player={players is :between(_)}
  >
    if players is :against(captain) { <CaptainPortrait captain={captain}/> }
    <div>
      <h2>
        if players is :against(_) { "Cousin " }
        {words.name_of(team, players)}
      </h2>
      <div class="card-row" aria-hidden="true">
        // A card turns over in place. One that popped in as a player's view closed would show that
        // they had known more.
        for at, card in row key at {
          <span class.face-up={card is not none}>
            if card is some(child) { "{child.weight}" }
          </span>
        }
      </div>
      <p class="holding">"{children}, {holding.blankets.with_noun("blanket", "blankets")}"</p>
      if not known.is_empty() { <p class="got-back">{words.got_back(known)}</p> }
    </div>
    for at, hunch in hunches key at { <p class="boast">{words.boast(hunch)}</p> }
  </section>
}

view Deck(sight: Sight, players: Players) {
  // The deck is one stop for Tab, and the arrows move within it.
  var current = Child.dot

  fn move_by(places: Int) {
    @current = Child.all.get(Int(@current) + places) else return
    Window.focus("chip-{@current.name}")
  }

  // Six cards are never dealt, so there are always some that are unseen.
  unseen = sight.unseen()
  average = F64(unseen.sum(child => Int(child.weight))) / F64(unseen.size)

  <section>
    <h2>"The deck"</h2>
    <div
      class="deck"
      on.keydown.up.prevent={move_by(-1)}
      on.keydown.down.prevent={move_by(1)}
      on.keydown.left.prevent={move_by(-2)}
      on.keydown.right.prevent={move_by(2)}
    >
      for child in Child.all {
        <Chip
          child={child}
          owner={sight.owner_of(child)}
          players={players}
          id="chip-{child.name}"
          tabindex={if child == @current { 0 } else { -1 }}
          on.focus={@current = child}
        />
      }
    </div>
    <p class="average">"{unseen.size} unseen cards, averaging {average.to_fixed(1)}"</p>
  </section>
}

view Chip(child: Child, owner: Team?, players: Players, ...span) {
  label = words.card_label(child, owner, players)

  <span
    class.unseen={owner is none}
    class.team-red={owner == :red}
    class.team-blue={owner == :blue}
    role="img"
    aria-label={label}
    data-tip={label}
    ...
  >
    "{child.weight}"
  </span>
}

view Story(sight: Sight, players: Players) {
  moves = sight.moves()

  <section class="story">
    <h2>
      if moves.is_empty() { "In short" } else { "This round" }
    </h2>
    <div class="lines" role="log" aria-label="Moves" tabindex="0">
      if moves.is_empty() {
        <p>"A child lifts " <b>"weight × seat"</b> ". Both teams share the seats."</p>
        <p>"When the lift reaches the number on an uncle's belly, up he goes."</p>
        <p>
          "The team with "
          <b>"more lift"</b>
          " scores that number. The other gets its children back."
        </p>
      }
      for move in moves.reversed() key move.rider.turn {
        <p class="move team-{move.rider.team.name}">
          {words.seating(move, players)}
          if move.settles { " " <b>{words.ending(move.plank, players)}</b> }
        </p>
      }
    </div>
  </section>
}
