// The top of the page: the title, the score, and a sky that darkens as the day goes on.
import ./family { Team, Uncle }
import ./game
import ./named { Named }
import ./picnic { Course }
import ./uncle_figure { UncleHead }

pub view Sky(children: view()) {
  course = game.picnic.course

  <header class="sky at-{course.name}">
    <Scenery/>
    <hgroup>
      <h1>"Lift the Uncles"</h1>
      <p class="course">"{course.title}, round {Int(course) + 1} of {Course.all.size}"</p>
    </hgroup>
    <div class="scores">
      for team in Team.all { <Score team={team}/> }
    </div>
    <div class="tools">children()</div>
  </header>
}

view Score(team: Team) {
  <div class="score team-{team.name}">
    <p>
      <Named team={team} players={game.players}><strong>"{game.picnic.score(team)}"</strong></Named>
    </p>
    <div class="trophies">
      for uncle in game.picnic.uncles_won(team) key uncle { <Trophy uncle={uncle}/> }
    </div>
  </div>
}

view Trophy(uncle: Uncle) {
  label = "Uncle {uncle.title}, {uncle.load} points"

  <svg
    class="trophy"
    viewBox="-33 -44 66 78"
    role="img"
    aria-label={label}
    data-tip={label}
    tabindex="0"
  >
    <UncleHead uncle={uncle} mood={:smug}/>
  </svg>
}

view Scenery() {
  <svg
    class="scenery"
    viewBox="0 0 2400 90"
    preserveAspectRatio="xMinYMax slice"
    aria-hidden="true"
  >
    <circle class="sun" cx="400" cy="36" r="24"/>
    for x in [335, 790, 1230, 2050] {
      <path
        class="cloud"
        transform="translate({x} 46)"
        d="M0 0a9 9 0 0 1 8-14a15 15 0 0 1 28-3a10 10 0 0 1 16 17z"
      />
    }
    <path class="hills" d="M0 90V70q150-26 300-2t300-4t300 2t300 0t300 2t300-2t300 0t300 2V90z"/>
    for x in [285, 1340, 1385, 2260] {
      <g transform="translate({x} 80)">
        <path class="trunk" d="M0 4v-16"/>
        <path class="leaves" d="M-10-8a9 9 0 0 1-1-16a11 11 0 0 1 22 0a9 9 0 0 1-1 16z"/>
      </g>
    }
    <path class="field" d="M0 92V82q300-10 600-2t600 0t600 1t600-1V92z"/>
    for swag in 0..12 { <Bunting x={swag * 200}/> }
  </svg>
}

view Bunting(x: Int) {
  <g transform="translate({x} 0)">
    <path class="string" d="M0 0q100 14 200 0"/>
    for at, sag in [2, 5, 7, 7, 5, 2] key at {
      <path class="flag-{at % 3}" transform="translate({17 + 33 * at} {sag})" d="M-7 0h14l-7 12z"/>
    }
  </g>
}
