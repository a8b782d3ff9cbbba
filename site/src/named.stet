// A team's name and then something about it, on one line. Only the name is cut short to fit.
import ./family { Team }
import ./players { Players }
import ./words

pub view Named(team: Team, players: Players, children: view()) {
  <span class="named">
    <bdi>{words.name_of(team, players)}</bdi> " " <span class="fact">children()</span>
  </span>
}
