// The board beside a seesaw, which adds up its lift and says how it ended.
import ./family { Team }
import ./named { Named }
import ./players { Players }
import ./sight { PlankSight }
import ./words

pub view Sign(plank: PlankSight, players: Players) {
  // The meter is full at the load, and makes room for any lift beyond that.
  scale = plank.uncle.load - min(plank.shortfall(), 0)

  <div
    class="sign"
    class.settled={plank.outcome != :open}
    class.team-red={plank.outcome == :won(:red)}
    class.team-blue={plank.outcome == :won(:blue)}
  >
    <h2>"Uncle {plank.uncle.title}"</h2>
    <p class="standing">
      if plank.outcome is :won(team) {
        <Named team={team} players={players}>{words.standing(plank)}</Named>
      } else {
        {words.standing(plank)}
      }
    </p>
    <div class="meter" class.steady={players is :between(_)}>
      for team in Team.all {
        <span class="team-{team.name}" style.width="{100 * plank.known_lift(team) / scale}%"></span>
      }
      for team in Team.all.filter(team => plank.has_secrets(team)) {
        <span class="unknown {team.name}"></span>
      }
    </div>
    <p class="lifts">
      for team in Team.all {
        <span class="team-{team.name}">
          <Named team={team} players={players}>{words.lift(plank, team)}</Named>
        </span>
      }
    </p>
  </div>
}
