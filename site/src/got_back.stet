// Who is known to be in a hand, because a plank sent them back. It's worked out from a Scene, so it
// can't give away who's under a blanket.
import ./family { Child, Team }
import ./scene { Scene }
import ./sight { PlankSight, Spotted }

// They come in the deck's order.
pub fn known_in_hand(scene: Scene, team: Team) -> List<Child> {
  Child.all.filter(
    child => came_back(scene, team, child) and not could_be_hidden(scene, team, child)
  )
}

// A card for each child in the hand. Those that are known come first, and none is a card's back.
pub fn row_of(scene: Scene, team: Team) -> List<Child?> {
  known = known_in_hand(scene, team)
  List.filled_by(scene.holding(team).children, at => known.get(at))
}

// The child has been seen to sit for this team, and only on planks that sent them back.
fn came_back(scene: Scene, team: Team, child: Child) -> Bool {
  sight.seated_owner(scene.planks, child) == team
    and scene.planks.all(plank => not plank.shows(child) or plank.outcome.sends_back(team))
}

fn could_be_hidden(scene: Scene, team: Team, child: Child) -> Bool {
  scene.planks.any(
    plank => plank.riders.any(
      rider => rider.child is none
        and rider.team == team
        and was_back_before(scene, child, rider.turn)
        and least_lift(plank, rider.seat, child) < plank.uncle.load
    )
  )
}

fn was_back_before(scene: Scene, child: Child, turn: Int) -> Bool {
  scene.planks.all(plank => not plank.shows(child) or plank.riders.all(rider => rider.turn < turn))
}

// The plank's lift with this child under the blanket in this seat, and a 1 under any other.
fn least_lift(plank: PlankSight, seat: Int, child: Child) -> Int {
  plank.riders.sum(
    rider => rider.lift() else if rider.seat == seat { child.weight * seat } else { rider.seat }
  )
}
