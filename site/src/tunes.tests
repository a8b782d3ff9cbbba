import ./diaries { pair_of }
import ./family { Team }
import ./positions { lunch_after, lunch_is_over }
import ./round { Move }
import ./rounds { after, hide, round_of, show }
import ./sight { Sight }

fn heard(move: Move) -> List<Note> {
  tune_for(Sight(after(round_of([], [:dot, :tess]), [move]), :red).moves()[0], :against(:poppy))
}

test "you can hear a child's weight, but not through a blanket" {
  expect heard(show(:dot, 2, 1)) != heard(show(:tess, 2, 1))
  expect heard(hide(:dot, 2, 1)) == heard(hide(:tess, 2, 1))
}

test "the whistle goes only when an uncle rises" {
  expect heard(show(:tess, 0, 5)).has(slide_whistle)
  expect not heard(show(:tess, 1, 5)).has(slide_whistle)
}

fn last_heard(moves: [Move], viewer: Team?, players: Players) -> List<Note> {
  seen = Sight(lunch_after(moves), viewer).moves()
  tune_for(seen[seen.size - 1], players)
}

fn two_players() -> Players { :between(pair_of("Ann", "Ben")) }

test "between two players, every hidden child lands with the same sound, in any view" {
  viewer: Team? = each(none, Team.red, Team.blue)
  thump = last_heard([hide(:theo, 2, 4)], viewer, two_players())
  expect last_heard([hide(:dot, 2, 4)], viewer, two_players()) == thump
  expect last_heard([show(:dot, 0, 1), hide(:tess, 2, 4)], viewer, two_players()) == thump
  expect last_heard([hide(:theo, 0, 5)], viewer, two_players())[..1] == thump
  expect last_heard([show(:theo, 2, 4)], viewer, two_players()) != thump
}

test "either player's win gets the happy tune, which a rival's doesn't" {
  happy = last_heard([show(:theo, 0, 5)], :red, :against(:poppy))
  expect last_heard([show(:theo, 0, 5)], none, two_players()) == happy

  blue_wins = lunch_is_over()
  expect last_heard(blue_wins, none, two_players()) == happy
  expect last_heard(blue_wins, :red, :against(:poppy)) != happy
}
