import random
import test_tabs { css }
import ./family { Child }
import ./positions { gus_has_one_seat_left }
import ./random_play { any_move }
import ./round { Round }
import ./rounds { after, hide, round_of, show }
import ./tabs { open_after }
import ./words

with test_tabs

test "a seat says when it would win, lose, tie or fill the plank" {
  tab = open_after([
    show(:dot, 2, 5), show(:otto, 0, 4), show(:remy, 2, 1), show(:tess, 1, 5), show(:hana, 2, 2),
    show(:dex, 2, 4),
  ])
  expect tab.count(css(".chance")) == 0
  tab.click("Kay, weight 4")
  expect tab.texts(css("#plank-0 .chance")) == ["tie"]
    and tab.texts(css("#seat-0-5 .chance")) == ["tie"]
  expect tab.texts(css("#plank-1 .chance")) == ["lose", "lose", "lose"]
  expect tab.texts(css("#seat-2-3 .chance")) == ["full"]
  tab.click("Theo, weight 9")
  expect tab.texts(css("#plank-0 .chance")) == ["win", "win"]
}

test "beside a blanket, the chances come from the unseen cards and not from the real one" {
  tab = open_after([show(:dot, 2, 1), hide(each(Child.dex, Child.tess), 0, 4)])
  tab.click("Remy, weight 6")

  // The unseen cards are 1 2 2 3 3 4 5 5 6 7 7 9. Against Remy's 30, the 9 wins, the first three
  // leave Ned down, and the other eight lose.
  expect tab.texts(css("#seat-0-5 .chance")) == ["may win", "may lose"]
}

test "a seat says just what the cards allow, with no percentage" {
  tab = open_after([show(:dot, 2, 1), hide(:tess, 2, 4)])
  tab.click("Theo, weight 9")
  expect tab.texts(css("#seat-0-5 .chance")) == ["win"]
  expect tab.texts(css("#seat-2-3 .chance")) == ["may lose"]
  expect tab.texts(css("#seat-2-5 .chance")) == ["may win"]
  expect tab.count(css(".chance")) == 3 and not tab.screen().contains("%")

  tab.click("Rules")
  expect tab.has_text(css(".help"), "A tag with “may” depends on who's under your rival's blanket")
}

test "a seat that could end in any way has all four tags, in order" {
  tab = open_after(gus_has_one_seat_left())
  tab.click("Remy, weight 6")

  // A hidden 5 wins, a 7 or a 9 loses, a 6 ties, and anyone lighter leaves Gus down.
  expect tab.texts(css("#seat-2-4 .chance")) == ["may win", "may lose", "may tie", "may fill"]
  expect tab.count(css(".chance")) == 4
}

test "a tag beside a blanket has no “may” if it holds whoever is hidden" {
  tab = open_after([show(:dot, 2, 1), hide(:tess, 0, 1)])
  tab.click("Theo, weight 9")

  // From seat 5, Theo raises Ned alone. From seat 4, he needs a hidden 4 or more.
  expect tab.texts(css("#seat-0-5 .chance")) == ["win"]
  expect tab.texts(css("#seat-0-4 .chance")) == ["may win"]
}

test "in a random round, the tags foretell each move, from the mover's side" (seed: u32) {
  var round = copy Picnic(seed).round, rng = random.new(seed)
  while round.mover() is some(team) and any_move(round, edit rng) is some(move) {
    played = after(round, [move])
    tags = tags_of(round, team, move)
    (sure, unsure) = tags_for(played.planks[move.plank].outcome, team)
    if tags.any(tag => not tag.starts_with("may ")) {
      expect tags == [sure]
    } else {
      expect played.planks[move.plank].outcome == :open or tags.has(unsure)
    }

    round = played
  }
}

test "blue's tags come in the same order as red's" {
  start = round_of([:dex, :bea, :tess], [:dot, :kay, :remy], leader: :blue)
  round = after(start, gus_has_one_seat_left())
  expect tags_of(round, :blue, show(:remy, 2, 4)) == ["may win", "may lose", "may tie", "may fill"]
}

fn tags_of(round: Round, team: Team, move: Move) -> List<Text> {
  chances(Estimate(Sight(round, team)), move).map(chance => words.forecast(chance, team))
}

table tags_for(outcome: Outcome, mover: Team) -> (Text, Text) {
  :won(:red)  | :red  => ("win", "may win")
  :won(:blue) | :blue => ("win", "may win")
  :won(_)     | _     => ("lose", "may lose")
  :tied       | _     => ("tie", "may tie")
  :stuck      | _     => ("full", "may fill")
  :open       | _     => ("", "")
}
