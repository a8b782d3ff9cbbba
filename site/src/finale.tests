import test_tabs { BrowserTab, css, open_tab, wait }
import ./diaries { for_two, one_move_from_a_draw, well_played }
import ./diary { Diary }
import ./rival { Captain }
import ./round { Move }
import ./rounds { show }
import ./tabs { open_after, open_diary, prompt_of }

with test_tabs

// Plays the heaviest child in the outermost free seat until the round is over.
fn play_round(tab: BrowserTab) {
  while tab.count(css(".onward")) == 0 {
    // A click on a card may start a drag, which would move this long test to a real browser.
    tab.press_in(css(".child-card:nth-child({tab.count(css(".child-card"))})"), "enter")
    tab.click(best_free_seat(tab))
    wait(1m)
  }
}

fn best_free_seat(tab: BrowserTab) -> Text {
  seats = List.filled_by(15, at => css("#seat-{at % 3}-{5 - at / 3}"))
  seats.first_where(seat => tab.is_enabled(seat)) else panic("no seat is free")
}

// Plays to the end, and returns the loads that the signs said were yours and the rival's.
fn play_picnic(tab: BrowserTab, captain: Captain) -> (List<Int>, List<Int>) {
  var yours = List<Int>(), rivals = List<Int>()
  for course, loads in [[40, 50, 60], [45, 55, 65], [48, 58, 70]] {
    if course > 0 { tab.click(css(".onward")) }
    wait(1m)
    play_round(tab)
    for at, standing in tab.texts(css(".standing")) {
      if standing == "You won him!" { yours.push(loads[at]) }
      if standing == "{captain.title} won him!" { rivals.push(loads[at]) }
    }
  }

  (yours, rivals)
}

test "a whole picnic ends with the right uncles, totals and winner, and is counted once" {
  set_time_limit(120s)
  captain = Captain.all[each(0..3)]
  tab = open_diary(Diary { seed: 3, players: :against(captain) })
  (yours, rivals) = play_picnic(tab, captain)
  expect tab.texts(css(".finale .team-red .load")) == yours.map(load => "{load}")
  expect tab.texts(css(".finale .team-blue .load")) == rivals.map(load => "{load}")
  expect tab.texts(css(".finale strong")) == ["{yours.sum()}", "{rivals.sum()}"]
  has_won = yours.sum() > rivals.sum()
  expect tab.texts(css(".finale h2"))
    == [if has_won { "You win the picnic!" } else { "{captain.title} wins the picnic." }]

  tab.reload()
  tab.click("Another picnic")
  wait(1m)
  expect tab.texts(css("#play-{captain.name} .record"))
    == ["You've won {if has_won { 1 } else { 0 }} of 1"]
  expect tab.count(css(".record", text: "Not played yet")) == 2
}

test "a win gets confetti, and goes on your record" {
  tab = open_diary(well_played())
  wait(3s)
  expect tab.texts(css(".finale h2")) == ["You win the picnic!"]
    and tab.count(css(".confetti")) == 1
  tab.click("Play again")
  expect tab.texts(css("#play-poppy .record")) == ["You've won 1 of 1"]
}

test "level scores are a draw, which counts as played but not won" {
  tab = open_diary(one_move_from_a_draw())
  expect tab.texts(css(".score p")) == ["You 160", "Poppy 218"]
  tab.click("Kay, weight 4")
  tab.click("Uncle Sal, seat 3")
  wait(3s)
  expect tab.texts(css(".finale h2")) == ["The picnic is a draw."]
  expect tab.texts(css(".finale h3")) == ["You 218", "Poppy 218"]
  expect tab.texts(css(".finale .team-red figcaption")) == ["Ned", "Raj", "Sal", "Magnus"]
  expect tab.texts(css(".finale .team-blue figcaption")) == ["Gus", "Lou", "Bruno", "Wen"]
  expect tab.count(css(".confetti")) == 0

  tab.click("See the planks")
  expect prompt_of(tab) == "The picnic is a draw."
  tab.reload()
  tab.click("Another picnic")
  expect tab.texts(css("#play-poppy .record")) == ["You've won 0 of 1"]
}

fn ended_by(moves: [Move]) -> Diary {
  var diary = one_move_from_a_draw()
  for move in moves { diary.record(:play(move), diary.bookmark()) }
  diary
}

test "either player's win gets confetti, but a draw and a rival's win get none" {
  set_time_limit(120s)
  blue_wins = ended_by([show(:mina, 1, 1), show(:remy, 1, 3)])
  (diary, verdict, confetti) = [
    (for_two(well_played()), "Ann wins the picnic.", 1),
    (for_two(blue_wins), "Ben wins the picnic.", 1),
    (blue_wins, "Poppy wins the picnic.", 0),
    (for_two(ended_by([show(:kay, 1, 3)])), "The picnic is a draw.", 0),
  ][each(0..4)]
  tab = open_diary(diary)
  wait(3s)
  expect tab.texts(css(".finale h2")) == [verdict] and tab.count(css(".confetti")) == confetti
}

test "a new picnic in another tab takes the result away, and keeps the record" {
  set_time_limit(120s)
  tab = open_after([])
  _ = play_picnic(tab, :poppy)
  expect tab.is_visible("Play again")
  other = open_tab("/")
  other.click("New game")
  other.click(css("#play-vera"))
  wait(1m)
  expect not tab.is_visible("Play again") and tab.is_visible("Cousin Vera")
  tab.click("New game")
  expect tab.has_text(css("#play-poppy .record"), "of 1")
}
