// Whatever is on the page, it tells nobody more about another's cards than the rules do.
import random
import test_tabs { css, role, wait }
import ./diaries { diary_after, for_two, steps_of }
import ./diary { Diary }
import ./family { Child, Team }
import ./picnic { Picnic }
import ./positions { dex_and_bea_are_back, gus_is_lost }
import ./random_play { any_moves }
import ./round { Move }
import ./rounds { after, hide, show }
import ./sight { Sight }
import ./tabs { open_diary, open_for_two, take_turn }

// These all deal you the same hand, and deal the rival different ones.
const look_alike_seeds = [3, 40_850, 107_794, 171_251, 272_248, 273_474]

test "the look-alike deals differ only in the rival's hand" {
  rounds = look_alike_seeds.map(seed => Picnic(seed).round)
  expect Set.of(rounds.map(round => round.red.hand.sorted_by(child => Int(child)))).size == 1
  expect Set.of(rounds.map(round => round.blue.hand.sorted_by(child => Int(child)))).size == 6
}

test "two games that differ only in the rival's secrets give the same page" with test_tabs {
  set_time_limit(4m)
  var rng = random.new(1), compared = 0
  while compared < 40 {
    seed = look_alike_seeds[rng.below(look_alike_seeds.size)]
    count = rng.between(1, 12)
    moves = any_moves(Picnic(seed).round, count, edit rng)
    round = after(Picnic(seed).round, moves)
    real = Diary { seed, steps: steps_of(moves) }
    other = look_alike(moves, Sight(round, :red), edit rng)
    if other == real { continue }
    picked = if round.mover() is none { none } else { rng.choice(round.red.hand) }
    expect page_of(other, picked) == page_of(real, picked)
    compared += 1
  }
}

// Any game that you couldn't tell from this one. It may be the same game.
fn look_alike(moves: [Move], sight: Sight, edit rng: random.Rng) -> Diary {
  loop {
    var diary = Diary { seed: look_alike_seeds[rng.below(look_alike_seeds.size)] }
    dealt = diary.picnic().round.blue.hand
    for turn, seen in sight.moves() {
      child = seen.rider.child else dealt[rng.below(dealt.size)]
      diary.steps.push(:play(Move { ..moves[turn], child }))
    }

    if Sight(diary.picnic().round, :red).planks == sight.planks { return diary }
  }
}

// A child is picked, so that the seats show their chances.
fn page_of(diary: Diary, picked: Child?) -> Text {
  tab = open_diary(diary)
  if picked is some(child) {
    tab.press_in("{child.title}, weight {child.weight}", "enter")
  }

  screen = tab.screen()
  tab.close()
  screen
}

test "the shared view is the same whichever child has just been hidden" with test_tabs {
  screens = [Child.theo, Child.dot].map(child => {
    tab = open_for_two([])
    take_turn(tab, hide(child, 2, 4))
    wait(1m)
    screen = tab.screen()
    tab.close()
    screen
  })

  expect screens[0] == screens[1] and screens[0].contains("Ann hid someone")
}

test "a hand's row doesn't say whether a child who came back has been hidden again" with test_tabs {
  viewer: Team? = each(none, Team.red)
  pages = [Child.dex, Child.bea, Child.otto].map(
    child => page_for(diary_after(dex_and_bea_are_back() + [hide(child, 0, 1)]), viewer)
  )

  expect pages[0] == pages[1] and pages[0] == pages[2] and pages[0].contains("Ben hid someone")
}

test "neither the shared view nor a player's own gives away another's secrets" with test_tabs {
  set_time_limit(4m)
  viewer: Team? = each(none, Team.red, Team.blue)
  var rng = random.new(2), compared = 0
  while compared < 10 {
    seed = rng.below(1000)
    count = rng.between(2, 12)
    moves = any_moves(Picnic(seed).round, count, edit rng)
    round = after(Picnic(seed).round, moves)
    if viewer is not none and round.mover() != viewer { continue }
    real = Diary { seed, steps: steps_of(moves) }
    other = with_other_secrets(real, viewer, edit rng) else continue
    expect page_for(other, viewer) == page_for(real, viewer)
    compared += 1
  }
}

// The same deal and seats, with other children under some blankets that the viewer can't see under.
// Which children those are comes from the round itself, and not from what the page draws.
fn with_other_secrets(real: Diary, viewer: Team?, edit rng: random.Rng) -> Diary? {
  round = real.picnic().round
  var other = copy real
  for plank in round.planks.filter(plank => plank.outcome == :open and round.mover() is not none) {
    for rider in plank.riders.filter(rider => rider.is_hidden and rider.team != viewer) {
      :play(move) = real.steps[rider.turn] else panic("a rider comes from a move")
      child = try rng.choice(round.side(rider.team).hand)
      other.steps[rider.turn] = :play(Move { ..move, child })
    }
  }

  swapped = other.picnic().round
  ends_alike =
    swapped.planks.map(plank => plank.outcome) == round.planks.map(plank => plank.outcome)
  if other != real and swapped.moves_made == round.moves_made and ends_alike { other } else { none }
}

// The page, its faces and its meters. A player opens their view, and takes Grandma's advice.
fn page_for(diary: Diary, viewer: Team?) -> Text {
  tab = open_diary(for_two(diary))
  if viewer is not none {
    tab.press_in(css(".open"), "enter")
    tab.press_in("Ask Grandma", "enter")
  }

  var page = tab.screen()
  for at in 0..3 {
    page.add(
      "{tab.texts(css("#plank-{at} .ride")).join("")} {tab.count(css("#plank-{at} .worried"))}"
    )
    for team in Team.all {
      page.add(tab.attribute(css("#plank-{at} .meter .team-{team.name}"), "style") else "")
    }
  }

  tab.close()
  page
}

// A test's browser skips to the end of a slide, so this can only see that it's turned off.
test "a meter doesn't slide back from a hidden lift as the shared view returns" with test_tabs {
  tab = open_for_two([hide(:theo, 2, 4), show(:dex, 0, 1)])
  take_turn(tab, show(:dot, 1, 1))
  expect tab.count(css(".meter.steady")) == 3
  expect tab.attribute(css("#plank-2 .meter .team-red"), "style")?.contains(" 0%") == true
}

test "the deck doesn't remember which card a player was looking at" with test_tabs {
  tab = open_for_two([])
  tab.click("I'm Ann")
  tab.focus(css("#chip-theo"))
  tab.hover(css("#chip-theo"))
  wait(1s)
  expect tab.texts(role(:tooltip)) == ["Theo (9) is Ann's"]
  for key in ["9", "f", "c", "4"] { tab.press(key) }
  expect tab.count(css(".blanket")) == 1
  expect not tab.texts(role(:tooltip)).has("Theo (9) is Ann's")
  expect tab.attribute(css("#chip-theo"), "tabindex") == "-1"
}

// Only Ann knows that Hana is on Ned's plank, where Tess would then have raised him.
test "what a player worked out from their own blanket goes with their view" with test_tabs {
  tab = open_for_two(gus_is_lost() + [hide(:mina, 0, 3), hide(:hana, 0, 2), show(:bea, 1, 1)])
  tab.click("I'm Ann")
  expect tab.texts(css(".face-up, .got-back")) == ["9", "Got back: Tess 9"]
  take_turn(tab, show(:theo, 1, 2))
  expect tab.count(css(".face-up, .got-back")) == 0
}
