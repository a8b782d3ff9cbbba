import test_tabs { BrowserTab, css, wait }
import ./diary { Diary }
import ./picnic { Course }
import ./positions { all_but_kit, everyone_is_seated }
import ./random_play { first_moment }
import ./rounds { hide, show }
import ./tabs { hand_of, open_after, open_diary, prompt_of }

with test_tabs

fn sit(tab: BrowserTab, card: Str, seat: Str) {
  tab.click(card)
  tab.click(seat)
}

test "with an empty hand you're skipped, and the rival moves twice" {
  // Four of your children stay to hold up Ned. Poppy is left with Dex and Bea, and neither can
  // settle a plank alone.
  tab = open_after([
    show(:dot, 0, 4), show(:dex, 0, 5), show(:theo, 0, 1), show(:tess, 1, 2), show(:hana, 0, 2),
    show(:mina, 1, 3), show(:hugo, 0, 3), show(:otto, 2, 2), show(:kay, 1, 1), show(:kit, 2, 3),
  ])
  sit(tab, "Remy, weight 6", "Uncle Gus, seat 1")
  for holding in ["2 children", "1 child,"] {
    expect tab.has_text(css(".holding"), holding)
    expect prompt_of(tab) == "You have nobody left, so Poppy plays on." and hand_of(tab) == ""
    expect tab.count(css(".seat-button[disabled]")) == 15 and tab.is_disabled("Ask Grandma")
    expect tab.count(css(".onward")) == 0
    wait(1500ms)
  }

  expect tab.count(css(".move.team-blue")) == 7 and tab.count(css(".move.team-red")) == 6
}

test "a rival with an empty hand is skipped, until it gets a child back" {
  // Poppy wins Ned and plays out her hand, while Dot and Kay come back to yours.
  tab = open_after([
    show(:dot, 0, 5), show(:tess, 0, 2), show(:kay, 0, 1), show(:mina, 0, 3), show(:remy, 1, 1),
    show(:otto, 0, 4), show(:hana, 1, 2), show(:kit, 1, 3), show(:hugo, 2, 1), show(:dex, 2, 3),
    show(:theo, 2, 2), show(:bea, 2, 4),
  ])
  sit(tab, "Dot, weight 1", "Uncle Raj, seat 4")
  wait(1m)
  expect tab.texts(css(".holding")) == ["0 children, 2 blankets"]
  expect prompt_of(tab) == "Your turn. Pick a child, and then a seat." and hand_of(tab) == "Kay"
  expect tab.count(css(".move.team-blue")) == 6

  sit(tab, "Kay, weight 4", "Uncle Raj, seat 5")
  expect tab.texts(css(".holding")) == ["1 child, 2 blankets"]
  expect prompt_of(tab) == "You have nobody left, so Poppy plays on."

  // Kit has just one seat to go to, and leaves Gus three short.
  wait(1m)
  expect tab.texts(css(".standing")) == ["Poppy won him!", "You won him!", "He won't budge."]
  expect prompt_of(tab) == "Lunch is over. You scored 50, and Poppy scored 40."
}

test "a round ends when both hands are empty, and its open planks score nothing" {
  tab = open_after([
    show(:dot, 0, 4), show(:dex, 1, 4), show(:theo, 0, 1), show(:bea, 1, 3), show(:hana, 0, 2),
    hide(:tess, 1, 2), show(:hugo, 0, 3), show(:mina, 2, 3), show(:kay, 1, 1), show(:kit, 2, 2),
    show(:remy, 2, 4), show(:otto, 2, 1),
  ])
  wait(1m)

  // Poppy has more lift on Raj's plank, where Tess was hidden, and you have more on Gus's.
  expect tab.texts(css(".standing")) == ["You won him!", "Nobody lifted him.", "Nobody lifted him."]
  expect prompt_of(tab)
    == "Lunch is over: both teams are out of children. You scored 40, and Poppy scored 0."
  expect tab.texts(css(".holding")) == ["0 children, 1 blanket"] and tab.count(css(".move")) == 12
  expect tab.count(css(".seat-button[disabled]")) == 15 and tab.is_disabled("Ask Grandma")
  expect tab.count(css(".finale")) == 0

  tab.click("On to tea")
  expect tab.texts(css(".standing")) == ["45 to go", "55 to go", "65 to go"]
  expect tab.texts(css(".score p")) == ["You 40", "Poppy 0"]
  expect tab.texts(css(".holding")) == ["6 children, 2 blankets"]
    and tab.count(css(".child-card")) == 6
  expect prompt_of(tab) == "Poppy is thinking…"
}

test "one empty hand uncovers nobody" {
  tab = open_after(all_but_kit())
  expect hand_of(tab) == "" and tab.texts(css(".holding")) == ["1 child, 0 blankets"]
  expect tab.count(css(".blanket:not(.off)")) == 3
  expect tab.texts(css(".standing")) == ["Less than 25 to go", "Less than 21 to go", "24 to go"]
  expect tab.count(css(".hunch")) == 1 and tab.count(css(".boast")) == 1
  expect not tab.screen().contains("hid Tess")
}

test "the blankets come off when both hands are empty, and stay off after a reload" {
  tab = open_after(everyone_is_seated())
  for _ in 0..2 {
    expect tab.count(css(".blanket:not(.off), .hunch, .boast")) == 0
    expect tab.count(css(".rider .body")) == 12 and tab.count(css(".gone, .risen")) == 0
    expect tab.texts(css(".rider .tag")).join(" ") == "9 8 3 4 9 12 15 8 8 16 12 12"
    expect tab.texts(css(".standing")) == List.filled(3, "Nobody lifted him.")
    expect tab.texts(css(".lifts .team-red")) == ["You 12", "You 21", "You 24"]
    expect tab.texts(css(".lifts .team-blue")) == ["Poppy 12", "Poppy 23", "Poppy 24"]
    expect tab.texts(css(".move")).has("Poppy hid Tess on Ned's plank: 9×1=9.")
    expect tab.texts(css(".average")) == ["6 unseen cards, averaging 5.0"]
    expect tab.texts(css(".deck .team-blue")).join("") == "123459"
    expect prompt_of(tab)
      == "Lunch is over: both teams are out of children. You scored 0, and Poppy scored 0."
    tab.reload()
  }
}

test "the blankets come off as the rival plays its last child" {
  tab = open_after(all_but_kit())
  wait(1m)
  expect tab.count(css(".move")) == 12 and tab.count(css(".blanket:not(.off), .hunch")) == 0
}

// A random picnic up to the end of this course, in which a blanket is left on an open plank.
fn run_out_at(course: Course) -> Diary {
  diary = first_moment(picnic => {
    open = picnic.round.planks.filter(plank => plank.outcome == :open)
    picnic.course == course
      and picnic.round.mover() is none
      and open.any(plank => plank.riders.any(rider => rider.is_hidden))
  })

  Diary { ..diary, players: :against(:felix) }
}

test "tea's summary says why it ended, but supper still ends with the verdict" {
  set_time_limit(120s)
  course = each(Course.tea, Course.supper)
  diary = run_out_at(course)
  picnic = diary.picnic()
  scores = "You scored {picnic.round.score(:red)}, and Felix scored {picnic.round.score(:blue)}."
  tab = open_diary(diary)
  expect tab.count(css(".blanket:not(.off), .hunch")) == 0
  expect tab.texts(css(".standing")).has("Nobody lifted him.")
  if course == :tea {
    expect prompt_of(tab) == "Tea is over: both teams are out of children. {scores}"
  } else {
    expect prompt_of(tab) == words.verdict(picnic, :against(:felix))
  }
}
