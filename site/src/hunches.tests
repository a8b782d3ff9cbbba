import test_tabs { css, wait }
import ./diary { Diary }
import ./family { Child }
import ./rounds { hide, show }
import ./tabs { open_after, open_diary, take_turn }

with test_tabs

test "the rival allows for its own blanket, and doesn't say a weight that would have raised Raj" {
  set_time_limit(120s)
  tab = open_diary(Diary { seed: 102 })
  for move in [show(:hana, 0, 3), show(:remy, 1, 3), hide(:dot, 1, 1)] {
    take_turn(tab, move)
    wait(2s)
  }

  expect tab.texts(css(".move.team-rival")) == [
    "Poppy sat Rosa on Raj's plank: 6×4=24.",
    "Poppy hid someone on Raj's plank, in seat 5.",
    "Poppy sat Kit on Gus's plank: 4×2=8.",
  ]
  expect tab.texts(css(".hunch")) == ["2?"]
  expect tab.texts(css(".boast")) == ["“Seat 1 on Raj's plank? About 2, I'd say.”"]
}

test "beside the rival's blanket, the guess is the same whoever is under either" {
  (red, blue) = each((Child.kay, Child.dex), (:dot, :dex), (:kay, :bea), (:kay, :mina))
  expect open_after([hide(red, 0, 4), hide(blue, 0, 5)]).texts(css(".hunch")) == ["3?"]
}

test "with four blankets down, each of yours gets its own guess" {
  tab = open_after([hide(:kay, 0, 4), hide(:dex, 0, 5), hide(:remy, 2, 1), hide(:bea, 0, 3)])
  expect tab.texts(css("#plank-0 .hunch[data-seat='4']")) == ["3?"]
  expect tab.texts(css("#plank-2 .hunch[data-seat='1']")) == ["5?"]
  expect tab.count(css(".hunch")) == 2
}

test "with no blanket of the rival's, the guess goes by the children in view" {
  expect open_after([hide(:kay, 0, 5), show(:tess, 2, 1)]).texts(css(".hunch")) == ["4?"]
}
