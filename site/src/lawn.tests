import test_tabs { css, wait }
import ./diaries { one_move_from_a_draw }
import ./positions { gus_is_full }
import ./rounds { hide, show }
import ./tabs { open_after, open_diary, open_for_two }

with test_tabs

test "the game fits the window, and each button is over the seat that it names" {
  set_time_limit(120s)
  (width, height) = each((320, 640), (390, 760), (820, 1100), (1024, 700), (1920, 1000))
  tab = open_after([show(:dot, 2, 1), hide(:tess, 0, 4)])
  tab.resize(width, height)
  tab.press("6")
  for box in tab.bounding_boxes(css("button, .sign, .score, aside")) {
    expect box.x >= 0.0 and box.x + box.width <= F64(width)
  }

  for seat in 1..=5 {
    button = tab.bounding_box(css("#seat-1-{seat}"))
    plate = tab.bounding_box(css("#plank-1 [data-seat='{seat}'] .plate"))
    expect button.x < plate.x and plate.x + plate.width < button.x + button.width
  }

  tags = tab.bounding_boxes(css(".chance"))
  expect tags.size == 5
  for at in 1..tags.size { expect not tags[at].overlaps(tags[at - 1]) }
}

test "an uncle leaves the ground at his load, and not before" {
  set_time_limit(120s)
  tab = open_after([])
  belly = css("#plank-0 .load")
  on_the_ground = tab.bounding_box(belly).y
  for (moves, is_up) in [
    ([show(:remy, 0, 4), show(:otto, 0, 3)], false),
    ([show(:remy, 0, 5), show(:otto, 0, 2)], true),
  ] {
    later = open_after(moves)
    wait(5s)
    expect (later.bounding_box(belly).y < on_the_ground - 20.0) == is_up
  }
}

test "the scores leave room for the title on a phone that's on its side" {
  tab = open_after([show(:hana, 1, 5), show(:otto, 1, 4)])
  tab.resize(667, 375)
  expect not tab.overflows_horizontally(css("h1"))
}

test "on a small phone, the prompt doesn't cover the warning on Gus's plank" {
  tab = open_after([show(:dot, 2, 1), hide(:tess, 2, 4)])
  tab.resize(375, 667)
  tab.press("9")
  warning = tab.bounding_box(css(".chance", text: "may lose"))
  expect warning.y + warning.height <= tab.bounding_box(css(".prompt")).y
}

test "in a short window, a long notebook doesn't push a seat under the cloth" {
  tab = open_for_two(
    gus_is_full() + [show(:mina, 1, 5), show(:hana, 1, 1), show(:kit, 1, 3), show(:hugo, 1, 2)]
  )
  expect tab.count(css(".got-back")) == 2
  for (width, height) in [(1024, 700), (1280, 720), (1366, 650)] {
    tab.resize(width, height)
    seat = tab.bounding_box(css("#seat-2-1"))
    expect seat.y + seat.height <= tab.bounding_box(css(".cloth")).y
  }
}

test "with the scores at their widest, no words spill over at any width" {
  set_time_limit(4m)
  tab = open_diary(one_move_from_a_draw())

  // The styles change at multiples of 20, so one past those is where each has the least room.
  var too_narrow = List<Int>()
  for width in 321..1921 by 20 {
    tab.resize(width, 700)
    if tab.overflows_horizontally(css("html, h1, .course, .score p, .tools, .sign p, bdi, aside")) {
      too_narrow.push(width)
    }
  }

  expect too_narrow == []
}
