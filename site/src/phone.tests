// No tag is ever out of sight, since a seat without its tag looks safe.
import random
import test_tabs { BoundingBox, BrowserTab, css, wait }
import ./diaries { diary_after, for_two }
import ./diary { Diary }
import ./estimate { Estimate }
import ./family { Child, Team }
import ./odds
import ./picnic { Picnic }
import ./positions { gus_has_one_seat_left, gus_is_full }
import ./random_play { first_moment, steps_to_end }
import ./round { Move }
import ./rounds { hide, show }
import ./sight { Sight }
import ./tabs { open_diary, prompt_of }

with test_tabs

// The four corners of the range, and one size inside it.
const upright_phones = [(375, 667), (430, 667), (375, 932), (430, 932), (390, 760)]

data Position { diary: Diary, picked: Child }

fn three_seats_tagged() -> Position {
  Position { diary: diary_after([show(:dot, 2, 1), hide(:tess, 2, 4)]), picked: :theo }
}

fn one_seat_tagged_four_times() -> Position {
  Position { diary: diary_after(gus_has_one_seat_left()), picked: :remy }
}

// For each seat, the first positions in many random picnics that give it three tags, and four.
fn crowded_positions() -> List<Position> {
  var found = Map<(Int, Int, Int), Position>(), rng = random.new(1)
  for seed in 0..1000 {
    var picnic = Picnic(seed)
    steps = steps_to_end(picnic, edit rng)
    for taken, step in steps {
      if picnic.round.mover() == :red {
        estimate = Estimate(Sight(picnic.round, :red))
        for move in picnic.round.red.hand.flat_map(to_every_seat) {
          kind = (move.plank, move.seat, odds.chances(estimate, move).size)
          if kind.2 >= 3 and not found.has(kind) {
            found[kind] = Position {
              diary: Diary { seed, steps: steps[..taken] },
              picked: move.child,
            }
          }
        }
      }

      picnic = picnic.after(step)
    }
  }

  expect Set.of(found.keys().map(kind => (kind.0, kind.1))).size == 15
  found.values()
}

fn to_every_seat(child: Child) -> List<Move> {
  List.filled_by(15, at => show(child, at / 5, at % 5 + 1))
}

fn open_at(position: Position) -> BrowserTab {
  tab = open_diary(position.diary)
  tab.set_reduced_motion(true)
  tab.press("{position.picked.weight}")
  tab
}

fn is_within(box: BoundingBox, width: Int, top: F64, bottom: F64) -> Bool {
  box.x >= 0.0 and box.x + box.width <= F64(width) and box.y >= top and box.y + box.height <= bottom
}

// The prompt sticks up above the hand, so all that's above it is clear of both.
fn expect_all_in_view(tab: BrowserTab, width: Int, height: Int) {
  tab.resize(width, height)
  prompt = tab.bounding_box(css(".prompt"))
  expect tab.bounding_boxes(css(".cloth button"))
    .all(box => is_within(box, width, prompt.y, F64(height)))
  expect tab.bounding_boxes(css(".sign, .ride, .seat-button, .marker, .chance"))
    .all(box => is_within(box, width, 0.0, prompt.y))
  if tab.count(css(".chance")) == 0 { return }
  expect_tags_apart(tab)

  // That's a line of 10-pixel text, in a tag that's as wide as a seat.
  expect tab.bounding_boxes(css(".chance")).all(tag => tag.width >= 36.0 and tag.height >= 14.0)
}

fn expect_tags_apart(tab: BrowserTab) {
  tags = tab.bounding_boxes(css(".chance"))
  signs = tab.bounding_boxes(css(".sign"))
  for at, tag in tags {
    expect not tags[..at].any(other => other.overlaps(tag))
    expect not signs.any(sign => sign.overlaps(tag))
  }

  expect not tab.overflows_horizontally(css(".chance"))
}

test "an upright phone shows every plank and tag at once" {
  set_time_limit(120s)
  tab = open_at([three_seats_tagged(), one_seat_tagged_four_times()][each(0..2)])
  expect tab.count(css(".chance")) >= 3
  for (width, height) in upright_phones { expect_all_in_view(tab, width, height) }
}

test "the smallest phone shows every tag, whichever seat has the most" {
  set_time_limit(4m)
  for position in crowded_positions() {
    tab = open_at(position)
    expect tab.count(css(".chance")) >= 3
    expect_all_in_view(tab, 375, 667)
    tab.close()
  }
}

test "the planks stay in view when the prompt takes two lines" {
  tab = open_diary(diary_after([]))
  tab.set_reduced_motion(true)
  tab.resize(375, 667)
  expect tab.bounding_box(css(".prompt")).height > 36.0
  for (width, height) in upright_phones { expect_all_in_view(tab, width, height) }
}

test "a tag stays clear while a child is held over its seat" {
  tab = open_at(one_seat_tagged_four_times())
  tab.resize(375, 667)
  tab.finger_down("Remy, weight 6", 20.0, 20.0)
  tab.finger_move("Remy, weight 6", 50.0, 50.0)
  tab.finger_move("Uncle Gus, seat 4", 20.0, 20.0)
  expect tab.count(css(".aimed")) == 1
  expect_all_in_view(tab, 375, 667)
}

test "in any other window, the tags are apart and scrolling brings each into view" {
  set_time_limit(4m)

  // Here four seats in a row say "may lose", which is the widest tag.
  moves = [show(:dot, 2, 1), hide(:bea, 0, 5)]
  side_by_side = Position { diary: diary_after(moves), picked: :remy }
  tab = open_at([side_by_side, three_seats_tagged(), one_seat_tagged_four_times()][each(0..3)])
  for (width, height) in [(320, 568), (360, 640), (568, 320), (641, 360), (667, 375), (1280, 540)] {
    tab.resize(width, height)
    expect_tags_apart(tab)
    for at in 0..tab.count(css(".chance")) {
      tab.scroll_by(css("body"), 0.0, tab.bounding_boxes(css(".chance"))[at].y - 10.0)
      tag = tab.bounding_boxes(css(".chance"))[at]
      expect is_within(tag, width, 0.0, tab.bounding_box(css(".prompt")).y)
    }
  }
}

// A moment like this in a picnic that's under way, with long scores and the widest names.
fn widest_moment(is_wanted: fn(Picnic) -> Bool) -> Diary {
  diary = first_moment(picnic => {
    has_long_scores = Team.all.all(team => picnic.score(team) >= 100)
    has_long_scores and not picnic.is_over() and is_wanted(picnic)
  })

  for_two(diary, "W".repeat(12), "M".repeat(12))
}

// One plank is won, and on another both teams have ten or more in view, and a blanket.
fn has_full_signs(picnic: Picnic) -> Bool {
  planks = Sight(picnic.round, none).planks
  planks.any(plank => plank.outcome is :won(_))
    and planks.any(
      plank => Team.all.all(team => plank.known_lift(team) >= 10 and plank.has_secrets(team))
    )
}

// What follows a name is whole, and inside its score or its sign.
fn expect_numbers_whole(tab: BrowserTab, width: Int) {
  expect not tab.overflows_horizontally(
    css("html, h1, .course, .score p, .sign, .named, .fact, aside")
  )
  boxes = tab.bounding_boxes(css("h1, .course, .tools, .score p, .sign h2, .standing, .lifts > *"))
  for at, box in boxes {
    expect box.x >= 0.0 and box.x + box.width <= F64(width)
    expect not boxes[..at].any(other => other.overlaps(box))
  }
}

fn expect_fit_on_phones(tab: BrowserTab) {
  for (width, height) in upright_phones {
    expect_all_in_view(tab, width, height)
    expect_numbers_whole(tab, width)
  }
}

test "with the widest names, a phone shows every plank, tag and number, in both views" {
  set_time_limit(4m)
  diary = widest_moment(has_full_signs)
  tab = open_diary(diary)
  tab.set_reduced_motion(true)
  expect_fit_on_phones(tab)
  tab.click(css(".open"))
  expect_fit_on_phones(tab)
  tab.click(css(".child-card:nth-last-child(2)"))
  expect tab.count(css(".chance")) > 0
  expect_fit_on_phones(tab)
}

test "the widest names don't push the longest prompts over a plank" {
  set_time_limit(4m)
  has_run_out = each(true, false)
  tab = open_diary(widest_moment(picnic => {
    is_open = picnic.round.planks.any(plank => plank.outcome == :open)
    last_mover = Sight(picnic.round, none).moves().last()?.rider.team
    is_open
      and picnic.round.mover() == (if has_run_out { none } else { last_mover else Team.red })
      and last_mover is not none
  }))

  tab.set_reduced_motion(true)
  if not has_run_out { tab.click(css(".open")) }
  expect prompt_of(tab).contains(if has_run_out { "out of children" } else { "plays on" })
  expect_fit_on_phones(tab)
}

test "with the widest names, no number is cut off at any width" {
  set_time_limit(4m)
  tab = open_diary(widest_moment(has_full_signs))
  tab.set_reduced_motion(true)
  for width in [321, 361, 441, 641, 801, 1001, 1021, 1261, 1401, 1920] {
    tab.resize(width, 700)
    expect_numbers_whole(tab, width)
  }
}

test "with the widest names, scrolling down a phone shows both hands' rows and lines whole" {
  set_time_limit(120s)
  tab = open_diary(for_two(diary_after(gus_is_full()), "W".repeat(12), "M".repeat(12)))
  tab.set_reduced_motion(true)
  expect_fit_on_phones(tab)

  tab.resize(375, 667)
  tab.scroll_by(css("body"), 0.0, tab.bounding_box(css("aside")).y - 10.0)
  boxes = tab.bounding_boxes(css(".player h2, .card-row span, .holding, .got-back"))
  expect boxes.size == 2 * (1 + 6 + 2)
  for at, box in boxes {
    expect is_within(box, 375, 0.0, tab.bounding_box(css(".prompt")).y)
    expect not boxes[..at].any(other => other.overlaps(box))
  }

  expect not tab.overflows_horizontally(css("html, .card-row, .face-up, .got-back"))
}
