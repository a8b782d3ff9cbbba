import ./round { Move }
import ./rounds { after, hide, round_of, show }
import ./scene { Scene }

fn heard(move: Move) -> List<Note> {
  tune_for(Scene(after(round_of([], [:dot, :tess]), [move]), :you).moves()[0])
}

test "you can hear a child's weight, but not through a blanket" {
  expect heard(show(:dot, 2, 1)) != heard(show(:tess, 2, 1))
  expect heard(hide(:dot, 2, 1)) == heard(hide(:tess, 2, 1))
}

test "the whistle goes only when an uncle rises" {
  expect heard(show(:tess, 0, 5)).has(slide_whistle)
  expect not heard(show(:tess, 1, 5)).has(slide_whistle)
}
