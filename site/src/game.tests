import test_tabs { css, wait }
import ./diaries { diary_after }
import ./diary { Diary }
import ./rounds { hide, show }
import ./tabs { open_diary, prompt_of, saved_in }

with test_tabs

fn reply_to(move: Move, opponent: Captain) -> Text {
  tab = open_diary(Diary { ..diary_after([move]), players: :against(opponent) })
  wait(2s)
  reply = tab.texts(css(".move.team-blue"))[0]
  tab.close()
  reply
}

test "the rival's reply is the same whichever child you hide" {
  opponent = Captain.all[each(0..3)]
  expect reply_to(hide(:dot, 2, 5), opponent) == reply_to(hide(:theo, 2, 5), opponent)
}

test "the captain that you chose does the thinking" {
  expect reply_to(show(:dot, 2, 1), :poppy) != reply_to(show(:dot, 2, 1), :vera)
}

test "the blanket is ready just when Grandma says to hide" {
  set_time_limit(120s)
  var times_hidden = 0
  for seed in 0..8 {
    tab = open_diary(Diary { seed })
    tab.click("Ask Grandma")
    says_hide = prompt_of(tab).starts_with("Grandma would hide")
    expect tab.attribute(css(".blanket-button"), "aria-pressed") == "{says_hide}"
    if says_hide { times_hidden += 1 }
    tab.close()
  }

  expect 0 < times_hidden < 8
}

test "each rival has its own answer to Kay, and Grandma has hers to that" {
  set_time_limit(120s)
  (captain, answer, suggestion) = each(
    (Captain.poppy, show(:otto, 0, 5), "Hana in seat 4"),
    (Captain.felix, show(:kit, 0, 4), "Hugo in seat 3"),
    (Captain.vera, hide(:otto, 0, 5), "Hugo in seat 4"),
  )
  tab = open_diary(Diary { ..diary_after([show(:kay, 1, 3)]), players: :against(captain) })
  wait(2s)
  expect saved_in(tab).steps[1..] == [:play(answer)]
  tab.click("Ask Grandma")
  expect prompt_of(tab) == "Grandma would put {suggestion} of Ned's plank."
}
