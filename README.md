# Lift the Uncles

A bidding game on three seesaws. You and a rival cousin take turns to seat children, and a child
lifts their weight times their seat number. When the lift on a plank reaches its uncle's load, up he
goes. The team that supplied more scores his load, and the other gets its children back.

    stet run --watch    # serves the page at http://127.0.0.1:8080
    stet prove          # proves the claims
    stet test           # needs Node 22.15 or later, and Chromium

Pick a child and then a seat, or drag one to the other. **Face down** hides the next child under a
blanket. On a keyboard, `7` picks a child of weight 7, `F` hides them, and `A` then `5` takes the
top plank's fifth seat. **Ask Grandma** suggests a move, and **New game** offers three rivals. The
game is saved in the browser as you play.

The page is HTML and SVG, written in Stet. Stet's pages are experimental, and this one has only been
tried in Chromium.

## The rules

[SPEC.md](SPEC.md) has the idea. It leaves these open, and this is how they were decided.

- **If an uncle rises on equal lift,** nobody wins him, and both teams get their children back.
- **If a plank's five seats fill before he rises,** he stays down for good, and both teams get their
  children back. So a light child in a good seat can spoil a plank.
- The deck has two children of each weight from 1 to 9. Each round, a team is dealt six, and may
  play face down twice. Hidden children are shown when their plank is settled.
- There's no passing, but a team with an empty hand is skipped. A round ends when all three planks
  are settled, or both hands are empty.
- The higher score after three rounds wins. The team that's behind leads a round, and you lead if
  the scores are level.

The rival lists every way that your blankets could be filled, from the cards that it hasn't seen and
those that it saw you take back. It drops any that would have raised an uncle who's still down, and
takes the rest as equally likely. Its rounded average shows beside your blanket, and is a slight
tell about its own hand. The chances on your seats are counted in the same way, from what you've
seen. Grandma sees only what you do.

## What's proved

- An uncle rises exactly when the sum of weight times seat reaches his load, counting hidden
  children. He then goes to the team with more lift, or to nobody if they're equal. A plank is given
  up only when it's full, and a seat holds one child (plank.stet).
- When a move settles a plank, every child of a team that didn't win it returns to that team's hand.
  No move loses a child, doubles one, or gives one to the other team (round.stet).
- A refused move changes nothing, hiding a child costs one blanket, and a team whose turn it is
  always has a move (round.stet).
- Each hand is dealt six children, and nobody is dealt twice (picnic.stet).
- What a team sees is the same whichever children are in the other team's hand or under its
  blankets (sight.stet). The rival's `choose` takes such a view, and not the round. That the page
  passes it the right team's view is only tested.

## What's only tested

- Taking turns, the scores, who leads, and who wins.
- The estimates, against cases worked out by hand. In random games, the truth is always among the
  guesses.
- That the rivals make legal moves, and that each usually beats the one before.
- What the page shows: the signs, the chances, the notebook, the result, and its fit in windows from
  320 to 1920 pixels wide.
- Clicks, keys, dragging by mouse and finger, reloading, two tabs at once, and storage that's full
  or damaged.

The notes of the tunes are tested, but how they sound isn't, and nor is the timing of the animations.

## The code

It's all in site/src.

| Files | What they have |
|-|-|
| family, plank, round, picnic | The rules |
| sight, estimate, odds, rival | What a team knows, and how the rival chooses |
| diary, game | The saved game, and the page's state |
| app, sky, lawn, sign, hand, notebook, help, new_game, finale | The views |
| seesaw, child_figure, uncle_figure | The drawings |
| carrying, keys, words, tunes, sound | Dragging, shortcuts, sentences and sounds |

It uses Stet's look, icons, dialog, toasts, tooltips and shortcuts, and the dragging from
extra/sortable. It leaves out that package's lists, since a seat holds one child and nothing is
reordered. It leaves out extra/data_table too, since the result is a line-up of uncles and the page
has no table.
