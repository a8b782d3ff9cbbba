# Lift the Uncles

A bidding game on three seesaws. You and a rival cousin take turns to seat children, and a child
lifts their weight times their seat number. When the lift on a plank reaches its uncle's load, up he
goes. The team that supplied more scores his load, and the other gets its children back.

    stet run --watch    # serves the page at http://127.0.0.1:8080
    stet prove          # proves the claims
    stet test --scripts # needs Node 22.15 or later, and Chromium

Pick a child and then a seat, or drag one to the other. **Face down** hides the next child under a
blanket. On a keyboard, `7` picks a child of weight 7, `F` hides them, and `A` then `5` takes the
top plank's fifth seat, if you type the two without a pause. Tab reaches everything too, and the
arrows move through the deck. **Ask Grandma** suggests a move, and **New game** offers three rivals,
or [two players](#two-players) on one device. The game is saved in the browser as you play.

The page is HTML and SVG, written in Stet. Stet's pages are experimental, and this one has only been
tried in Chromium.

## The rules

[SPEC.md](SPEC.md) has the idea. It leaves these open, and this is how they were decided.

- **If an uncle rises on equal lift,** nobody wins him, and both teams get their children back.
- **If a plank's five seats fill before he rises,** he stays down for good, and both teams get their
  children back. So a light child in a good seat can spoil a plank.
- The deck has two children of each weight from 1 to 9. Each round, a team is dealt six, and may
  play face down twice. Hidden children are shown when their plank is settled or the round is over,
  and until then nothing on the page gives away who's under the rival's blanket.
- There's no passing, but a team with an empty hand is skipped. A round ends when all three planks
  are settled, or both hands are empty. One empty hand uncovers nobody.
- **Once a round is over, nobody is under a blanket.** The children on a plank that's still open stay
  seated, and nobody scores it. Its sign says "Nobody lifted him.", with both teams' true lifts. The
  moves name those children, the deck marks them as seen, and the rival's guesses go. After lunch or
  tea, the summary then says that both teams are out of children.
- The higher score after three rounds wins, and level scores are a draw. The team that's behind
  leads a round, and you lead if the scores are level.
- A picnic that you abandon isn't counted in your record.
- **New game opens at its top,** so while a picnic is under way its warning is in view, in a short
  window too. The focus starts on its heading, and Tab goes on to the rivals. For a second after the
  press that opened it, the same key or a press in the same place starts nothing, and one that
  misses the dialog leaves it open. That goes for **Another picnic** and **Play again** too.
- **If the saved game can't be read,** you get a new one, with no record of wins. The page says so,
  without covering a seat or the hand, until you dismiss that, move or start a new game. The old
  text is left alone until you move or start a new game, and is then kept under `diary.unread`. So a
  reload before then deals again, and says so again, even if you'd dismissed it.
- **A window that nobody touches never undoes a move, a deal or a new game,** however many are open.
  The rival answers each move once, in whichever window is ready first, even if the move's own has
  been closed. **If someone presses in two windows at the same instant, one press may be lost.**
  Each press is also saved under `last_press`, which nothing else writes, and a save that a slow
  window lands on a newer game is put right from there. A window that's still running an older
  version of the page doesn't keep to this until it's reloaded.

The rival lists every way that your blankets could be filled, from the cards that it hasn't seen and
those that it saw you take back. It drops any that would have raised an uncle who's still down, and
takes the rest as equally likely. Grandma sees only what you do.

**The weight that the rival says aloud is an onlooker's count,** so that it gives nothing away. It
takes every way to fill both teams' blankets with different children, each either unseen by an
onlooker, or sent back to that team before the blanket went down and not seen since. It drops any
way that would have raised an uncle who's still down, or that leaves more sent-back children in a
hand than it holds. It says the average of the rest, to the nearest whole number, with a half going
up.

**A seat's tags** say what the cards allow the child that you've picked to do there. If the move
settles the plank the same way whoever could be under the blankets, the tag is "win", "lose", "tie"
or "full". Otherwise there's a tag for each ending that could happen, in the order "may win", "may
lose", "may tie", "may fill". Staying open has no tag. So a tag without "may" always comes true, and
a move never settles a plank in a way that its seat had no tag for. **"May" tells you nothing of how
likely an ending is,** since the rival chooses whom to hide.

**The notebook remembers who came back.** In each hand that it lists, the children who are known to
be there, because a plank sent them back this round, are face up and named under "Got back". They
come first, in the deck's order, and stay until they're seated again or the next round is dealt. A
child who's face up is always in that hand, and a row always has a card for each child in the hand.

**A blanket turns over everyone who could be under it,** whoever really is, since to take away just
the hidden child would give them away. That's each of its team's children who came back before it
went down, unless they'd have raised the uncle from that seat. This goes by the lift that the viewer
can see, with any other blanket on that plank taken to hide a 1. When the blanket comes off, those
who stayed in the hand are face up again.

On an upright phone, from 375×667 to 430×932, all three planks and every tag are in view at once,
clear of the prompt, the hand, the signs and each other. In a smaller window, scrolling brings each
tag into view.

### Two players

Two people can pass one device between them. The rules are the same. Red is dealt what you'd be
dealt, and leads when you would. The page never moves for anyone, and shows nobody's guesses. Names
replace "You" and the rival's name, and either player's wins get the happy tune and the confetti.

These must always hold:

- Nothing that the shared view shows or sounds gives away either player's secret children, and
  nothing in a player's own view gives away the other's.
- For either player, a tag without "may" always comes true, and a move never settles a plank in a
  way that its seat had no tag for.
- A finished picnic is counted once, and only for those who played it.

And this is how it goes:

- **A name** has up to 12 characters, and loses any spaces at its ends. A blank one becomes "Red" or
  "Blue". Names that match, ignoring case, start nothing. New game offers the last pair's names with
  their colors swapped, even if they didn't finish or a rival has been played since. If that would
  put "Blue" on red or "Red" on blue, ignoring case, it offers them as they were. Names that are
  typed are taken as typed. A field takes no thirteenth character, and a letter with its accents, or
  an emoji, counts as one.
- **The shared view** comes before each turn, and is what an onlooker would know. Every blanket says
  "?", the deck marks only the children whom both have seen this round, and the notebook says how
  many children and blankets each player holds. Nobody can be picked, and Grandma can't be asked.
  The signs' meters don't slide, since one that did would still be showing a hidden lift.
- **A player's own view** opens only by the button with their name, as in "I'm Ben". It's what you'd
  see against a rival, from their side and in their color. "Win" means that they win, and Grandma
  sees only what they do.
- **A move brings the shared view back at once,** and nothing that was picked or advised carries
  over. But if the other hand is then empty and the round isn't over, the view stays, and the prompt
  says why whenever no child is picked.
- A reload, a new tab or another tab's move always gives the shared view.
- **For a second after a press on a seat or on a button that deals,** no further press in that place
  opens a hand, by mouse, finger or key, and a held key never does. The place is that seat or button
  and 24 pixels round it. After that second, or from anywhere else, the first press works.
- Every hidden child lands with the same sound, even one who settles a plank.
- A finished round stays in the shared view, with the blankets off. Children who never left a hand
  stay unseen.
- **Each pair of names has its own record,** whatever their case or colors. It never counts against
  Poppy, Felix or Vera, and leaves out a picnic that was abandoned.
- What's promised for a phone holds in both views. A long name may be cut short with "…", but never
  a number.
- The game is saved with its names, and older saves still open. An older page can't read the new
  save, so it can't take a pair's picnic for one against a rival.

## What's proved

**A plank** (plank.stet)

- An uncle rises exactly when the sum of weight times seat reaches his load, counting hidden
  children. He then goes to the team with more lift, or to nobody if they're equal, and nobody else
  sits down. A plank is given up only when it's full, and a seat holds one child.

**A round** (round.stet)

- The turn passes after each move, and a team is skipped just when its hand is empty. The round ends
  just when every plank is settled or both hands are empty.
- On its turn, a team may put any child that it holds in any empty seat of an open plank, and may
  hide the child for one blanket. It always has such a move. Any other is refused, and changes
  nothing.
- When a move settles a plank, every child of a team that didn't win it returns to that team's hand.
  No move loses a child, doubles one, or gives one to the other team.

**A picnic** (picnic.stet, diary.stet, late_saves.stet)

- In any picnic that can be reached, even from a save that's been edited, each team has six
  children, and no child is in two places.
- A move is accepted just when the round allows it, and is played for the team whose turn it is.
- A new deal is accepted just when lunch or tea is over. It gives each team six children and two
  blankets, brings the next course's uncles and keeps the scores. The rival leads only if it's
  behind.
- A score is the sum of the loads that a team has won, and never falls. The higher one wins.
- A move or a deal is added to the saved game just when the rules allow it, and the save that this
  tab has read hasn't moved on since it was chosen. Replaying the save gives the game as played.
- The move that ends a picnic adds its result, once, for the rival or the pair who played it and
  nobody else. A new game keeps the results.
- Given a save that a window made by itself before it had heard of the last press, the game to go on
  with has that press's deal, and at least as many steps. A save that a press made always stands.

**What a team knows** (sight.stet, suspects.stet, estimate.stet, odds.stet, hunches.stet)

- A team sees its own children, those who are face up and all those on a settled plank, as they are.
  It also sees where the other team's hidden children sit, and how many children and blankets that
  team holds. Once the round is over, it sees everyone who's on a plank.
- Until then, what it sees is the same whichever children are in the other team's hand or under its
  blankets, so long as the same uncles rise.
- A guess is one way to fill the other team's blankets. A team counts every possible guess once, and
  no others. A guess is possible if:
  - each blanket covers a different child, who's unseen or was sent back before it went down,
  - the planks would look just as they do, and
  - the others who were sent back fit in the hand.
- In any picnic that can be reached, the truth is among a team's guesses.
- The rival never says a weight that would have raised the uncle, with a 1 under any other blanket
  on his plank. Until the round is over, it says the same whichever children are in the hands or
  under the blankets, if the same uncles rise. Its average is rounded to the nearest whole number,
  but [which ways go into it](#where-the-proofs-stop) is only tested.
- A move has a tag for each ending that some guess allows, in order, and for no other. A tag is sure
  just if no guess ends another way or leaves the plank open.
- In any picnic that can be reached, a sure tag comes true, and a move never settles a plank in a
  way that it had no tag for. That holds for either team. That a sure tag is the one without "may",
  and that "win" means the viewer's win, are only tested.

**Two players** (scene.stet, passing.stet, players.stet, tunes.stet)

- A player's own view is given their hand, how many children and blankets each team holds, and the
  planks as that player sees them. The shared view is given no hand, and no hidden child.
- What a view is given is the same whichever children are in the hands that it can't see. Until the
  round is over, that goes for the blankets that it can't see under too, if the same uncles rise.
- A player's own view shows just if it's their turn, and it was opened for that moment of that game.
  What opens it, and what carries it over to a second move in a row, are only tested.
- Between two players, a hidden child's move has the same notes whoever the child is, if it does the
  same to its plank.
- A pair's two names differ by more than case. Their record counts each result of those two names
  once, whatever their case or colors, and no other. Each win goes to the name that won it.
- A rematch never has "Blue" on red or "Red" on blue, ignoring case. It swaps the pair's colors
  unless that would do so, and otherwise leaves them as they were.

**Who came back** (got_back.stet)

- In any picnic that can be reached, and in any view, a child who's face up in a notebook's row is
  in that hand, and sat on a plank that was lost, tied or full this round.
- A row has as many cards as its hand has children. Those who are face up come first, once each and
  in the deck's order. It's made only from what the view is given, so it keeps the same secrets.
- While none of a team's blankets hides anyone from a view, everyone who came back and is in that
  team's hand is face up there. While one does, it's only tested that anyone stays face up.

### Where the proofs stop

- They cover the rules, and not the page that uses them. So it's only tested that a click becomes
  the right move, that each team guesses from its own side, and that the page shows what the rules
  worked out.
- They don't rule out a crash. What the compiler couldn't prove safe is checked as the page runs.
- Writing the saved game to the browser and reading it back is only tested. So is that every window
  marks the saves that it makes by itself, and puts a late one right.
- That every guess which is called possible above could come from a real deal is only tested, by
  dealing and playing every game that would have looked the same. So it isn't proved that every
  ending with a "may" tag could really happen.
- The rival takes the guesses as equally likely, which they aren't. A player chooses whom to hide,
  and is sure to have held a child who was sent back, while an unseen one may not have been dealt.
- That the rival speaks of each of your blankets, and averages just the ways that an onlooker would
  count, is only tested, against a slow model. So is that the truth is among them, and that the
  weight is possible even where another blanket is known to hide more than a 1.

## What's only tested

- How often a move would end each way, against those same games, and the words on the tags.
- That the rival draws evenly on its guesses, and imagines rounds that look like the real one. That
  the rivals make legal moves, and that each usually beats the one before.
- That the deck has two children of each weight, that each child is dealt to each team about as
  often, and which loads each course has.
- That the whole page is the same whichever secret cards the rival has. That the shared view, and a
  player's own with Grandma's advice, are the same whoever is under the blankets that they hide.
- That the row which a player sees has just the children whom every guess leaves in that hand, if no
  two blankets that they can't see under share a plank. If two do, it may leave out a child whom a
  finer count would be sure of. That case, and an onlooker's row, are tested by examples.
- That New game opens with its warning in view, and that a repeated press starts nothing.
- How names are trimmed and cut, that New game offers the rematch, and that an older save opens as
  it was.
- Passing the device: the button, a view that stays, nothing carrying over, other tabs, repeated
  presses and held keys.
- What the page shows: the signs, the tags, the notebook, a skipped turn, the blankets coming off
  when a round runs out of children, a win, a loss and a draw, and the notice of a lost save.
- Its fit in windows from 320 to 1920 pixels wide, and that every tag can be seen on a phone, with
  the widest names too.
- Clicks, keys, where Tab goes, dragging by mouse and finger, reloading, two tabs at once, a tab
  that's out of date, and storage that's full or damaged.
- That an untouched window's saves undo nothing, whenever they land. test/two_windows.mjs also plays
  in two real windows, one of them slowed.

The notes of the tunes are tested, but how they sound isn't, and nor is the timing of the animations.
So it was only seen by hand that no animation goes on showing a secret once a player's view closes.
The notebook's cards turn over without an animation for that reason, and no test sees that either.

## The code

It's all in site/src.

| Files | What they have |
|-|-|
| family, plank, round, picnic | The rules |
| sight, suspects, estimate, odds, rival, hunches | What a team knows, and what the rival plays and says |
| players, scene, got_back, passing | Who is playing, what the page may show, and to whom |
| diary, late_saves, game | The saved game, and the page's state |
| app, sky, lawn, sign, hand, notebook, help, new_game, finale, lost_save, named | The views |
| seesaw, child_figure, uncle_figure | The drawings |
| carrying, repeats, keys, words, tunes, sound | Dragging, repeated presses, shortcuts, sentences and sounds |
| proofs/round, proofs/estimate, proofs/got_back, proofs/hunches | Lemmas, which are never built into the page |

It uses Stet's look, icons, dialog, toasts, tooltips and shortcuts, and the dragging from
extra/sortable. It leaves out that package's lists, since a seat holds one child and nothing is
reordered. It leaves out extra/data_table too, since the result is a line-up of uncles and the page
has no table. The notice of a lost save isn't a toast, since a toast floats over the page, where it
would cover a phone's toolbar, and its seats after a scroll.
