# Lift the Uncles

Lift the Uncles is a bidding game on three seesaws, which you play in a browser against a rival
cousin or a friend. Two teams take turns to seat children, and a child lifts their weight times
their seat number. When the lift on a plank reaches its uncle's load, up he goes. The team that
supplied more lift scores his load, and the other team gets its children back. A game is called a
picnic, and has three rounds: lunch, tea and supper.

## Start it

You need Stet, and Node 22.15 or later. Run this in the project's folder, and then open
http://127.0.0.1:8080.

    stet run --watch

Stet's pages are experimental, and this one has only been tried in Chromium.

## Play it

You are red, and your rival is blue. Pick a child and then a seat, or drag the child to the seat.
Press **Face down** first to hide the child under a blanket. If you're unsure, press **Ask
Grandma**, who picks a child and marks a seat for you to click. **New game** offers three rivals, or
[two players](#two-players) on one device. The browser saves the game as you play.

On a keyboard, `7` picks a child of weight 7, and `F` hides them. `A` and then `5` takes the top
plank's fifth seat, if you type the two without a pause. Tab reaches everything too, and the arrows
move through the deck.

For example, Uncle Ned's load is 40. Red puts Opal, who weighs 5, in seat 5, where she lifts 25.
Blue puts Theo, who weighs 9, in seat 2, where he lifts 18. That makes 43, so Ned rises. Red scores
40 for the greater lift, and Theo goes back to blue's hand. This command plays those two moves by
the game's own rules, and the last line that it prints is `ned.outcome = won(red)`.

    stet eval site/src/plank.stet 'var ned = Plank(:ned)
      ned.seat(Rider { child: :opal, team: :red, seat: 5 })
        ned.seat(Rider { child: :theo, team: :blue, seat: 2 })'

## The rules

[SPEC.md](SPEC.md) has the idea of the game, and this is the only home of its rules.

### What must always hold

- An uncle rises exactly when the sum of weight times seat number reaches his load, counting hidden
  children. A seat holds one child.
- When a plank is settled, every child of a team that didn't win it goes back to that team's hand.
- Nothing that the page shows or sounds gives away a hand, or a child under a blanket, to someone
  who shouldn't know. That goes for the rival's secrets, for both players' in the view that they
  share, and for each one's in the other's own view.
- The rival and Grandma see only what their own team can see.
- For either team, a tag without "may" always comes true, and a move never settles a plank in a way
  that its seat had no tag for.
- A child who's face up in the notebook is in that hand, and a row has a card for each child in the
  hand.
- A finished picnic is counted once, and only for those who played it. One that's abandoned isn't
  counted.
- A window that nobody touches never undoes a move, a deal or a new game, however many are open.
- Saves from older versions of the page still open.

### A picnic

- The deck has two children of each weight from 1 to 9. Each round, a team is dealt six, and may
  play face down twice.
- The team that's behind leads a round, and red leads if the scores are level.
- There's no passing, but a team with an empty hand is skipped.
- A plank is settled when its uncle rises, or its five seats fill. If he rises on equal lift, nobody
  wins him. If it fills before he rises, he stays down for good, so a light child in a good seat can
  spoil a plank. Either way, both teams get their children back.
- A round ends when all three planks are settled, or both hands are empty.
- A blanket comes off when its plank is settled or the round is over. One empty hand uncovers
  nobody.
- If a round ends with a plank still open, its children stay seated, and nobody scores it. Its sign
  says "Nobody lifted him.", with both teams' true lifts. The moves name those children, the deck
  marks them as seen, and the rival's guesses go. After lunch or tea, the summary says that both
  teams are out of children.
- The higher score after three rounds wins, and level scores are a draw.

### What the page tells you

**A seat's tags** say what the cards allow the child that you've picked to do there. If the move
settles the plank the same way whoever could be under the blankets, the tag is "win", "lose", "tie"
or "full". Otherwise there's a tag for each ending that could happen, in the order "may win", "may
lose", "may tie", "may fill". Staying open has no tag. "May" tells you nothing of how likely an
ending is, since the other team chooses whom to hide.

**The notebook remembers who came back.** In each hand that it lists, the children who are known to
be there, because a plank sent them back this round, are face up and named under "Got back". They
come first, in the deck's order, and stay until they're seated again or the next round is dealt.

**A blanket turns over everyone who could be under it,** since to take away just the hidden child
would give them away. That's each of its team's children who came back before it went down, unless
they'd have raised the uncle from that seat. This goes by the lift that the viewer can see, with any
other blanket on that plank taken to hide a 1. When the blanket comes off, those who stayed in the
hand are face up again.

**On an upright phone,** all three planks and every tag are in view at once, clear of the prompt,
the hand, the signs and each other. That holds in both of two players' views too, where a long name
may be cut short with "…", but never a number. In a smaller window, scrolling brings each tag into
view.

### How the rival guesses

The rival lists every way to fill the blankets that it can't see under. Each blanket covers a
different child, who is either unseen, or was sent back to that team before the blanket went down
and hasn't been seen since. It drops any way that would have raised an uncle who's still down, or
that leaves more sent-back children in a hand than it holds. It takes the rest as equally likely.

To choose a move, it counts like this from its own side. To say a weight aloud, it counts as an
onlooker would, who sees neither hand and under neither team's blankets, so that it gives nothing
away. It says the average for each of your blankets, to the nearest whole number, with a half going
up.

### Two players

Two people can pass one device between them, by the same rules. Red is dealt what you'd be dealt.
The page never moves for anyone, and shows nobody's guesses. Names replace "You" and the rival's
name, and either player's wins get the happy tune and the confetti.

- **The shared view** comes before each turn, and is what an onlooker would know. Every blanket says
  "?", the deck marks only the children whom both have seen this round, and the notebook says how
  many children and blankets each player holds. Nobody can be picked, and Grandma can't be asked.
- **A player's own view** opens only by the button with their name, as in "I'm Ben". It's what you'd
  see against a rival, from their side and in their color, so "win" means that they win.
- **A move brings the shared view back at once,** and nothing that was picked or advised carries
  over. But if the other hand is then empty and the round isn't over, the view stays, and the prompt
  says why whenever no child is picked. A reload, a new tab or another tab's move always gives the
  shared view.
- A finished round stays in the shared view, where children who never left a hand stay unseen.
- Every hidden child lands with the same sound, even one who settles a plank. The signs' meters
  don't slide, since one that did would still be showing a hidden lift.
- **A name** has up to 12 characters, and loses any spaces at its ends. Its field takes no
  thirteenth, and a letter with its accents, or an emoji, counts as one. A blank name becomes "Red"
  or "Blue". Names that match, ignoring case, start nothing.
- **New game offers the last pair's names with their colors swapped,** even if they didn't finish or
  a rival has been played since. If that would put "Blue" on red or "Red" on blue, ignoring case, it
  offers them as they were. Names that are typed are taken as typed.
- **Each pair of names has its own record,** whatever their case or colors. It's kept apart from
  your records against Poppy, Felix and Vera.

### Pressing by accident

- **New game opens at its top,** so while a picnic is under way its warning is in view, in a short
  window too. The focus starts on its heading, and Tab goes on to the rivals.
- **A repeated press opens no hand and starts no game.** A repeat is a press by mouse, finger or key
  that comes in the same place, within a second of one on a seat, a button that deals, **New game**,
  **Another picnic** or **Play again**. One that misses New game's dialog leaves it open. After that
  second, or from anywhere else, the first press works. A held key never opens a hand.

### Saving

- The game is saved with its players' names. Every open window shows the same game, and the rival
  answers each move once, in whichever is ready first, even if the move's own has been closed.
- **If the saved game can't be read,** you get a new one, with no record of wins. The page says so,
  without covering a seat or the hand, until you dismiss that, move or start a new game. The old
  save is left alone until you move or start a new game, and is then set aside. So a reload before
  then deals again, and says so again, even if you'd dismissed it.
- A page from before two people could play can't read today's save, so it can't take a pair's picnic
  for one against a rival.

## Known limits

- If someone presses in two windows at the same instant, one press may be lost.
- If a slow window's save lands after every other window has closed, the rival may play its last
  answer again.
- An older version of the page that's still open can undo a move, or wipe the pairs' records, until
  it's reloaded.
- If you leave the site while a player's hand is open, Back returns to that open hand.
- Names can look alike or blank, and "İpek" and "ipek" count as different people. Typing into a full
  name drops its last letter.
- When Grandma says "hide", she has already turned **Face down** on. Pressing it then turns the
  blanket off, while her advice still shows.
- A 24-pixel font pushes the rival's score off a small phone. In high contrast, the deck's seen and
  unseen cards differ only by bold type.
- The notice that a save failed covers a phone's hand.

## What's proved

The first command proves the claims, which then hold for every game. The second runs the tests,
which need Chromium and take about ten minutes.

    stet prove
    stet test --scripts

**A plank** (plank.stet)

- An uncle rises exactly when the sum of weight times seat reaches his load, counting hidden
  children. He then goes to the team with more lift, or to nobody if they're equal, and nobody else
  sits down. A plank is given up only when it's full, and a seat holds one child.

**A round** (round.stet)

- The turn passes after each move, and a team is skipped just when its hand is empty. The round ends
  just when every plank is settled or both hands are empty.
- On its turn, a team may put any child that it holds in any empty seat of an open plank, and may
  hide the child for one blanket. It always has such a move. Any other is refused, and changes
  nothing.
- When a move settles a plank, every child of a team that didn't win it returns to that team's hand.
  No move loses a child, doubles one, or gives one to the other team.

**A picnic** (picnic.stet, diary.stet, late_saves.stet)

- In any picnic that can be reached, even from a save that's been edited, each team has six
  children, and no child is in two places.
- A move is accepted just when the round allows it, and is played for the team whose turn it is.
- A new deal is accepted just when lunch or tea is over. It gives each team six children and two
  blankets, brings the next round's uncles and keeps the scores. Blue leads only if it's behind.
- A score is the sum of the loads that a team has won, and never falls. The higher one wins.
- A move or a deal is added to the saved game just when the rules allow it, and the save that this
  tab has read hasn't moved on since it was chosen. Replaying the save gives the game as played.
- The move that ends a picnic adds its result, once, for the rival or the pair who played it and
  nobody else. A new game keeps the results.
- Given a save that a window made by itself before it had heard of the last press, the game to go on
  with has that press's deal, and at least as many steps. A save that a press made always stands.

**What each viewer sees** (sight.stet, passing.stet, tunes.stet)

- A team sees its own hand and its own hidden children, and an onlooker sees no hand. Every viewer
  sees the children who are face up or on a settled plank, where the hidden ones sit, and how many
  children and blankets each team holds. Once the round is over, they see everyone on a plank.
- What a viewer sees is the same whichever children are in the other hands. Until the round is over,
  that goes for the blankets that they can't see under too, if the same uncles rise.
- A player's own view shows just if it's their turn, and it was opened for that moment of that game.
- Between two players, a hidden child's move has the same notes whoever the child is, if it does the
  same to its plank.

**Counting cards** (suspects.stet, estimate.stet, odds.stet, hunches.stet, got_back.stet)

- A team counts each way to fill the other team's blankets once, if it fits
  [the rule for guessing](#how-the-rival-guesses) and the planks would look just as they do. It
  counts no others. In any picnic that can be reached, the truth is among those guesses.
- A move has a tag for each ending that some guess allows, in order, and for no other. A tag is sure
  just if no guess ends another way or leaves the plank open.
- In any picnic that can be reached, a sure tag comes true, and a move never settles a plank in a
  way that it had no tag for. That holds for either team.
- The rival never says a weight that would have raised the uncle, with a 1 under any other blanket
  on his plank. Until the round is over, it says the same whichever children are in the hands or
  under the blankets, if the same uncles rise. Its average is rounded to the nearest whole number.
- In any picnic that can be reached, and in any view, a child who's face up in a notebook's row is
  in that hand, and sat on a plank that was lost, tied or full this round.
- A row has as many cards as its hand has children. Those who are face up come first, once each and
  in the deck's order. It's made only from what the viewer sees, so it keeps the same secrets.
- While none of a team's blankets hides anyone from a viewer, everyone who came back and is in that
  team's hand is face up.

**A pair's names** (players.stet)

- A pair's two names differ by more than case. Their record counts each result of those two names
  once, whatever their case or colors, and no other. Each win goes to the name that won it.
- A rematch never has "Blue" on red or "Red" on blue, ignoring case. It swaps the pair's colors
  unless that would do so, and otherwise leaves them as they were.

The proofs don't rule out a crash, since what the compiler couldn't prove safe is checked as the
page runs. Nor do they make the rival's guesses equally likely, which they aren't. A player chooses
whom to hide, and is sure to have held a child who was sent back, while an unseen one may not have
been dealt.

## What's only tested

The proofs cover the rules, and not the page that uses them. So all of this is only tested.

- **The deal.** The deck has two children of each weight, each child is dealt to each team about as
  often, and each round has the right loads.
- **The guesses.** Each could come from a real deal, so every ending with a "may" tag could really
  happen. The test deals and plays every game that would have looked the same, and also counts how
  often a move would end each way. A sure tag is the one without "may", and "win" is the viewer's.
- **The rivals.** Each team guesses from its own side. A rival draws evenly on its guesses, imagines
  rounds that look like the real one, makes legal moves, and usually beats the rival before.
- **The spoken weight.** The rival speaks of each of your blankets, and averages just the ways that
  a slow model of an onlooker counts. The truth is among them, and the weight is possible even where
  another blanket is known to hide more than a 1.
- **The notebook beside a blanket.** The row that a player sees has just the children whom every
  guess leaves in that hand, if no two blankets that they can't see under share a plank. If two do,
  it may leave out a child whom a finer count would be sure of. That case, and an onlooker's row,
  are tested by examples.
- **The page's secrets.** The whole page is the same whichever secret cards the rival has. The
  shared view, and a player's own with Grandma's advice, are the same whoever they can't see.
- **What the page shows.** The tests read back the signs, the tags, the notebook, a skipped turn,
  the blankets coming off, a win, a loss, a draw and the notice of a lost save. They check its fit
  in narrow and wide windows, and that a phone shows every tag, with the widest names too.
- **The controls.** A click, a key or a drag becomes the right move, and Tab goes where it should.
  New game opens at its warning, and a repeated press or a held key does no harm.
- **Two players.** Names are trimmed and cut, and New game offers the rematch. The button opens a
  view, a view stays for a second move in a row, nothing carries over, and another tab closes it.
- **Saving.** The game is written and read back, older saves open, and play goes on after a reload,
  in two tabs, in a stale tab, and with storage that's full or damaged. Every window marks the saves
  that it makes by itself, and a late one undoes nothing. test/two_windows.mjs also plays in two
  real windows, one of them slowed.

The notes of the tunes are tested, but how they sound isn't, and nor is the timing of the
animations. So it was only seen by hand that no animation goes on showing a secret once a player's
view closes. The notebook's cards turn over without an animation for that reason, and no test sees
that either.

## For programmers

The page is HTML and SVG, and all of its code is in site/src.

| Files | What they have |
|-|-|
| family, plank, round, picnic | The rules |
| sight | What a player or an onlooker can see |
| suspects | Who could be under a blanket |
| estimate, odds, hunches, got_back | The guesses, the tags, the spoken weight and the notebook's rows, all counted from the suspects |
| rival | How the rival and Grandma choose a move |
| players, passing | Who is playing, and whose view is open |
| diary, late_saves, saving | The saved game, the rule for a late save, and the browser's storage |
| game | The page's state |
| app, sky, lawn, sign, hand, notebook, help, new_game, finale, lost_save, named | The views |
| seesaw, child_figure, uncle_figure | The drawings |
| repeats | The table of controls that guard against a repeated press, and the button that draws them |
| carrying, keys, words, tunes, sound | Dragging, shortcuts, sentences and sounds |
| proofs/ | Lemmas, which are never built into the page |

A file's tests are in the .tests file of the same name, and phone, secrets and shared_view test the
whole page. Shared helpers are in rounds, positions, random_play, diaries and tabs. The spec
functions, and the slow models `act_out` and `ways_to_fill`, look like copies of the code on
purpose. Never merge one with the code that it checks.

The rules above depend on these details.

- The game is saved under the key `diary`, where red is written as "you" and blue as "rival". A save
  that can't be read is set aside under `diary.unread`. Each press is also saved under `last_press`,
  which nothing else writes, and a save that a slow window lands on a newer game is put right from
  there.
- An upright phone is any window from 375×667 to 430×932 pixels. The page's fit is tested from 320
  to 1920 pixels wide.
- For a repeated press, the same place is the seat or button and 24 pixels round it.

The page uses Stet's look, icons, dialog, toasts, tooltips and shortcuts, and the dragging from
extra/sortable. It leaves out that package's lists, since a seat holds one child and nothing is
reordered. It leaves out extra/data_table too, since the result is a line-up of uncles and the page
has no table. The notice of a lost save isn't a toast, since a toast floats over the page, where it
would cover a phone's toolbar, and its seats after a scroll.
