# Reviews

## 2027-01-08, at 4455744

I drove the built page in Chromium, and compared it with a separate model written from README.md,
over 272 random picnics: 60 for two players and 212 against the three rivals, on phones from 375×667
to 430×932. Scores, lifts, the deck, every tag, the face-up rows and the results all agreed, and no
tag or plank was covered. The rival's spoken guess didn't agree (bug 2).

I also tried two tabs at once, an older page left open, Back, damaged, edited and newer saves, full
storage, double and triple presses, a finger's drag, odd names (Hebrew, Turkish, emoji, markup, an
input method), other window sizes, and which animations run as a player's view closes.

### Bugs

**1. A second tab can take back a move that you've made.**

- Input: open one game against Vera in two windows. In the first, make a move, pick your next child
  while she thinks, and seat it as soon as she has answered. For example, from the save
  `{"seed":4,"captain":"vera"}`, put Dex at Gus 1 and then Bea at Raj 1. Don't touch the second.
- Right answer: the move stays. The game is saved as you play, and README.md says that a step is
  written down only if the game hasn't moved on since it was chosen.
- What happened: "You sat Bea on Raj's plank" appeared, and within a second it was gone, from the
  page and from the save. It was your turn again, with no notice.
- It depends on timing. At full speed it happened in 2 of 10 tries with an instant click, and in
  none with a click after 0.15 s. With the second window's CPU slowed six times and a click after
  0.25 s, it happened in 4 of 10, and in 1 of 10 when that was a hidden tab.

**2. The rival says a weight that your hidden child can't have, if it has a blanket on that plank.**

- Input: from the save `{"seed":102}`, play Hana at Ned 3, Remy at Raj 3, and Dot face down at
  Raj 1. Poppy answers with Kit at Gus 2, a blanket at Raj 5, and Rosa at Raj 4.
- Right answer: 1 or 2. Both teams see 18 + 24 on Raj's plank, and her blanket adds at least 5. A 3
  or more in seat 1 would reach his 50, and he's still down. README.md says that she drops whatever
  would have raised an uncle, and speaks from what both teams see, which includes her blanket.
- What happened: the bubble says "4?", and the notebook "Seat 1 on Raj's plank? About 4, I'd say."
- Milder errors are common. In the random picnics, 143 of 1,292 spoken guesses differed from the
  model's rounded average over what both teams see, and 134 of those shared a plank with her blanket.

### For the owner to decide

- **An older page that's still open can wipe the pairs' records.** README.md says that it can't read
  the new save. With the page from 02a59d8 in one tab, one move there replaced a pair's game and
  record with that tab's own game, and neither tab said so. The text is kept under `diary.unread`,
  but nothing on the page brings it back. Nor does anything bring back a damaged save's record.
- **Back returns to an open hand.** Leave the site in a player's own view and press Back, and that
  view is still open. Only a reload, a new tab and another tab's move are promised to close it.
- **A slow second tap opens the next hand.** "I'm Ben" appears just where "On to tea" was. Two taps
  0.4 s apart opened it, as did a triple click that took 0.54 s. No double click did.
- **Names.** "İpek" and "ipek" count as two people, with separate records. A letter typed into the
  middle of a full name is taken, and the last is dropped: "Mary Ann Lee" became "Marcy Ann Le".
- **Two blankets on one plank can turn over a child who's surely in the hand,** as README.md says.
  For two players with seed 3: Dot at Gus 3, Dex at Gus 2, Kay at Gus 4, Tess at Gus 1, Remy at
  Gus 5, Mina hidden at Raj 5, Hana hidden at Raj 3 and Dex at Ned 1. Both 1s are in view, so Tess
  can't be under Ben's blanket, but the shared view has no "Got back" line. It shows nothing false.

## 2027-01-08, second review, at c8ce97d

**I found no new bug.** The code hasn't changed since the review above, and I didn't retry its two.

I drove the built page in Chromium, where that review hadn't:

- About 3,600 random clicks, taps, keys and drags, mixed with dialogs and Grandma, through 24
  finished picnics. Nothing threw an error, and at 173 stops the planks, scores, notebook and hand
  matched a fresh load of the same save.
- Caps Lock, the number pad, French and Russian keys, and half-typed seats. A key, a second finger,
  the rules or the end of the round in the middle of a drag. A deck's tip as a player's view closes.
- A tab that's frozen, or left and reached by Back, while another tab moves. Storage that's refused,
  cleared, full and then freed, or full over an unreadable save. Two unreadable saves in a row.
- 20,000 results in each record, names with broken or invisible characters, and Grandma on a CPU
  slowed six times (0.7 s for an opening move).
- Dark mode, high contrast, larger text, four locales, tablets, and a phone on its side.
- The notes that reach the browser's audio, for hidden children, wins, a loss and with the sound
  off. I didn't listen to them, or try another browser or a real phone.

### For the owner to decide

- **New game can end a picnic before its warning is read,** and nothing brings that picnic back.
  - Press Enter or Space twice on **New game**, 0.1 s apart, and the second press starts a new
    picnic. Holding Enter doesn't.
  - In a game for two at 360×640 or 375×600, the dialog opens scrolled past "This ends the picnic
    that you're playing." At 375×553, Felix is then where **New game** was, and a second tap after
    0.5 s started a game against him. One after 0.35 s didn't.
- **A second game with no names has "Blue" playing red.** Start with both fields blank, and then
  start again with what New game offers. The red team is now "Blue", with a red "I'm Blue" button,
  and the blue team is "Red". That's the swap that README.md gives, applied to the stand-in names.
- **Following Grandma's "hide" by hand plays the child face up.** She has already turned **Face
  down** on, so pressing it turns it off, while the prompt still says "Grandma would hide Hugo in
  seat 5 of Raj's plank." and her seat stays marked. The card does lose its blanket.
- **Larger text breaks the phone's fit.** At 375×667 with the browser's font at 24 px, the rival's
  score is off the right edge, where no scroll reaches it, and the prompt covers some tags. At 20 px
  both are in view.
- **In high contrast, the deck's seen and unseen cards differ only by bold type,** and nothing shows
  which team has one but its tip.
- **Names can look alike or blank.** "Ann  Lee" with two spaces can play "Ann Lee", and a pasted
  zero-width space is taken as a name, where a blank would have become "Red".
- **The notice that the game couldn't be saved covers the whole hand** at 375×667, until it's
  dismissed. It didn't come back for the next move that wasn't saved.
