# Reviews

## 2027-01-08, of ec9be51

One bug was found, in how the marks are drawn. Nothing was found wrong in the rules, the advice or
the computer's play.

### Bug: "Steal!" hides a pivot arrow, and pressing there steals

**Input.** Start a bout between friends in the Narrows. Pip pivots to face northwest, and scuttles 2
northeast. Baron pivots to face southeast, and scuttles 1 southwest. With Pip selected, press where
his arrow to the northeast belongs, just off the upper right corner of his cell.

**The right answer.** Pip has five legal pivots, so five arrows should show, and that one should
pivot him. README.md says to press "an arrow to pivot", and that moves are offered exactly when
they're legal. This pivot is red, so a finger's first tap should only say why.

**What it did.** Four arrows show. The fifth lies under Baron's "Steal!" label, apart from a few
pixels. A click on its middle at 1280x800, or one tap at 390x844, gives "Pip steals Baron’s 3 with a
bigger 5." The pivot can still be made by the keyboard, or by a click on the unmarked spot just below
the label, and Undo takes the theft back. A quarter of the arrow to the north, which does show, isn't
pressable as a pivot either.

It happens when a crab can rob its neighbor to the northeast or the northwest, and doesn't already
face that way. That was 30 of the 135 positions with a theft on offer in the random bouts below. It's
in lesson 7 too: select Duchess, and her arrow to the northwest steals Jab's 5.

### For the owner to decide

Each of these was seen, and each may be what you want.

1. **Should a double click on a plan's button make two moves?** In the position above, double-click
   the gold "1 move" beside Baron's 3. Pip steals it, the row becomes a plan for Baron's other 3, and
   the second click drops the prize and ends the turn. The score is 15 to 12, where one click gives 18
   to 12. A double click on a mark makes one move.
2. **Should New bout warn of another tab's bout?** Open two tabs on a first visit, and play a turn in
   the second. New bout in the first says "Start", with no warning, and replaces the save. A reload of
   the second tab then loses its bout. README.md gives the limit of one save, but also says that the
   dialog warns of replacing an unfinished bout.
3. **From a lesson, should New bout keep the waiting bout's rival and pool?** With a bout waiting as
   indigo, to the bell, against the Champion in the Elbow, the dialog starts on indigo and the bell,
   but on the Hatchling and the Narrows.
4. **Should indigo get longer to read the opening commentary?** "Claws up! Hold more than your rival
   when the bell rings." goes with the computer's first move, after about a second.
5. **Should the arrows fit a phone at the shore's east and west tips?** At 390 wide, end coral's turn
   between friends, have Jab pivot to face southwest and scuttle 2 southeast, and end coral's turn
   again. Only the tails of his two eastward arrows are on the screen. A tap there still works.

These two gaps can cost a player something, but earlier tickets settled them:

- "In danger" can understate a loss. In one bout it warned only of Pip's 3, where a second thief
  could then take his 4.
- A plan's button makes a red move at one tap. End twelve turns between friends, and follow Mango's
  plan.

### What was tried

All of it was on the built page, in Chromium.

- **The rules and the advice,** against a separate model written from README.md, through 94 random
  bouts between friends in both kinds and all four pools, with undos and reloads. Every position,
  score, winner and "!" agreed, as did 102,000 moves with their red marks and prizes, and 17,000 plans.
- **The computer,** in 46 bouts over both sides and every level, played by clicking the hints, with
  reloads, undos and lessons in either side's turn. Every play was legal, the side and the kind were
  kept, and each card named the winner. None of 287 splits left a safe crab open. The slowest hint
  took about half a second.
- **Input:** double clicks, held keys, shortcuts behind the New bout dialog, and screens from 320 to
  1280 wide. Two taps on a red mark or button make one move, even 60 ms apart, which README.md lists
  as untested.
- **Saves:** cut short, `null`, 100,000 plays long, and with the computer intending to move the
  person's crab. Each opens a legal bout. With storage full, the page says that it couldn't save.
- **The claims,** with two slips planted in a copy: a page that never offers one pivot, and an End
  turn that can end the computer's turn without going through `Bout.play`. Every claim still held, so
  README.md now says where those two proofs stop.

## 2027-01-08, of 509b709

A second look at the same code, where the review above didn't go. No new bug was found. The "Steal!"
label still hides a pivot arrow.

### For the owner to decide

Each of these was seen, and each may be what you want. Undo takes back the stray moves in 1 and 2.

1. **Should a plan's button stay put as the plan is followed?** On a first visit, at 1280x800 or
   390x844, press the middle of "4 moves" beside Baron's 3. Pip pivots, "New here?" goes, and the list
   moves up. Press the same spot a second later: it's now the button for Squall's 4, so Pip scuttles 2
   northeast, where Baron's plan says 1, and the turn ends. Rows shift later in a bout too. Of 1,461
   presses at 1280x800 that began a turn and didn't steal, 169 left the pointer on another plan's
   button.
2. **Should a press on a crab's anemone or name ever pivot?** Between friends in the Narrows, end
   coral's turn, scuttle Baron 1 east and select Jab. Click or tap the number on Baron's eastern 3, to
   select him. It's beside Jab's arrow, and not under it, but Jab pivots to face southwest and the
   turn ends. On a first visit, a press on the name "Pip" pivots him to face south. A press on the
   middle of a teammate does select it.
3. **Should lesson 5, "One becomes two", need a split?** Its briefing never says "split", and its
   hints are "Steal Baron’s 2 with a bigger 4" and "Pivot to face southwest", which get "That’s it!"
   Eight of its eleven passing turns have no split. No other lesson teaches one, so someone who
   follows the hints is told "That’s every trick in the pool" without having split.
4. **Should a lesson's briefing come into view on a phone held sideways?** At 844x390, scroll the
   panel down and tap Lessons. The pool changes, but the panel stays at its foot, with the lesson's
   title, its instructions and "Back to the bout" out of sight above. Starting a new bout leaves the
   score and the status out of sight in the same way.
5. **Should New bout show the chosen pool in high contrast?** With forced colors on, the four pools
   look alike, whichever is chosen. The rival, the side and the kind still show.

Question 5 of the review above holds at the west tip too, from 360 to 412 wide.

### What was tried

This was on the built page, in Chromium, apart from the last item.

- **The lessons:** every turn that can be played in all seven, about 850. Each gave a card. After any
  first move that could still pass, the hint passed.
- **The picture,** against the crabs' spoken labels, in about 5,000 positions from random bouts with
  undos and visits to the lessons. Every crab's cell, facing, sizes and guards agreed.
- **Presses:** the middle of 26,000 marks, about 900 taps with a narrow or a broad finger on a phone
  and a tablet, and 700 double clicks on marks. The only misses were the hidden arrow and the arrows
  at the shore's tips. Taps a third of a second apart on different marks or crabs can be ignored.
- **Losing a bout by accident:** Enter held on New bout, a double press on it at twelve screen sizes,
  leaving the page and coming back in either side's turn, the dialog left open as the computer moves,
  and storage that's blocked, cleared in play or unreadable. None lost the bout that was on the page.
- **Keys:** the tab order, shortcuts once the focused button has been disabled, and Caps Lock, Shift,
  Ctrl, Alt and Meta.
- **The computer and the hints,** in 2,400 bouts through a native caller, over every level, side, pool
  and kind, against a mix of hints, plans and random moves. Nothing panicked, nor did the wording of
  any red move, warning or plan that was asked for. None of the computer's 5,981 splits, and no hinted
  split, gave a crab to the sun. In all 100 positions where a turn's second move could win, the hint
  won.
