# Reviews

## 2027-01-08, of ec9be51

One bug was found, in how the marks are drawn. Nothing was found wrong in the rules, the advice or
the computer's play.

### Bug: "Steal!" hides a pivot arrow, and pressing there steals

**Input.** Start a bout between friends in the Narrows. Pip pivots to face northwest, and scuttles 2
northeast. Baron pivots to face southeast, and scuttles 1 southwest. With Pip selected, press where
his arrow to the northeast belongs, just off the upper right corner of his cell.

**The right answer.** Pip has five legal pivots, so five arrows should show, and that one should
pivot him. README.md says to press "an arrow to pivot", and that moves are offered exactly when
they're legal. This pivot is red, so a finger's first tap should only say why.

**What it did.** Four arrows show. The fifth lies under Baron's "Steal!" label, apart from a few
pixels. A click on its middle at 1280x800, or one tap at 390x844, gives "Pip steals Baron’s 3 with a
bigger 5." The pivot can still be made by the keyboard, or by a click on the unmarked spot just below
the label, and Undo takes the theft back. A quarter of the arrow to the north, which does show, isn't
pressable as a pivot either.

It happens when a crab can rob its neighbor to the northeast or the northwest, and doesn't already
face that way. That was 30 of the 135 positions with a theft on offer in the random bouts below. It's
in lesson 7 too: select Duchess, and her arrow to the northwest steals Jab's 5.

### For the owner to decide

Each of these was seen, and each may be what you want.

1. **Should a double click on a plan's button make two moves?** In the position above, double-click
   the gold "1 move" beside Baron's 3. Pip steals it, the row becomes a plan for Baron's other 3, and
   the second click drops the prize and ends the turn. The score is 15 to 12, where one click gives 18
   to 12. A double click on a mark makes one move.
2. **Should New bout warn of another tab's bout?** Open two tabs on a first visit, and play a turn in
   the second. New bout in the first says "Start", with no warning, and replaces the save. A reload of
   the second tab then loses its bout. README.md gives the limit of one save, but also says that the
   dialog warns of replacing an unfinished bout.
3. **From a lesson, should New bout keep the waiting bout's rival and pool?** With a bout waiting as
   indigo, to the bell, against the Champion in the Elbow, the dialog starts on indigo and the bell,
   but on the Hatchling and the Narrows.
4. **Should indigo get longer to read the opening commentary?** "Claws up! Hold more than your rival
   when the bell rings." goes with the computer's first move, after about a second.
5. **Should the arrows fit a phone at the shore's east and west tips?** At 390 wide, end coral's turn
   between friends, have Jab pivot to face southwest and scuttle 2 southeast, and end coral's turn
   again. Only the tails of his two eastward arrows are on the screen. A tap there still works.

These two gaps can cost a player something, but earlier tickets settled them:

- "In danger" can understate a loss. In one bout it warned only of Pip's 3, where a second thief
  could then take his 4.
- A plan's button makes a red move at one tap. End twelve turns between friends, and follow Mango's
  plan.

### What was tried

All of it was on the built page, in Chromium.

- **The rules and the advice,** against a separate model written from README.md, through 94 random
  bouts between friends in both kinds and all four pools, with undos and reloads. Every position,
  score, winner and "!" agreed, as did 102,000 moves with their red marks and prizes, and 17,000 plans.
- **The computer,** in 46 bouts over both sides and every level, played by clicking the hints, with
  reloads, undos and lessons in either side's turn. Every play was legal, the side and the kind were
  kept, and each card named the winner. None of 287 splits left a safe crab open. The slowest hint
  took about half a second.
- **Input:** double clicks, held keys, shortcuts behind the New bout dialog, and screens from 320 to
  1280 wide. Two taps on a red mark or button make one move, even 60 ms apart, which README.md lists
  as untested.
- **Saves:** cut short, `null`, 100,000 plays long, and with the computer intending to move the
  person's crab. Each opens a legal bout. With storage full, the page says that it couldn't save.
- **The claims,** with two slips planted in a copy: a page that never offers one pivot, and an End
  turn that can end the computer's turn without going through `Bout.play`. Every claim still held, so
  README.md now says where those two proofs stop.
