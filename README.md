# Pompoms at Low Tide

A tactics game for one or two players. Each side has three boxer crabs, which steal and split
anemones in a tide pool that's draining away. The side that's left empty-clawed loses.

    stet run --watch    # serves the page, and prints its address
    stet prove          # proves the claims
    stet test           # runs the tests, some of them in Chromium
    stet release        # writes the site to site/dist

It's HTML and SVG, written in Stet, and needs Node 22.15 or later to build. Stet's pages are
experimental, and this one has only been tried in Chromium.

## Playing

Press one of your crabs, and then a circle to scuttle, an arrow to pivot or a ringed rival to steal.
A red, dashed mark leaves that crab open to a theft. Beside the pool are the crab's quickest flanks
of up to five moves: point at one to see its route, or press its button to take the next step.

There are seven short lessons, three computer rivals, four pools, hints and undo. A bout is kept
over a reload. If several tabs are open, each plays its own, and the latest is the one that's kept.

## Rules

- A turn is two moves, by any of your crabs: scuttle one or two cells sideways, pivot, steal, split
  or drop.
- A claw holds one anemone at most, and covers two of the six neighboring cells. Nothing covers the
  two behind.
- A thief needs a free claw, and an anemone that faces its victim and is bigger than the one facing
  back. It takes that one. If none faces back, it takes the victim's biggest, whatever its size.
- A split halves a lone anemone, and keeps the total size exactly. In the water, each half regrows
  by 1 in every even round, up to the size that the anemone began the bout with.
- A crab with no anemone is out, and a side with none loses.

Two rules go beyond SPEC.md, since without them claws only fill up and nobody can be emptied.

- A crab with two anemones may drop one, to free a claw.
- The pool loses a ring every three rounds. An anemone on dry sand shrinks by 1 as its side's turn
  ends.

The computer, at every level, won't split a crab if that lets it be robbed next turn when it would
otherwise have been safe. The commentary says so when such a split had looked like its best turn.

## What's proved

These hold for every call of the rules that returns.

- **One to a claw.** The type has no room for a second anemone, and a prize only goes into an empty
  claw.
- **Splitting** is possible exactly for a lone anemone of 2 or more. The halves add up to it, and
  differ by 1 at most.
- **Theft.** Given a free claw and a neighbor with something to lose, a theft succeeds exactly when
  the thief's facing claw holds more than the victim's. No other claw or crab matters. A guard
  that's beaten is the size that's taken.
- **Moves.** None but a drop changes the total size on the shore, and none but a theft touches
  another crab. A crab only ever moves one or two cells sideways, and never stands on another crab,
  on a rock or off the shore. A move that's refused changes nothing.
- **Regrowing and withering** each change an anemone by 1, and it never grows past its full size.
- **Winning.** A bout is over exactly when a side holds nothing, and that side loses. No play empties
  both sides, and no crab moves out of turn or after the end. Once the pool is dry, ending a turn
  always costs a side some size.
- **The computer** never chooses a turn in which its check finds a weak split. That the check finds
  them all is only tested.

## What's only tested

- That plans are the quickest there are, that warnings miss no crab in danger, and that the computer
  never splits a safe crab open. Each is compared with a search of every move, in generated positions.
- That the moves on offer are the legal ones, that nothing is walked through, and that an unguarded
  side gives up the bigger anemone.
- The count of moves in a turn, where and when the tide regrows or withers, and that a bout ends by
  round 17.
- The lessons, undo, saving, and everything that the page says and draws.

## The code

It's all in site/src. The rules have no vars or views, and build up from hex, claws and crab, through
theft, tide and board, to game. The planner, outlook and opponent search those rules. session.stet
has the page's state, and views/ draws it.

The page uses Stet's look, icons, dialog and shortcuts. It leaves out these parts:

- extra/undo, since a bout already keeps its plays for the commentary and the save, and undoing from
  those works after a reload too.
- Tooltips, which would cover the neighboring marks. A line under the pool describes each move.
- Toasts, since the commentary keeps its news for as long as the bout lasts.
