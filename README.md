# Pompoms at Low Tide

This is a tactics game for one or two players. Each side has three boxer crabs, which steal and split
anemones in a tide pool that's draining away. The side that's left empty-clawed loses.

It's a web page of HTML and SVG, written in Stet. To start it, you need Stet and Node 22.15 or later.
Run this, and open the address that it prints:

    stet run --watch

## How to play

A turn is two moves. Press one of your crabs, and then a circle to scuttle sideways, an arrow to
pivot, or a ringed rival to steal. The other moves have buttons beside the pool, as do Undo and Hint.

A first visit gives you coral against the Hatchling, in the Narrows, to the finish. New bout offers
three computer rivals or a friend, four pools and two kinds of bout, in any combination. Lessons
teaches the game in seven short puzzles, and Rules lists the keyboard's shortcuts.

To see a theft, open the page for the first time and play both sides:

1. Press **New bout**, choose **A friend**, and press **Start**.
2. Pip is already selected, at the lower left. Press the arrow that points up and to his left. The
   commentary says "Pip pivots to face northwest."
3. Press the farther of his two circles: "Pip scuttles 2 northeast." That ends coral's turn.
4. Press **End turn**, so that indigo stands still.
5. Press the circle between Pip and Baron: "Pip scuttles 1 northeast."
6. Press **Steal!** on Baron: "Pip steals Baron’s 3 with a bigger 5." The score is now 18 to 12.

## Rules

Coral moves first, and a round ends with indigo's turn. A turn's two moves can go to any of your
crabs, and you may end it early.

A claw holds one anemone at most, and covers two of the six neighboring cells. Nothing covers the two
behind. A crab with no anemone is out, and a side with none loses at once.

### The moves

- **Scuttle.** A crab walks one or two cells to its left or right. It can't go onto or through a crab
  or a rock, or off the shore.
- **Pivot.** A crab turns on the spot, to face any other way.
- **Steal.** A thief needs a free claw, and an anemone that faces a neighboring rival and is bigger
  than the one facing back. It takes that one into its free claw. If none faces back, it takes the
  victim's biggest, whatever its size, or the left one of two that are equal.
- **Split.** A crab halves a lone anemone of 2 or more, and keeps the total size exactly. If the
  halves differ by 1, the larger stays in the claw that held it.
- **Drop.** A crab with two anemones lets one go, to free a claw.

### The tide

The whole shore starts under water, and the pool loses rings as the tide goes out. As a side's turn
ends, each of its anemones on dry sand shrinks by 1. In even rounds, each one in the water regrows by
1, up to the size that it began the bout with, which both halves of a split remember. A theft that
wins ends the bout before the tide acts.

Drops and the ebbing tide go beyond SPEC.md. Without them, claws only fill up and nobody is emptied.

### Two kinds of bout

- **To the finish.** The pool loses a ring every three rounds, until it's dry, and the bout goes on
  until a side is empty-clawed.
- **To the bell.** The pool loses a ring after round 2 and another after round 4, and the middle seven
  cells never dry. The bell rings once indigo's turn in round 12 has ended and the tide has acted on
  it, unless a side is empty-clawed by then. The greater total size wins. If that's level, the side
  with more crabs left wins, and then coral, since indigo had the last move. The opening commentary
  announces the bell, and in rounds 1 to 4 the gauge adds "Bell after round 12" to its forecast.

### The computer

You may take either side against the computer, and each of you moves only your own crabs. When you're
indigo, it opens the bout after its usual pause. The pool isn't turned round, and the score keeps
coral on the left.

It chooses a whole turn at once, and keeps to it over a reload. At every level, it won't split a crab
if that lets it be robbed next turn when it would otherwise have been safe. The commentary says so
when such a split had looked like its best turn. In a bout to the bell it plays for the count, and in
the last turn every level wins if any turn would.

### The lessons

A lesson is one turn, as coral, in a bout to the finish. Lesson 5 is passed only by a turn that splits
and ends out of danger, and a safe turn without a split is told to make one.

## Advice

**Hints** give the Champion's turn a move at a time, so they're as careful with splits as it is. Only
lesson 5 differs, where the hint is Split for as long as that can be played.

**Plans** are the selected crab's quickest flanks, of up to five moves. Point at one to see its route,
press its words to keep the route on the pool, or press its button to take its next step. A plan is
worked out as it would be played. The thief makes every move of its side, starting with those left in
this turn, the rival stands still, and the tide acts on both, so each step names the sizes of its
moment. It's the quickest way, and then the richest, with only scuttles, pivots and drops before the
theft. It never needs a move after the bell. It ends at the theft, so the thief may be robbed or
wither after.

**"In danger"** lists the thefts that your side would be open to if its turn ended now, and each crab
whose last anemone the sun would take. Each of those crabs has a "!". If the tide would change a
prize's size, its warning says so. No theft is warned of in the last turn before the bell, but the sun
still is, even to the side that would win the count.

**A move is red** and dashed when it has one of three dangers, were the turn to end after it. Point at
it, and its preview gives the first that applies, and of those thefts, the one with the biggest prize.

1. The sun would take that crab's last anemone. A move that wins the bout comes before the sun.
2. The rival could rob that crab.
3. The rival could rob a teammate who is safe if the turn ends now.

In round 12 of a bout to the bell, each preview ends with the totals that the bell would find if
nobody moved after that move, unless a side would be empty-clawed first.

## Undo, saves and new bouts

Undo takes back your last play, and whatever the computer or the bell has done since. So it never
takes back the computer's opening, and is disabled until you've played.

A reload keeps the whole bout, and Rematch keeps its rival, side, pool and kind. A save that's too old
to name a kind or a side opens to the finish, or as coral. If several tabs are open, each plays its
own bout, and only the last to change is saved.

The New bout dialog starts on the current bout's choices, and on coral if that's between friends. In a
lesson, it takes the kind and the side of the bout that's waiting. It warns when it would replace a
bout that has begun and isn't over, even one that's waiting. The computer's opening does begin a bout.

## Fine points of the controls

- A press on a crab's body, anemone or name selects the crab if it's yours to move, steals if it's
  ringed, and otherwise does nothing. "Steal!" lies on the victim's back, clear of its sizes.
- No crab or other mark covers an arrow, and a press on any part of one makes its pivot, even over a
  crab. Over bare ground, a mark can be pressed from a little way off.
- A finger's first tap on a red mark or button shows its preview and "Tap again to do it", and a
  second tap on the same one makes the move. A tap anywhere else cancels that, and does what it
  usually does. Scrolling doesn't cancel it.
- A double click or a held key on a move's mark or button makes one play. So do two taps on a plan's
  button within half a second.
- When a plan's button makes a turn's first move, and that isn't the theft, it stays where it was and
  gets no smaller until the next play or undo. Rows that no longer fit above it go below it.

## Known limits

- A phone cuts off some arrows at the shore's east and west tips.
- An arrow can cover part of a neighbor's name.
- On a phone held sideways, a lesson's briefing or a new bout's score can start out of sight, above.
- Taps a third of a second apart on different marks or crabs can be ignored.
- A plan's button makes a red move at one tap.
- "In danger" gives only each thief's quickest theft, so a crab may stand to lose more.
- New bout warns only of its own tab's bout, so it can replace another tab's save without a word.
- In a lesson, New bout starts on the Hatchling and the Narrows, whichever bout is waiting.
- With forced colors, New bout doesn't show which pool is chosen.
- When you're indigo, the computer's first move replaces the opening commentary after about a second.
- Stet's pages are experimental, and this one has only been tried in Chromium.

## What's proved

The proofs hold in both kinds of bout. They're about what the game works out, and not about how the
page shows it or turns a press into a move.

- **Moves** are accepted exactly when they're legal, and the page is given every legal move and no
  other. Each does just what the rules say, and one that's refused changes nothing. So no claw ever
  holds two anemones, a split keeps the total size, and only the facing claws decide a theft.
- **Turns, the tide, the bell and the winner** all follow the rules. No crab moves out of turn or
  after the end, no play empties both sides, and the winner never holds less than the loser. No bout
  outlasts round 17, and none to the bell outlasts round 12, however it's played, undone or loaded.
- **A bout keeps its kind and your side** through every play and undo, and its save records both.
  Against the computer, your play is accepted exactly when it's legal and it's your side's turn, and
  the computer plays only in its own. It isn't proved that the page has no other way to change the
  position.
- **Undo** goes back to just before the last play that a person made, or changes nothing if there's
  none.
- **Each plan** can be played before any bell, and takes the anemone that it names. No shorter run of
  that crab's scuttles, pivots and drops would rob that rival, and every rival that such a run could
  rob in five moves has a plan. A run that splits, ends a turn early or robs someone else first can be
  quicker.
- **A crab is warned** of a theft exactly when some turn of the rival's could rob it if its side did
  no more, even by two crabs working together. It's warned of the sun exactly when that would take its
  last anemone as the turn ends.
- **A move is red** exactly when it has one of the three dangers, and is given the first that applies.
  If that's a theft, it can be played, and no one thief could take a bigger prize through that danger.
  A prize that only another theft would uncover isn't counted. A crab that's safe if the turn ends now
  is still safe if it ends after a move that isn't red.
- **The computer** chooses a whole, legal turn, and keeps its rule about splits. That protects only
  the crab that splits.
- **Lesson 5** isn't passed by a turn that has no split, or that leaves a crab open to a theft. Any
  lesson is failed only if coral has lost, or has missed something that the lesson asks for.

The program also checks two things as it runs. It refuses a starting position with two things in one
cell, and it replays a save through the rules only as far as that's legal.

## What's only tested

- All that the page draws and says is only tested, and so is every control. A test's taps never count
  as a double click, so no test has a real double tap on Split, Drop or a red move.
- The red marks and alarms on the page are compared with a search, through a whole bout of each kind.
- Generated positions of every round check that a plan is the richest of the quickest, that its route
  is where the crab goes, and that it stays the same plan as it's followed. They also check that a
  raid under "In danger" can be played, with the thief and the prize that it names.
- Tests check the sizes that a plan's steps name, a warning's reason for a changed prize, and the
  totals that a preview gives in round 12.
- Tests check that the computer plays the turn that it chose, that it does split when that's safe, and
  that the hints follow the Champion. A search of endgames and last turns checks that every level
  takes a win, and never loses in its own turn if it can help it.
- Every turn of every lesson is tried, to check which ones pass, and that the hints lead to one while
  any is left.
- Tests check that a reload gives back the whole bout, that older saves open, that only a change to a
  bout replaces the save, and that New bout and Rematch start the bout that was chosen.
- That the game never stops with an error is mostly only tested, partly by random presses.

How well the computer plays is only measured. Each row below is 400 bouts, 100 in each pool. Thefts
are averages, as are the quiet rounds that follow a bout's last theft. Every bout to the bell went to
the count.

| Kind | Coral | Indigo | Wins | Thefts | Quiet last rounds | Ended by withering |
|-|-|-|-|-:|-:|-:|
| To the finish | Champion | Scrapper | 329 to 71 | 4.6 | 2.2 | 394 |
| To the finish | Scrapper | Champion | 121 to 279 | 4.2 | 2.7 | 390 |
| To the finish | Champion | Champion | 239 to 161 | 3.7 | 3.8 | 375 |
| To the finish | Scrapper | Scrapper | 219 to 181 | 5.2 | 1.9 | 395 |
| To the bell | Champion | Scrapper | 326 to 74 | 5.6 | 0.8 | 0 |
| To the bell | Scrapper | Champion | 162 to 238 | 6.1 | 0.8 | 0 |
| To the bell | Champion | Champion | 256 to 144 | 5.7 | 0.8 | 0 |
| To the bell | Scrapper | Scrapper | 259 to 141 | 6.7 | 0.5 | 0 |

## The code

    stet prove          # proves the claims
    stet test           # runs the tests, some of them in Chromium
    stet release        # writes the site to site/dist
    stet build slow/tournament.stet && tmp/tournament    # measures the table above, in minutes

The page is in site/src.

- **The rules** have no vars or views. They build up from hex, claws, crab and kind, through theft,
  tide and board, to game. setup.stet has all that's chosen for a bout, from the pools, the lessons
  and the computer's levels. bout.stet adds the history, and saved.stet has the format of a save.
- **The advice and the computer** are in planner, danger, outlook and opponent, which search those
  rules. reach.stet says what it means that a crab can be robbed, and frontier.stet proves that the
  planner's search misses nothing.
- **The page's state** is in session.stet. presses.stet decides whether a press makes its play, and
  keys.stet has the shortcuts.
- **The drawing** is in app.stet and views/, with its sentences in words.stet. In views/,
  pressable.stet finds which mark or crab was pressed, and hold.stet keeps a plan's button in place.
- **The tests** of a subject are beside its file, as lessons.tests is. bell.tests, sides.tests and
  hints.tests cover subjects that span several files. They share positions and plain searches in
  helpers.tests, and ways to work the page in page_helpers.tests.

The page uses Stet's look, icons, dialog and shortcuts. It leaves out extra/undo, since a bout already
keeps its plays, and undoing from those works after a reload too. It leaves out tooltips, which would
cover the neighboring marks, and toasts, since the commentary keeps its news for the whole bout.
