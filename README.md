# Pompoms at Low Tide

A tactics game for one or two players. Each side has three boxer crabs, which steal and split
anemones in a tide pool that's draining away. The side that's left empty-clawed loses. A bout is
fought to the finish, or to a bell after round 12, when the side that holds more wins. Against
the computer, you may take either side.

    stet run --watch    # serves the page, and prints its address
    stet prove          # proves the claims
    stet test           # runs the tests, some of them in Chromium
    stet release        # writes the site to site/dist

It's HTML and SVG, written in Stet, and needs Node 22.15 or later to build. Stet's pages are
experimental, and this one has only been tried in Chromium.

## Playing

Press one of your crabs, and then a circle to scuttle, an arrow to pivot or a ringed rival to steal.
Beside the pool are the crab's quickest flanks of up to five moves: point at one to see its route,
or press its button to take the next step.

When a plan's button makes a turn's first move, and that isn't the theft, it stays where it was and
gets no smaller until the next play. Rows that no longer fit above it go below it. A double click on
a plan's button makes one move, and so do two taps within half a second.

No crab or other mark covers an arrow, and a press on any part of one makes its pivot. At the shore's
east and west tips, a phone's screen cuts some off. "Steal!" lies on the victim's back, clear of its
sizes. A press on a crab's body, anemone or name never pivots, unless an arrow is drawn there. It
selects the crab if that's yours to move, steals if it's ringed, and otherwise does nothing. Over
bare ground, a mark can be pressed from a little way off.

A plan is worked out as it would be played. The thief makes every move of its side, starting with
those left in this turn, the rival ends its turns without moving, and the tide acts on both. Its
sizes are those of each moment. It's the quickest way, and then the richest, with only scuttles,
pivots and drops before the theft. It ends at the theft, so the thief may be robbed or wither after.

"In danger" lists the thefts that your side would be open to if its turn ended now, and each crab
whose last anemone the sun would take. Each of those crabs has a "!". If the tide would change a
prize's size, its warning says so.

A move is red and dashed when it has one of three dangers, were the turn to end after it. Its
preview gives the first that applies, and of those thefts, the one with the biggest prize.

1. The sun would take that crab's last anemone. A move that wins the bout comes before the sun.
2. The rival could rob that crab.
3. The rival could rob a teammate who is safe if the turn ends now.

A finger's first tap on a red mark or button shows its preview and "Tap again to do it", and a second
tap on the same one makes the move. A tap anywhere else cancels that, and does what it usually does.
Scrolling doesn't cancel it.

In a bout to the bell, no plan needs a move after the bell, and no theft is warned of in the last
turn. The sun's warnings stay, even for the side that would win the count. In round 12, each preview
ends with the totals that the bell would find if nobody moved after that move, unless a side would be
empty-clawed first.

There are seven short lessons, three computer rivals, four pools, hints and undo. A bout is kept
over a reload. Only one is saved: if several tabs are open, each plays its own, and the last to
change is kept. The New bout dialog says when it would replace a bout that has begun and isn't over,
even one that's waiting behind the lessons. It warns only of its own tab's bout, and not of one that
another tab has saved.

Lesson 5 is passed only by a turn that splits and ends out of danger. Its hint is Split for as long as
that can be played, and a safe turn without one is told to split.

## Rules

- A turn is two moves, by any of your crabs: scuttle one or two cells sideways, pivot, steal, split
  or drop.
- A claw holds one anemone at most, and covers two of the six neighboring cells. Nothing covers the
  two behind.
- A thief needs a free claw, and an anemone that faces its victim and is bigger than the one facing
  back. It takes that one. If none faces back, it takes the victim's biggest, whatever its size, or
  the left one of two that are equal.
- A split halves a lone anemone, and keeps the total size exactly. In the water, each half regrows
  by 1 in every even round, up to the size that the anemone began the bout with.
- A crab with no anemone is out, and a side with none loses.

Two rules go beyond SPEC.md, since without them claws only fill up and nobody can be emptied.

- A crab with two anemones may drop one, to free a claw.
- The pool loses rings as the tide goes out. An anemone on dry sand shrinks by 1 as its side's turn
  ends.

There are two kinds of bout, each with any rival and pool.

- **To the finish.** The pool loses a ring every three rounds, until it's dry, and the bout goes on
  until a side is empty-clawed. A first visit, the lessons and older saves are of this kind.
- **To the bell.** The pool loses a ring after round 2 and another after round 4, and the middle seven
  cells never dry. The bell rings once indigo's turn in round 12 has ended and the tide has acted on
  it. The side with the greater total size wins. If they're level, the side with more crabs left wins,
  and then coral, since indigo had the last move. A side that's left empty-clawed still loses at
  once, even in that last turn, and then no bell rings.

Rematch and a reload keep the kind, and undo takes the bell back. The New bout dialog starts on the
current bout's kind, which in a lesson is that of the bout that's waiting. A bout to the bell says so
in its opening commentary, and in rounds 1 to 4 the gauge adds "Bell after round 12" to its forecast.

Against the computer you may take either side, with any level, pool and kind. You move only your
side's crabs, and it moves only its own.

- Coral always moves first. When you're indigo, the computer opens the bout after its usual pause.
  The pool isn't turned round, and the score keeps coral on the left.
- Rematch and a reload keep your side. A first visit, older saves and the lessons give you coral.
- The New bout dialog starts on your side in the current bout, or in the one that's waiting behind a
  lesson, and on coral if that's between friends.
- Undo takes back your last play, and whatever the computer has done since. So it never takes back
  the computer's opening, and is disabled until you've played. That opening does begin the bout, so
  New bout warns of replacing it.

The computer, at every level, won't split a crab if that lets it be robbed next turn when it would
otherwise have been safe. The commentary says so when such a split had looked like its best turn. It
chooses a whole turn at once, and keeps to it over a reload. Hints give the Champion's turn a
move at a time, so someone who follows them keeps this rule too. Only lesson 5's Split is hinted
whatever the Champion would do. In a bout to the bell they all play for the count, and in the last
turn every level wins if any turn would.

## How the two kinds play

Each row is 400 bouts, 100 in each pool. Thefts and quiet last rounds are averages, and a bout's quiet
last rounds are those that follow the round of its last theft.

| Kind | Coral | Indigo | Wins | Thefts | Quiet last rounds | Ended by withering |
|-|-|-|-|-:|-:|-:|
| To the finish | Champion | Scrapper | 329 to 71 | 4.6 | 2.2 | 394 |
| To the finish | Scrapper | Champion | 121 to 279 | 4.2 | 2.7 | 390 |
| To the finish | Champion | Champion | 239 to 161 | 3.7 | 3.8 | 375 |
| To the finish | Scrapper | Scrapper | 219 to 181 | 5.2 | 1.9 | 395 |
| To the bell | Champion | Scrapper | 326 to 74 | 5.6 | 0.8 | 0 |
| To the bell | Scrapper | Champion | 162 to 238 | 6.1 | 0.8 | 0 |
| To the bell | Champion | Champion | 256 to 144 | 5.7 | 0.8 | 0 |
| To the bell | Scrapper | Scrapper | 259 to 141 | 6.7 | 0.5 | 0 |

To the bell, the Champion beats the Scrapper in 82% of bouts as coral, and in 60% as indigo. These
bouts have about 6 thefts against 4.4, and 0.7 quiet last rounds against 2.7, and every one of them
went to the count. Between equals, coral wins about 64% of them, against 57% to the finish.

`stet build slow/tournament.stet && tmp/tournament` measures all this again, in a few minutes.

## What's proved

These hold in both kinds of bout. They're about what the game works out, and not how the page shows
it: drawing the moves, plans and warnings, and turning a press into the right move, are only tested.
That the game never stops with an error is mostly only tested too.

- **One to a claw.** The type has no room for a second anemone, and a prize only goes into an empty
  claw.
- **Splitting** is possible exactly for a lone anemone of 2 or more. The halves add up to it, differ
  by 1 at most, and keep its full size. The larger stays in the claw that held it.
- **Theft.** Given a free claw and a neighbor with something to lose, a theft succeeds exactly when
  the thief's facing claw holds more than the victim's. No other claw or crab matters. It empties the
  claw that was beaten, or from an unguarded side, the one that holds more.
- **Moves** are accepted exactly when they're legal, and the page is given every legal move to offer,
  and no other. A scuttle only takes its crab one or two cells to the side that it names, and never
  onto or through a crab or a rock, or off the shore. A pivot only turns it. Only a theft touches
  another crab. Only a drop changes what the two sides hold between them, and it loses just the
  anemone that's named. A move that's refused changes nothing.
- **Turns.** A turn ends with its second move, or when its side gives up the rest, and a round ends
  with indigo's turn. No crab moves out of turn or after the end.
- **The tide** acts only as a turn ends, on each crab of that side and no other. It starts with the
  whole shore under water, and loses its rings when the bout's kind says. An anemone shrinks by 1 on
  dry sand, and in the water it grows by 1 in even rounds, up to its full size. A theft that wins
  ends the bout before the tide acts.
- **The bell** rings exactly when indigo's turn in round 12 of a bout to the bell has ended, and the
  tide has left both sides with something. No play changes a bout's kind.
- **Winning.** A bout is over exactly when a side holds nothing, and that side loses, or when the bell
  has rung, and the count decides as above. The winner never holds less than the loser. No play
  empties both sides. No bout outlasts round 17, and none to the bell outlasts round 12, however it's
  played, undone or loaded.
- **Sides.** Against the computer, your play is accepted exactly when it's legal and it's your side's
  turn, and the computer plays only in the other side's. So neither makes a move with the other's
  crab. No play or undo changes your side, and a lesson is always yours as coral. It isn't proved
  that the page has no other way to change the position.
- **Undo.** Each play is recorded, and undo goes back to just before the last that a person made. If
  no person has played, it changes nothing.
- **Plans.** Each can be played, through the tide, if the rival stands still, and takes the anemone
  that it names. No shorter run of that crab's scuttles, pivots and drops would rob that rival, and
  every rival that such a run could rob in five moves has a plan. Runs that split, end a turn early or
  rob someone else first aren't planned, though one of those can be quicker. No plan needs a move
  after the bell.
- **Warnings.** A crab is warned of a theft exactly when some turn of the rival's could rob it if its
  side did no more. That allows for the tide, and for two rivals working together. The thief and the
  prize that "In danger" names are only tested. It gives each thief's quickest theft, so the crab may
  stand to lose more. A crab is warned of the sun exactly when it's on dry sand in its side's turn,
  with nothing bigger than a 1. In the last turn before the bell no theft is warned of, and none makes
  a move red.
- **Red marks.** A move is red exactly when it has one of the three dangers under "Playing", and its
  preview gives the first that applies. If that's a theft, it can be played, and it has the biggest
  prize that one thief could take through that danger. A prize that only another theft would uncover
  isn't counted. A crab that's safe if the turn ends now is still safe if it ends after a move that
  isn't red.
- **The computer** chooses a whole, legal turn. If a crab splits in it and could then be robbed, it
  could also have been robbed after that turn without the split. This says nothing of the other
  crabs. That it ever splits, and that it goes on to play the turn that it chose, are only tested.
- **Lesson 5** isn't passed by a turn that has no split, or that leaves a crab open to a theft. That
  the page judges the turn that was played, and that the lesson can be passed, are only tested.

## What's only tested

- That the page draws the red marks, the alarms and the sun's warnings. Each is compared with playing
  on, for both sides, through a bout that lasts until the pool is dry, and one that reaches the bell.
- That a plan is the richest of the quickest, that its route is where the crab goes, that it stays the
  same plan as it's followed, and that a raid under "In danger" can be played. These are checked in
  generated positions of every round of both kinds, with plans of up to five moves. The proved rules
  about plans, warnings, red marks and the computer's splits are compared with a search there too.
- The totals that a preview gives in round 12, which are compared with playing on to the bell.
- The sizes that a plan's steps name, and a warning's reason for a prize that the tide changes.
- That the computer plays the turn that it chose, even over a reload, that it does split when that's
  safe, and how well it plays.
- That every level takes a win when it has one, and never loses in its own turn if it can help it.
  That's compared with a search, in endgames of every round of both kinds, and in crowded last turns.
- That the computer plays bouts to the finish as it did before there was a bell.
- That a bout starts with the kind and the side that were chosen, and keeps them over a rematch, a
  reload and the lessons, and that older saves open as coral.
- That the computer opens after its pause when you're indigo, and that the marks, the advice, the
  score and the card are then for indigo.
- That following the hints plays one turn of the Champion's.
- Which turns pass each lesson, of all that can be played, and that the hints lead to one while any
  is left.
- That a reload gives back the whole bout, that only a change to a bout replaces the save, and that
  the New bout dialog warns of an unfinished one.
- That each mark can be pressed to its corners, and that "Steal!" covers no size, with a victim on
  each side of the thief and facing each way. Presses on a neighbor's anemones and name are tried
  in the same way.
- That a plan's button stays put, as rows and warnings come and go, on a laptop and on a phone.
- That a double click on a mark, an order or a plan's button makes one play, and a double tap on a
  mark or a plan's button.
- That the keyboard previews each move as the pointer does, and that a held key makes one play.
- That a red move takes two taps of a finger, and what cancels the first. The tests' taps never come
  as a double click, so a second tap that's that quick isn't tested.
- The lessons, and everything else that the page says and draws.

## What's checked as it runs

- A starting position with two things in one cell is refused.
- A save is replayed through the rules, and only as far as it's legal.

## The code

The page is in site/src. The rules have no vars or views, and build up from hex, claws, crab and kind,
through theft, tide and board, to game. The planner, outlook and opponent search those rules, and
danger.stet decides what's red. reach.stet says what it means that a crab can be robbed, and
frontier.stet proves that the planner's search misses nothing. session.stet has the page's state, and
views/ draws it. There, pressable.stet takes the presses on the pool, and hold.stet keeps a plan's
button in place.

The page uses Stet's look, icons, dialog and shortcuts. It leaves out these parts:

- extra/undo, since a bout already keeps its plays for the commentary and the save, and undoing from
  those works after a reload too.
- Tooltips, which would cover the neighboring marks. A line under the pool describes each move.
- Toasts, since the commentary keeps its news for as long as the bout lasts.
