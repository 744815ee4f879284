# Which Is the Real Ship

This is a game for the terminal, about what makes a ship the same ship. An old ship is being
repaired in one dock while her discarded planks are assembled in another. You run one dock, and the
computer runs the other as your rival. After 14 rounds, three judges who disagree about such things
each explain which vessel is the real one.

## Running it
You need the Stet toolchain, and a terminal of at least 80 columns by 24 rows. Build the program
and start it from this folder:

    stet build
    tmp/main

Each run deals different ships. If you give it a seed, as in `tmp/main --seed 5`, the same moves
always give the same contests. Press ? for the rules and what the marks mean, or q to quit. Nothing
is saved.

## Playing a contest
On the title screen, Tab chooses your rival. The apprentice is the weakest, the journeyman is better
and the master is the best. Then press 1 to run the repair dock, or 2 to run the rebuilding dock.

Each dock has a hull with 15 berths, which are the places for its planks, and a rack for planks that
it has salvaged. The berths run from a to o, along each row from the top left. Both docks get new
planks from the mill, and whatever leaves a hull goes on the heap.

In each round the repair dock makes one move, and then the rebuilding dock makes one.

| Move | What it does |
|-|-|
| Replace | You swap a plank in your hull for one of the two new ones at the mill. |
| Fit | You lay a plank from your rack in any berth that isn't rotten, or one from the mill in an empty berth. |
| Salvage | You haul the whole heap to your rack. |

To replace or fit a plank, pick it with Tab, pick the berth with the arrows (or h, j, k and l), and
lay it with Enter or Space. To salvage, press s.

The repair dock has to replace 11 rotten planks with new ones, and chooses among up to three at a
time. That leaves it three spare turns, in which it can snatch the heap or mend its paint. So the
rebuilder has to judge how long to let the heap grow.

Each judge counts something different in the two hulls. The screen shows how laying a plank would
change the counts before you lay it.

| Judge | What they count |
|-|-|
| Dame Oakum | The original planks. |
| Bosun Tenon | The planks in the largest section, wherever it lies. Two planks are joined if they touch now and touched on the original ship. |
| Dr. Plumb | The berths whose paint matches the original ship's. |

After the last round comes the hearing, where Enter brings on each judge and then the result. Each
judge votes for the higher count, or abstains if the counts are level. The ship with more votes wins
the old name and a pennant, and equal votes make a draw. Then n returns to the title screen.

### An example
Run `tmp/main --seed 5`, and press these keys. Wait for your rival to move after each of your moves.

1. Press 1 to run the repair dock. Planks G, J and M are rotten, so they have a ! on each side.
   The screen says:

       Enter to replace original white J with new white 1.

2. Press Enter. Plank J goes on the heap, your rival moves, and the screen says:

       You replaced original white J with new white 1.
       Your rival fitted new gold 3 at berth j.
       Enter to replace new white 1 with new blue 2.

3. Press s to spend a spare turn on taking J before your rival can. The screen says:

       You salvaged original white J from the heap.
       Your rival fitted new green 4 at berth i.
       Enter to fit original white J in place of new white 1.

### Giving up
Press g during play, on your turn or the rival's. It asks first, and the contest waits. A small y
gives up, and any other key goes back. The judges then speak about the ships as they stand, each by
their own test as always. However they vote, the rival wins, and its ship gets the old name and the
pennant. Then n returns to the title screen, with the same rival chosen. The rival never gives up.

## Playing a match
A match is two contests, called legs, against the same rival, and you swap docks for the second.
Press m on the title screen to switch between a single contest and a match, and then press 1 or 2
for your first dock. In the rules, Tab turns to a page about matches.

Both legs open with the same ship, the same rotten planks and the same two planks at the mill. After
that the mill and the rot are drawn afresh, and only the counts carry over. Each leg has its own
hearing, and then n goes on.

A judge's total for you is their count for your first ship plus their count for your second, and
likewise for the rival. The second leg shows the totals, who leads and what your move would do. At
the final hearing each judge votes for the higher total, or abstains. Whoever has more votes wins
the match, and equal votes draw it. Who won a leg counts for nothing, so the journeyman and the
master play for the totals, even at the cost of a leg.

Giving up in either leg gives up the whole match. That leg has its hearing, and nothing follows it.
Its result gives that leg's own votes, and then says that the rival wins the match.

Until a match's result, q asks first, even in a window that's too small to play in. A small y quits,
and any other key goes back.

## Fine points
The plank that the rival has just laid has ◤ ◥ ◣ ◢ at its corners until you move, and the rival's
line names the berth. If the rival's move ends a contest or a leg, its line and its mark stay all
through that hearing.

A key that you press while the screen says that the rival is thinking counts as pressed on its turn,
however long it thinks. So Enter, Space and s do nothing, and g asks before its move is made. Once
that move is on the screen, your keys act at once. There's one limit: the program can't tell when
your terminal shows a screen. A key that you press while the move is on its way there counts as
pressed after it. That instant is about a millisecond, plus any lag of your terminal or connection.

## What's proved
Here "proved" means that a rule is written in the code as a claim, and that `stet prove` has checked
by logic that it holds for every possible deal and move, where a test tries only some.

The proofs stop at the state of a contest or a match, and say nothing of keys or screens. They take
the numbers in the rules, such as 14 rounds and 11 planks, from the code, and assume that Stet's
libraries work as documented. Indexes and arithmetic outside the moves, the judges' counts and the
rival are checked at run time where they aren't proved.

**Planks**
- A contest begins with the whole ship in the repair dock, and the mill always has two planks.
- Every plank has exactly one place, and no berth holds two. The hulls that the judges are given
  hold just the planks that are there, and the lists of the mill, the heap and the racks have each
  of their planks once.
- No move loses a plank or changes its paint, and new planks appear only at the mill. A move puts
  each plank where the rules say, never touches the other dock's hull or rack, and is recorded as
  it happened.

**Moves**
- The docks take turns. While a contest is on, every legal move is accepted, and no other. A refused
  move changes nothing in the contest, and the reason for refusing it is true.
- There's a legal move on every turn. If a contest is played to the end, the repair dock makes all
  11 repairs. Only a new plank in one of its rotten berths counts as a repair.
- Only a plank that has never left its berth can rot. It stays rotten until it's replaced or the
  repairs are done. While repairs are owed, three planks are rotten, unless fewer than three are
  left that could rot.

**Judges**
- Each judge's count is the one in the table, and they vote for a dock just when its count is
  higher. The planks that they point to are the ones that they counted. Counting the votes always
  ends, and never crashes.
- Two planks are joined just when they touch now and touched on the original ship. No section is
  larger than the one that's counted, and a section counts in full wherever it's shifted, and
  however it's turned or mirrored.

**Matches**
- All of the above holds in both legs. They open alike, with the docks swapped and the same rival,
  and no move changes the counts that were carried over.
- A judge's total for each of you is their count for the ship that you built in the first leg, plus
  their count for yours in the second. Those are the totals that the final hearing is given.
- At the final hearing, each judge votes for the higher total or abstains if they're level, whatever
  the other judges count and whoever won a leg. Counting those votes always ends, and never crashes.
- If you and the rival get the same counts in the repair dock, and the same in the rebuilding dock,
  every judge abstains at the final hearing.

**Giving up**
- Giving up leaves the ships as they stand. After it no plank in that contest moves, and it can't be
  taken back. No move, yours or the rival's, counts as giving up.
- The rival is then the winner, whatever the votes.
- In a match, no further leg or final hearing follows.

**The rival**
- The rival always finds a legal move, and makes just that one, in its own dock, by the same rules
  as you.
- It makes the same move however early it decides on it, and deciding moves no plank.
- So long as the plank that you've picked is still in your reach, the rival's move leaves it picked,
  and leaves your cursor where it was.
- Its choice depends only on how the contest stands, which leg it is, the first leg's counts, its
  skill and its own luck. It never reads the luck that decides the mill and the rot, and its
  thinking uses none of that up.
- When the journeyman or the master has a match's last move, it wins if any legal move would, and
  otherwise draws if any would.

## What's only tested
`stet test --scripts` runs the tests, which cover these things too.
- **What's shown.** On every turn of random contests, the tests read the screen and compare each
  plank, joint, mark, score, total and preview with the contest. They do the same for each stage of
  80 hearings, in which every judge votes both ways and abstains, and of final hearings with random
  counts. That's the text alone. Of the colors, they check that no two paints share one, and that
  the planks and banners can be read on both a black and a white terminal.
- **The rival's last move.** A hearing has that move's line and mark just when it ended the contest,
  and they hide nothing.
- **The rest of a match.** A match goes from leg to leg to the final hearing, and the second leg's
  mill and rot are drawn afresh. The rival plays for the totals before its last move, and q asks
  first in a window of any size.
- **The rest of giving up.** The game asks first, the contest waits, only y gives up, and going back
  changes nothing. The tests also give up on every turn of a sample of contests, while ahead, level
  and behind, and check each speech, the votes, the result line and the pennant.
- **When a key counts.** The tests press keys at random moments in whole contests, and while the
  built program is thinking, and check that each counts on the turn that the screen was showing.
- **Seeds.** The same seed and moves give the same play. Twelve recorded contests are played again
  and compared, and so is the example above.
- **The rest of the rival's blindness.** Its luck is separate from the contest's, and how the
  contest stands doesn't settle which paint is sawn or which plank rots next.
- **Previews and paint.** A preview shows what the move then does, and the original ship has three
  planks of each paint.
- **Everything else.** The keys, the wording, the pauses, how well the rival plays and putting the
  terminal back are only tested.

## The files
These are in src/, apart from the last. A file such as game.tests has the tests of game.stet.

| Files | What they have |
|-|-|
| ship, game, rot | Planks and hulls, the moves, and the rot |
| judges, section | The judges' three tests and their votes |
| totals | A match's totals and votes |
| rival | How the computer chooses a move |
| app | The state of the whole program, from one scene to the next |
| bout, rivals_turn, bout_claims | One contest or leg as the player meets it, the steps of the rival's turn, and the terms and lemmas for their claims |
| hearing | How far a hearing has got, and what follows its result |
| view, main | The keys and timers, and running on the terminal |
| pages, yard, verdict | The title screen, the rules and the questions; the screen during play; and a contest's hearing |
| finale | A match's final hearing and its screen |
| layout, docks, speeches, picture, words | What the screens share: their size and styles, the two docks, the judges' speeches, the pictures of ships, and wording |
| helpers.tests, reader.tests, eye.tests | What the tests share, including a reader of screens and a measure of contrast |
| view_tests/ | Tests that press keys in the whole program, with a file for each subject, and their helpers in player.tests |
| test/run.stet | A script that plays the built program on a terminal |
