# Which Is the Real Ship

A plank-swapping contest for the terminal. An old ship is being repaired in one dock while her
discarded planks are assembled in another. You run one dock and the computer runs the other. After
14 rounds, three judges each explain which vessel is the real one.

    stet build
    tmp/main            # needs a terminal of at least 80 by 24
    tmp/main --seed 5   # the same keys then give the same contests

## How to play
Press 1 for the repair dock, or 2 for the rebuilding dock, which is a little easier. Tab chooses
among three rivals, and ? shows the rules and what the marks mean. Each turn is one move:

| Move | What it does | Keys |
|-|-|-|
| Replace | Swaps a plank in your hull for one of the two new ones at the mill | Tab picks the plank, the arrows (or h, j, k, l) pick the berth, and Enter or Space lays it |
| Fit | Lays a plank from your rack in any berth, or one from the mill in an empty berth | The same |
| Salvage | Hauls the whole heap to your rack | s |

Whatever leaves a hull goes on the heap. The repair dock has to replace 11 rotten planks with new
ones, and chooses among three at a time. That leaves it three spare turns, in which it can snatch
the heap or mend its paint. So the rebuilder has to judge how long to let the heap grow.

| Judge | Counts, in each hull |
|-|-|
| Dame Oakum | The original planks |
| Bosun Tenon | The planks in the largest section, wherever it lies. Two planks are joined if they touch now and touched on the original ship |
| Dr. Plumb | The berths whose paint matches the original ship's |

Each votes for the higher count, or abstains if they're level, and the most votes win. The screen
shows how a move would change the counts before you make it. q quits, and nothing is saved.

## What's proved
- Every plank has exactly one place, and no berth holds two. The hulls that the judges are given
  hold just the planks that are there.
- No move loses a plank or changes its paint, and new planks appear only at the mill. A move puts
  each plank where the rules say, and never touches the other dock's hull or rack.
- A refused move changes nothing in the contest. Until the last turn there's always a legal move,
  and by then the repair dock has replaced all that it owed.
- Each judge's count is the one in the table, and they vote for a dock just when its count is
  higher. No section is larger than the one that's counted, and a section that's shifted across or
  down the dock counts in full.

The section proofs take the short definition of a joint as given, which is tested against a plain
version. The rival's move is checked on every turn, by the same rules as yours. These are only
tested: the deal, which moves are refused, how the rot spreads, mirrored and turned sections, that
the rival can't foresee the mill or the rot, how well it plays, and the screens, keys and speeches.

## The files in src/
| Files | What they have |
|-|-|
| ship, game, rot | Planks and hulls, the moves, and the rot |
| judges, section | The three tests and the votes |
| rival | The computer's player |
| app, bout | The player's side of the program and of one contest |
| view, main | The keys, and running on the terminal |
| pages, yard, verdict, picture, words | The screens and their text |
