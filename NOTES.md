# Notes

## Open questions about the spec
None.

## Rules that must always hold
These hold in a single contest and in both legs of a match.
1. Every plank is in exactly one place, and no berth holds two.
2. A plank stays the plank that it was. It never vanishes, changes its paint or turns from new to
   original.
3. Each judge goes by their own published test, and by nothing else. In a match they add up only
   their own counts, and each ship counts once, for whoever built it.
4. A section that keeps its old neighbors counts wherever in the dock it's rebuilt.
5. The rival plays by my rules. It can't touch my hull or my rack, or see what's coming.
6. A move that's refused costs me nothing, and nor does going back from a question.
7. There's always a move to make, and after the last turn each judge explains their choice.
8. Once I've given up, no plank moves, and the rival wins.
9. No key makes my move before I've been shown the rival's. README.md gives the limit of this.
10. Until a match's result, q alone never ends it, whatever the window's size.

## Other rules that a user would notice
**Planks**
- A section counts even if it's bent: the top row, ABCDE, still counts five as a zigzag.
- An original plank with no old neighbor is a section of one. A new plank is never part of a
  section, and doesn't bridge a gap in one.
- Nobody can pass, and a plank in a hull can't be moved to another berth except by way of the heap.
- The mill saws a plank of a random paint whenever one is taken, and both docks share it.

**The rival's turn**
- The rival pauses for 0.6 seconds before it moves. The contest waits while the rules or a question
  are open, or the window is too small, and then that pause starts again.
- The rival's move waits until the keys that I've already pressed have been dealt with. A held key
  doesn't delay it, but an unbroken stream of about a thousand a second does.
- If the rival takes the plank that I've picked, the first plank at the mill is picked instead.

**Screens**
- If the heap or a rack has too many planks for its row, the screen shows a stretch of them,
  including the chosen one, and counts the rest. Nothing scrolls the heap or the rival's rack.
- The second leg shows who leads both with each judge and in votes. To make room, each judge's test
  is cut to one word there.
- After I give up, the result names the round that the screen was showing, and gives the votes and
  whom they favor. That hearing has no line or mark for the rival's move, and nor has the final one.

**Keys**
- A line feed, which is also Ctrl-J, works wherever Enter does. One that comes within 5 ms of a
  carriage return, with no key between, is part of that Enter.
- The choice between a single contest and a match lasts until I change it or quit.
- Only n goes on from a result.
- g does nothing on the title screen, in the rules, at a hearing or in a window that's too small.
- At either question only a small y agrees. Any other key, even Ctrl-Z, goes back and does nothing
  else, and a paste is ignored. Ctrl-C quits at once.
- A window that's too small shows as much of q's question as fits, and takes its answer. The
  question about giving up waits unseen there, so y never gives up. In a match, q then asks its own
  question in place of that one.
- If I give up a leg, that leg's result is the match's, so q then quits at once.
