# Notes

## Open questions about the spec
None.

## Rules that must always hold
1. Every plank is in exactly one place, and no berth holds two.
2. A plank stays the plank that it was. It never vanishes, changes its paint or turns from new to
   original.
3. Each judge goes by their own published test, and by nothing else.
4. A section that keeps its old neighbors counts wherever in the dock it's rebuilt.
5. The rival plays by my rules. It can't touch my hull or my rack, or see what's coming.
6. A move that's refused costs me nothing.
7. There's always a move to make, and after the last turn each judge explains their choice.
8. In a match, each judge goes only by their own counts, and each ship counts once, for whoever
   built it.
9. Every rule of a contest holds in both legs of a match.
10. With the same seed and moves, a single contest plays out as it did before there were matches.
11. Once I've given up, no plank moves, and the rival wins.
12. Being asked whether I give up, and going back, changes nothing.
13. No key makes my move before I've been shown the rival's. README.md gives the limit of this.
14. Until a match's result, q alone never ends it, whatever the window's size.

## Other rules that a user would notice
- A section counts whether it's rebuilt mirrored, turned or bent: the top row, ABCDE, still counts
  five as a zigzag.
- An original plank with no old neighbor is a section of one. A new plank is never part of a
  section, and doesn't bridge a gap in one.
- Nobody can pass, and a plank in a hull can't be moved to another berth except by way of the heap.
- Only a plank that has been in the repair dock's hull from the start can rot. Each time a rotten
  one is replaced, another rots if any such plank is left, and once 11 are replaced the rest are
  left alone.
- The mill saws a plank of a random paint whenever one is taken, and both docks share it.
- The plank that I've picked stays picked while the rival moves. If it takes that one, the first
  plank at the mill is picked instead.
- If the heap or a rack has too many planks for its row, the screen shows a stretch of them,
  including the chosen one, and counts the rest. Nothing scrolls the heap or the rival's rack.
- The repair dock moves first in each round. The contest waits while the rules are open, or while
  the window is too small.
- The rival's move waits until the keys that I've already pressed have been dealt with. A held key
  doesn't delay it, but an unbroken stream of about a thousand a second does.
- The plank that the rival has just laid is marked until I move, and its line names the berth. A
  refused move leaves the mark. A hearing has a mark or a line only if the rival's move ended that
  contest or leg, so never after I give up, and the final hearing has neither.
- A line feed, which is also Ctrl-J, works wherever Enter does. One that comes within 5 ms of a
  carriage return, with no key between, is part of that Enter.
- The choice between a single contest and a match lasts until I change it or quit.
- Both legs of a match open with the same ship, rot and mill. After that the mill and the rot are
  drawn afresh, and only the counts carry over. The same seed and moves give the same match.
- Only n goes on from a leg's result, or from the match's. Who won a leg counts for nothing, unless
  I gave it up.
- The second leg shows each judge's totals, what my move would do to them, and who leads, both with
  each judge and in votes. To make room, each judge's test is cut to one word there.
- In a match, the journeyman and the master play for the totals, even at the cost of a leg. With the
  match's last move they win if any legal move would, and otherwise draw if any would.
- From a match's start until its result, q asks first. That's the final hearing's result, or that
  of a leg that I gave up.
- During play, on either turn, g asks whether I give up. It does nothing on the title screen, in the
  rules, at a hearing or in a window that's too small. The rival never gives up.
- The contest waits at either question, and only a small y agrees. Any other key, even Ctrl-Z, goes
  back and does nothing else, and a paste is ignored. Ctrl-C quits at once.
- A window that's too small shows as much of q's question as fits, and takes its answer. The
  question about giving up waits unseen there, so y never gives up. In a match, q then asks its own
  question in place of that one.
- Giving up leads straight to the hearing, with the ships as they stand. Its result names the round
  that the screen was showing, and gives the votes and whom they favor. n then returns to the title,
  with the same choices.
- Giving up either leg gives up the match. That leg's hearing goes by its own counts, not by the
  totals, and nothing follows it.
