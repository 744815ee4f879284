# Notes

## Open questions about the spec
- **What keeps an "old neighbor"?** Two original planks are joined if they touch now, side by side
  or one above the other, and touched on the original ship. Which side they touch on doesn't
  matter, so a section that's rebuilt mirrored or turned counts as well as one that's moved. So
  does one that's bent: the top row, ABCDE, still counts five as a zigzag. The stricter reading is
  that a section has to keep its shape.
- **What if a judge's test is level?** That judge abstains, since any tie-break would be a second
  test. So a contest can be drawn.
- **Why would the repair dock give up a plank?** The spec doesn't say, and a dock that kept them all
  would always win. So planks rot, and it has to replace a set number of them.
- **Must every plank be in sight?** A heap or a rack that overflows its row is cut short, with a
  count of the rest. Tab scrolls my own rack, but nothing scrolls the heap or the rival's, though
  the rival knows what's in them. Showing them all would take a taller screen, or a key to scroll.

## Rules that must always hold
1. Every plank is in exactly one place, and no berth holds two.
2. A plank stays the plank that it was. It never vanishes, changes its paint or turns from new to
   original.
3. Each judge goes by their own published test, and by nothing else.
4. A section that keeps its old neighbors counts wherever in the dock it's rebuilt.
5. The rival plays by my rules. It can't touch my hull or my rack, or see what's coming.
6. A move that's refused costs me nothing.
7. There's always a move to make, and after the last turn each judge explains their choice.

## Other rules that a user would notice
- An original plank with no old neighbor is a section of one. A new plank is never part of a
  section, and doesn't bridge a gap in one.
- Nobody can pass, and a plank in a hull can't be moved to another berth except by way of the heap.
- Only a plank that has been in the repair dock's hull from the start can rot. Each time a rotten
  one is replaced, another rots if any such plank is left, and once 11 are replaced the rest are
  left alone.
- The mill saws a plank of a random paint whenever one is taken, and both docks share it.
- The plank that I've picked stays picked while the rival moves. If it takes that one, the first
  plank at the mill is picked instead.
- If the heap or a rack has too many planks for its row, the screen shows a stretch of them,
  including the chosen one, and counts the rest.
- The repair dock moves first in each round. The contest waits while the rules are open, or while
  the window is too small.
