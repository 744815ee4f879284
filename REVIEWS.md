# Reviews

## 2027-01-07, after giving up was added (f4ebab1)
**No bug found.**

### What I tried
All of it was on the built program, through a terminal.
- 120 random contests and matches, with the rival and the dock drawn at random. 77 were given up,
  in either leg, ahead or behind. A separate model read the screen, and checked that each plank was
  in one place, and each count, total, speech, vote, result and pennant. The random player lost
  every contest that it played out, so I saw no win or draw.
- Each of those again, with g and a key that goes back on either turn. They played out alike.
- 38 keys and sequences at the question, including Alt-y, Ctrl-Z, a paste and invalid text.
- Giving up 400 times in a row in bursts of keys, and pressing g just as the rival moves.
- Windows from 1 by 1 to 500 by 200 at the question, and Ctrl-C, signals and a hangup there.
- Overfull heaps and racks, bad seeds, and no terminal.

### For the owner to decide
1. **Giving up while ahead gives the pennant to a ship that no judge chose.** With `--seed 5`, press
   1, g and y. Every judge finds for your ship, 15 against 0, and then the rival's empty hull is
   flagged THE REAL SHIP. This is the open question in NOTES.md.
2. **A second leg that's given up shows its own votes as if they were the match's.** With
   `--seed 5`, press m and 2, and Enter on every turn of the first leg. In the second, lay the plank
   that's already picked at g, j, l, h, e, c and a. The screen says "Your rival leads, 1 to 0." Give
   up, and it says "Your rival wins the match, despite 3 to 0 for you", as if you had thrown away a
   lead. The ticket asks for that leg's hearing, but the line could say whose votes they are.
3. **In a window that's too small, q ends a match without asking.** Start one, narrow the window to
   79 columns and press q. NOTES.md allows this, and the screen offers q, but it doesn't warn that
   the match will be lost, and README.md says that q asks first.
4. **g can come too late while the screen still says "Your rival is thinking…".** In about the last
   tenth of a second of the master's turn, its move is made first, and then the question is asked.
   The hearing then includes a move that you had no time to see. Nothing moves after the question.

## 2027-01-07, a second look, at contests that are played out (c21465b)
**No bug found.** The four points above still stand, since no code has changed.

### What I tried
All of it was on the built program, through a terminal.
- 180 single contests and 360 matches, against each rival and from each dock, with a player that
  tries to win. Of those 900 contests and legs it won 89 and drew 159, and of the matches it won 7
  and drew 17. A separate model checked over 11,000 previews of counts and totals, the mark on the
  rival's plank, the planks that each judge grays out, and each speech, result and pennant.
- The last move of the journeyman or the master, against every legal move, in 120 matches. README.md
  says that this is partly only tested. The move decided the result in 40, and none was better.
- Spending all three spare turns on sound planks, so that the rot runs short, and salvaging on every
  turn against the master. With 13 planks on my rack, its turns still took under a second.
- Resizing on every turn of a contest, and at each stage of its hearing, with the rules open too.
- Ctrl-Z during the rival's turn, a resize while suspended, and then `bg` and `fg`.
- Terminals with 256 colors, 16 and none, other locales, and a terminal that reports no size.
- Other encodings of the keys, stray mouse reports, and keys held down while the rival thinks.
- Sitting idle, which uses no processor time, and 300 contests started in one run, in about 4 MB.

### For the owner to decide
1. **Enter can take your turn while the screen still says "Your rival is thinking…".** With
   `--seed 5`, press Tab and 2, and then Enter 0.65 seconds later. New white 1 is laid at berth a,
   before you've seen the master's move, and there's no undo. An Enter a tenth of a second earlier
   is ignored. It's the same moment as in point 4 above, but here it costs a move.
2. **When you repair, the rival's last move is never shown as a move.** The hearing opens as soon as
   it's made, with no mark and no line, so you have to remember the hull to see what changed. That
   move decided a third of the 120 matches above. NOTES.md says that a hearing has no mark.
