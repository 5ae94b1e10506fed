# Notes

## Rules that must always hold
1. No bag vanishes or doubles. Each is in exactly one place: waiting, stored, circling, loaded or missed.
2. A lane only empties whole, and its bags leave in the order they entered it.
3. I'm told of a flight change before it takes effect, and it never makes a flight close earlier, or an open flight early again.
4. A bag that reaches the sorter is loaded if its flight is open, and never otherwise. No bag is missed while its flight could still take it.
5. What the screen says will become of a bag does, unless a new delay to its flight is announced first.
6. I always have a move until the shift ends, and every shift does end, whatever I do. Loaded and missed then add up to all of its planned bags, in the score and for each flight, even if I clocked off.
7. A refused move, a look at the overview or the debrief, resizing, and answering no each cost no turn, and change nothing in any shift.
8. The future stays hidden. The overview gives away no bag beyond the preview and no delay that hasn't been announced, and Marijke learns of no coming bag, flight time or delay before the screen shows it to me.
9. The overview shows each waiting and each circling bag exactly once, in its true order, and never disagrees with the main screen. It fits 80 by 24 with every flight and bag of the largest shift.
10. On every screen and at any size, a capital letter does what its small letter does, and q alone never ends a shift that's under way.
11. Clocking off never gives me a better score than I could have got by playing on.
12. The debrief shows each turn exactly as it really stood, and both shifts end on their scores in the results.
13. Marijke "would have done the same" exactly when her move and mine differ at most in which of two identical lanes they use. Lanes are identical if they hold bags for the same flights in the same order, or are both empty.
14. If I take over and make the same moves again, the shift ends exactly as it did.
15. No practice changes or loses my first try's score or any of its turns, until I start a new shift or go to the menu. Practice never passes for a first try.

## Other rules
- A turn is five minutes on the clock, which starts at 05:00. A flight is open for nine turns, unless a delay holds it open.
- A stored bag stays in its lane when its flight closes. It counts as missed when it reaches the sorter, or when the shift ends.
- The waiting belt and the loop have no limit.
- The board lists the ten flights that close first, and counts the rest. News of a delay takes the place of that count, and is shown even if its flight isn't listed.
- Leaving a shift for the menu moves on to the next seed, as leaving its results does. The seed after the largest is 0.
- Esc and another key within 50 ms are read as Alt and that key, and do nothing.
- During a shift, v opens the overview only from the main screen. Answering no to "Abandon this shift?" goes back to the main screen, even if q was pressed in the overview or the help.
- On a terminal that's too small, the game waits, and only q and the answers y, n and Esc work. The question stays up when the terminal grows or shrinks.
- After I clock off, the clock on the results' top line shows the shift's end.
- On the turn that I clocked off, the debrief says what Marijke would have done instead. It shows the later turns too, but with no move of mine and no advice.
- In the debrief and in practice, the top line says so in place of the game's name. The debrief of a practice calls it "your practice", and that of my first try "your shift".
- In the debrief's overview, only Esc, v and q work.
- The debrief says why x or Enter did nothing until I press an arrow, Tab, or the other of those two keys.
