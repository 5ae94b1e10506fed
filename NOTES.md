# Notes

## Open questions
None.

## Rules that must always hold
1. No bag vanishes or doubles. Each is in exactly one place: waiting, stored, circling, loaded or missed.
2. A lane only empties whole, and its bags leave in the order they entered it.
3. I'm told of a flight change before it takes effect, and it never makes a flight close earlier, or an open flight early again.
4. A bag that reaches the sorter is loaded if its flight is open, and never otherwise. No bag is missed while its flight could still take it.
5. A move that's refused costs me nothing, and I always have a move until the shift ends.
6. What the screen says will become of a bag does, unless a new delay to its flight is announced first.
7. Every shift ends, whatever I do, with each planned bag loaded or missed.
8. Marijke learns of no coming bag, flight time or delay before the screen shows it to me.
9. The overview shows each waiting and each circling bag exactly once, in its true order, and never disagrees with the main screen. It fits 80 by 24 with every flight and bag of the largest shift.
10. The overview gives away no bag beyond the preview, and no delay that hasn't been announced.
11. Looking at the overview, resizing, or answering no costs no turn and changes nothing in the shift.
12. The key q or Q alone never ends a shift that's under way, at any size.
13. The debrief shows each turn exactly as it really stood, and both shifts end on their scores in the results. Looking changes neither.
14. If I take over and make the same moves again, the shift ends exactly as it did.
15. No practice changes or loses my first try's score or any of its turns, until I start a new shift or go to the menu. Practice never passes for a first try.
16. After I clock off, loaded and missed add up to all of the shift's bags, in the score and for each flight.
17. Clocking off never gives me a better score than I could have got by playing on.
18. Marijke "would have done the same" exactly when her move and mine differ at most in which of two identical lanes they use. Lanes are identical if they hold bags for the same flights in the same order, or are both empty.
19. A capital letter always does what its small letter does, on every screen and at any size.

## Other rules
- A turn is five minutes on the clock, which starts at 05:00. A flight is open for nine turns, unless a delay holds it open.
- A delay moves a flight's opening and its closing. If the flight opens before the delay takes effect, it stays open, and only its closing moves.
- The preview shows each bag's code as the board does, dark on its flight's color.
- A bag in the preview isn't waiting yet. It exists from the turn that it checks in.
- A waiting bag can't go straight to its flight, even an open one.
- A stored bag stays in its lane when its flight closes. It counts as missed when it reaches the sorter, or when the shift ends.
- The waiting belt and the loop have no limit. A bag that comes back queues behind those that are waiting, and ahead of the next turn's arrivals.
- A shift ends once every bag has checked in and the flights of all that are left have closed, even if they were past saving sooner. Any that are left in lanes or on the loop are missed.
- The board lists the ten flights that close first, and counts the rest. News of a delay takes the place of that count, and is shown even if its flight isn't listed.
- Replaying a shift keeps its seed, and going back to the menu moves on to the next seed.
- Esc and another key within 50 ms are read as Alt and that key, and do nothing.
- During a shift, v opens the overview only from the main screen. Answering no to "Abandon this shift?" goes back to the main screen, even if q was pressed in the overview or the help.
- On a terminal that's too small, the game waits, and only q and its answers work. During a shift q asks first: y quits, and n or Esc withdraws the question, but m and e aren't offered. On the menu, the results or the debrief, q quits at once.
- The question stays up when the terminal grows or shrinks.
- Once I clock off, the shift runs to its end as if I had waited on every turn. So the sorter still takes the bags that are on the loop, as rules 4 and 6 require, and the clock on the results' top line shows the shift's end.
- The debrief shows the turns after I clocked off too, but with no move of mine and no advice, and I can't take over there. On the turn that I clocked off, it says what Marijke would have done instead.
- In the debrief and in practice, the top line says so in place of the game's name. The debrief of a practice calls it "your practice", and that of my first try "your shift", even after practice.
- In the debrief's overview, only Esc, v and q work.
- The debrief says why x or Enter did nothing until I move to another turn or shift.
- Past the end of the shorter shift, Right, Down and Tab still count turns by the longer one. The shorter one stays at its end, where it still names the flights that closed on its last turn.
