# Notes

## Open questions
- **Is a bag in the preview already "waiting"?** Here it isn't. A bag exists from the turn it checks in, and the preview only says what is due.
- **What happens to a stored bag when its flight closes?** Here it stays in its lane, since lanes only empty whole and in order. It counts as missed when it reaches the sorter, or when the shift ends.
- **Can a waiting bag go straight to an open flight?** Here it can't. The spec has the player place every arrival in a lane.
- **Is three turns' warning enough?** A bag can be on the loop for longer, so a delay can turn its ✓ into ↺ when it's too late to act. That happens to Marijke in about one May holiday in five. The warning could be longer, or a delay could spare bags that are circling.
- **Should every bag on the belt and the loop be shown?** Here the end of a belt of more than 11, or a loop of more than 7, is only counted, as in most May holidays. Marijke knows the order of those bags, and a player has to remember it. If seven check in at once, the player may never have seen it. Showing them all needs more rows.
- **Should the board list every flight that's in the preview?** In about one May holiday in 30, a coming bag is for a flight beyond the ten that are listed. It's on the board by the time the bag checks in. Listing all twelve would take the row for news.
- **Should q ask first on a terminal that's too small?** Here it quits at once, and the shift is lost. At full size it asks.

## Rules that must always hold
1. No bag vanishes or doubles. Each is in exactly one place: waiting, stored, circling, loaded or missed.
2. A lane only empties whole, and its bags leave in the order they entered it.
3. I'm told of a flight change before it takes effect, and it never makes a flight close earlier, or an open flight early again.
4. A bag that reaches the sorter is loaded if its flight is open, and never otherwise. No bag is missed while its flight could still take it.
5. A move that's refused costs me nothing, and I always have a move until the shift ends.
6. What the screen says will become of a bag does, unless a new delay to its flight is announced first.
7. Every shift ends, whatever I do, with each planned bag loaded or missed.
8. Marijke learns of no coming bag, flight time or delay before the screen shows it to me.

## Other rules
- A turn is five minutes on the clock, which starts at 05:00. A flight is open for nine turns, unless a delay holds it open.
- A delay moves a flight's opening and its closing. If the flight opens before the delay takes effect, it stays open, and only its closing moves.
- The waiting belt and the loop have no limit. A bag that comes back queues behind those that are waiting, and ahead of the next turn's arrivals.
- A shift ends once every bag has checked in and the flights of all that are left have closed, even if they were past saving sooner. Any that are left in lanes or on the loop are missed.
- The board lists the ten flights that close first, and counts the rest. News of a delay takes the place of that count, and is shown even if its flight isn't listed.
- Replaying a shift keeps its seed, and going back to the menu moves on to the next seed.
- Esc and another key within 50 ms are read as Alt and that key, and do nothing.
- On a terminal that's too small, the game waits, and only q works.
