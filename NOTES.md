# Notes

## Open questions
- **Is a bag in the preview already "waiting"?** Here it isn't. A bag exists from the turn it checks in, and the preview only says what is due.
- **What happens to a stored bag when its flight closes?** Here it stays in its lane, since lanes only empty whole and in order. It counts as missed when it reaches the sorter, or when the shift ends.
- **Can a waiting bag go straight to an open flight?** Here it can't. The spec has the player place every arrival in a lane.

## Rules that must always hold
1. No bag vanishes or doubles. Each is in exactly one place: waiting, stored, circling, loaded or missed.
2. A lane only empties whole, and its bags leave in the order they entered it.
3. I'm told of a flight change before it takes effect, and it never makes a flight close earlier.
4. A bag that reaches the sorter is loaded if its flight is open, and never otherwise. No bag is missed while its flight could still take it.
5. A move that's refused costs me nothing, and I always have a move until the shift ends.
6. What the screen says will become of a bag does, unless a new delay is announced first.
