# Reviews

## 2027-01-08, at 6eb9d3c
I found no bug.

### What I tried
- 36 random shifts in the built program, 12 at each level, each with three rounds of practice, and clocking off in about half of the rounds. Going by the screen alone, the scores added up, the debrief showed each turn and move as I'd played it, x agreed with the results, the first try's score stood, and the same moves ended a shift as before.
- Seeds 0 to 5999 at each level, worked by Marijke and by a player who only waits. Nothing panicked, every planned delay took effect for the player who waits, and the shifts took 50 to 108 turns.
- The largest shift (seed 98020, May holiday, 72 bags), with 20 bags on the loop: the overview, clocking off and the debrief.
- Terminals from 0 by 0 to 1000 by 400, with the question up. Pasted text, invalid UTF-8, control keys, a held q, signals, NO_COLOR, no terminal, and seeds at and beyond their limits.

### For the owner to decide
None of these breaks a rule, but each could cost a player something. The keys follow `--seed 1`, and begin at the menu.
1. **Ctrl-C loses a shift without asking.** 1, 1, Ctrl-C quits at once, where q would ask.
2. **The results and the debrief are lost at one key.** On the results, r, m and q don't ask, and r is next to e. After 1, 1, 1, Space 20 times, a, Space, q, e, a stray r throws away the debrief that I clocked off to see.
3. **The score can rise after clocking off.** 1, 1, 1, Space 20 times, a shows Loaded 1. Then q, e gives 2 of 27, since the sorter takes the bag that's on the loop. README.md says so, but the ticket's "Any that wasn't loaded is missed" could also mean 1. The top line of those results says 09:50, above "You clocked off at 06:55."
4. **Left can seem dead in the debrief.** After 1, Space 58 times, g, Down six times, Tab, her shift stays at 09:20 for six presses of Left. NOTES.md names this.
5. **Esc and another key within 50 ms are both lost.** After q, a quick Esc and Space leave the question up. NOTES.md names this.

### Gaps in the checks
I planted three slips in a copy, and all 133 claims were still proved. The committed program has none of them.
- m abandons an ordinary shift from the main screen, without asking. All 135 tests pass too, so nothing guards against this one.
- The results come up before the shift has ended. That would also let q quit at once, and g open a debrief, in mid-shift.
- A bag is parked in another lane than the one that's chosen and recorded.
