# Reviews

## 2027-01-08, at 6eb9d3c
I found no bug.

### What I tried
- 36 random shifts in the built program, 12 at each level, each with three rounds of practice, and clocking off in about half of the rounds. Going by the screen alone, the scores added up, the debrief showed each turn and move as I'd played it, x agreed with the results, the first try's score stood, and the same moves ended a shift as before.
- Seeds 0 to 5999 at each level, worked by Marijke and by a player who only waits. Nothing panicked, every planned delay took effect for the player who waits, and the shifts took 50 to 108 turns.
- The largest shift (seed 98020, May holiday, 72 bags), with 20 bags on the loop: the overview, clocking off and the debrief.
- Terminals from 0 by 0 to 1000 by 400, with the question up. Pasted text, invalid UTF-8, control keys, a held q, signals, NO_COLOR, no terminal, and seeds at and beyond their limits.

### For the owner to decide
None of these breaks a rule, but each could cost a player something. The keys follow `--seed 1`, and begin at the menu.
1. **Ctrl-C loses a shift without asking.** 1, 1, Ctrl-C quits at once, where q would ask.
2. **The results and the debrief are lost at one key.** On the results, r, m and q don't ask, and r is next to e. After 1, 1, 1, Space 20 times, a, Space, q, e, a stray r throws away the debrief that I clocked off to see.
3. **The score can rise after clocking off.** 1, 1, 1, Space 20 times, a shows Loaded 1. Then q, e gives 2 of 27, since the sorter takes the bag that's on the loop. README.md says so, but the ticket's "Any that wasn't loaded is missed" could also mean 1. The top line of those results says 09:50, above "You clocked off at 06:55."
4. **Left can seem dead in the debrief.** After 1, Space 58 times, g, Down six times, Tab, her shift stays at 09:20 for six presses of Left. NOTES.md names this.
5. **Esc and another key within 50 ms are both lost.** After q, a quick Esc and Space leave the question up. NOTES.md names this.

### Gaps in the checks
I planted three slips in a copy, and all 133 claims were still proved. The committed program has none of them.
- m abandons an ordinary shift from the main screen, without asking. All 135 tests pass too, so nothing guards against this one.
- The results come up before the shift has ended. That would also let q quit at once, and g open a debrief, in mid-shift.
- A bag is parked in another lane than the one that's chosen and recorded.

## 2027-01-08, at bec722a
I found no bug. I looked where the review above didn't, and didn't repeat its five points.

### What I tried
- A separate model of the rules, given each timetable as it can be read off the built program's screen. It ran 200 seeds at each level, with Marijke's shift and three of the player's, from her moves to mostly random ones. On all 185,255 screens it agreed with the score, the board's times, counts, countdowns and timeline, the news of delays, the preview, the belt, the lanes and every mark. It also agreed with each flight's results, and with the bags left behind in her debrief.
- Copying Marijke's moves from the debrief, in all 600 shifts. That always gave her score, and "done the same" on every turn.
- In tmux: Ctrl-Z with fg and bg, a resize while suspended with the question up, closing the terminal in mid-shift, pipes, TERM=dumb and vt100, and the C locale. Suspending and quitting restored the terminal's modes.
- Function keys, Alt keys, mouse and focus reports, and a terminal's replies. None made a move.
- The gap that README.md names: m does nothing on the main screen, in the overview, the help or the debrief, or after answering no.
- 300 rounds of taking over and clocking off in the 72-bag shift, in under 4 MB. No step of its debrief took over 3 ms.

### For the owner to decide
None of these breaks a rule. The keys follow `--seed 1`, and begin at the menu.
1. **Enter in the debrief drops my later moves for good, without asking.** After 1, 1, 1, Space 20 times, a, Space, q, e, g, the debrief opens at 05:00, so Enter there drops every move. Only the first try's score is kept, and no key leads back to its debrief. The ticket asked for the moves to be dropped, but didn't say whether that could be undone.
2. **The debrief seems to correct a move that was as good as hers.** 1, 2, q, e, g says "You parked LIS in lane 2. Marijke would have parked LIS in lane 1", although all four lanes were empty. A player who fills the lanes in another order can't tell this from real advice. NOTES.md names this.
3. **Some flights' colors assume a dark terminal.** After 1 and Space 8 times, the preview has MAD in pale yellow (color 228) on the terminal's own background, which would be hard to read on white. No other place shows which bags are coming. README.md doesn't ask for a dark background.
4. **With Caps Lock on, I can park but not release.** After 1, 1, 1, the keys A, S, D, F, V and Q do nothing, and nothing says why. Nor does Y answer the question.
