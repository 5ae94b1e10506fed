// The record of a shift, turn by turn.
import ./flight { Turn }
import ./shift { Move, Shift }

// A shift as it stood on one turn, and the move that was then made. The shift is frozen because the
// interface copies all of its state for each key.
pub data Step { shift: Frozen<Shift>, move: Move }

// A shift as it stands, with a step for each turn that led up to that.
pub data History {
  shift: Shift,
  steps: List<Step> = [],
  // The turn on which the player clocked off, if they did. The steps from then on are waits.
  clocked_off: Turn? = none,
  // The record of the first try, if this shift is practice.
  first_try: Frozen<History>? = none,
}

// Plays one turn and records it. If the move is refused, this fails and records nothing.
pub fn History.play(edit self, move: Move) {
  step = Step { shift: Frozen.of(@shift), move }
  @shift.play(move)
  @steps.push(step)
}

// The record of a practice that's about to play this turn again. The earlier turns stand.
pub fn History.practice_from(self, turn: Turn, take first_try: Frozen<History>) -> History {
  History { shift: @at(turn), steps: @steps[..turn], first_try }
}

pub fn History.is_practice(self) -> Bool { @first_try is not none }

// The shift as it stood before this turn's move, or at its end if it had ended by then.
pub fn History.at(self, turn: Turn) -> read Shift {
  if turn < @steps.size { @steps[turn].shift } else { @shift }
}

// The move that was made on this turn, or none if the shift had ended.
pub fn History.move_at(self, turn: Turn) -> Move? { @steps.get(turn)?.move }

pub fn History.is_after_clocking_off(self, turn: Turn) -> Bool {
  @clocked_off is some(last_turn) and turn > last_turn
}

pub fn History.score(self) -> Size { @shift.hall.loaded.size }
