// The record of a shift, turn by turn.
import ./flight { Turn }
import ./shift { Move, Shift }

// A shift as it stood on one turn, and the move that was then made. The shift is frozen because the
// interface copies all of its state for each key.
pub data Step { shift: Frozen<Shift>, move: Move }

// A shift that has ended, with a step for each turn before that. If its player clocked off, the
// steps from that turn on are waits.
pub data History {
  steps: List<Step>,
  end: Shift,
  clocked_off: Turn? = none,
  is_practice: Bool = false,
}

// The shift as it stood before this turn's move, or at its end if it had ended by then.
pub fn History.at(self, turn: Turn) -> read Shift {
  if turn < @steps.size { @steps[turn].shift } else { @end }
}

// The move that was made on this turn, or none if the shift had ended.
pub fn History.move_at(self, turn: Turn) -> Move? { @steps.get(turn)?.move }

pub fn History.is_after_clocking_off(self, turn: Turn) -> Bool {
  @clocked_off is some(last_turn) and turn > last_turn
}

pub fn History.score(self) -> Size { @end.hall.loaded.size }
