// The state of the interface, and what the player can do to it.
import ./hall { Refusal }
import ./shift { Move, Shift }
import ./timetable { Level, Seed }

pub data App {
  level: Level,
  seed: Seed,
  shift: Shift,
  // Why the last move was refused, if it was.
  refusal: Refusal? = none,
}

pub fn App.new(seed: Seed) -> App {
  App { level: :regular, seed, shift: Shift.new(timetable.plan(:regular, seed)) }
}

pub fn App.play(edit self, move: Move) {
  @refusal = none
  @shift.play(move) catch refusal { @refusal = refusal }
}
