// The state of the interface, and what the player can do to it.
import ./hall { Refusal }
import ./rival
import ./shift { Move, Shift }
import ./timetable { Level, Seed }

pub type Page = playing | results(rival_score: Size)

pub data App {
  level: Level,
  seed: Seed,
  shift: Shift,
  page: Page = :playing,
  // Why the last move was refused, if it was.
  refusal: Refusal? = none,
}

pub fn App.new(seed: Seed) -> App {
  App { level: :regular, seed, shift: Shift.new(timetable.plan(:regular, seed)) }
}

// Starts the shift that this level has for the current seed.
pub fn App.start(edit self, level: Level) {
  self = App { level, seed: @seed, shift: Shift.new(timetable.plan(level, @seed)) }
}

pub fn App.play(edit self, move: Move) {
  @refusal = none
  @shift.play(move) catch refusal { @refusal = refusal }
  if @shift.is_over() { @page = :results(rival.score(timetable.plan(@level, @seed))) }
}
