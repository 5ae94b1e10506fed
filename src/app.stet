// The state of the interface, and what the player can do to it.
import ./debrief { Debrief }
import ./flight { Turn }
import ./hall { Refusal }
import ./history { History, Step }
import ./rival
import ./shift { Move, Plan, Shift }
import ./timetable { Level, Seed }
import ./whole_shift { after_waiting }

pub type Page =
  | menu
  | playing
  | overview
  | help
  | leaving  // Asks before a shift is abandoned.
  | results(hers: History)
  | debrief(Debrief)
  | debrief_overview(Debrief)

pub data App {
  level: Level,
  seed: Seed,
  shift: Shift,
  // The turns that led up to `shift`.
  steps: List<Step> = [],
  // The record of the first try, if this shift is practice.
  first_try: History? = none,
  // The turn on which the player clocked off, if they did.
  clocked_off: Turn? = none,
  page: Page = :playing,
  // Why the last move was refused, if it was.
  refusal: Refusal? = none,
}

// The menu doesn't show a shift, so it has an empty one.
pub fn App.new(seed: Seed) -> App {
  App { level: :quiet, seed, shift: Shift.new(Plan { departures: [], arrivals: [] }), page: :menu }
}

// Goes back to the menu, which then offers the next seed's shifts.
pub fn App.move_on(edit self) { self = App.new(@seed +% 1) }

// Starts the shift that this level has for the current seed.
pub fn App.start(edit self, level: Level) {
  self = App { level, seed: @seed, shift: Shift.new(timetable.plan(level, @seed)) }
}

pub fn App.play(edit self, move: Move) {
  // A turn is recorded as it stood before its move, and a refused move leaves no trace.
  claim if @refusal is none {
    @steps.size == (old @steps).size + 1
      and (old @steps).is_prefix_of(@steps)
      and @steps[@steps.size - 1].shift.value == old @shift
      and @steps[@steps.size - 1].move == move
  } else {
    @steps == old @steps and @shift == old @shift
  }

  @refusal = none
  step = Step { shift: Frozen.of(@shift), move }
  @shift.play(move) catch refusal {
    @refusal = refusal
    return
  }

  @steps.push(step)
  if @shift.is_over() { @page = :results(rival.work(timetable.plan(@level, @seed))) }
}

// Lets the rest of the shift pass with no more moves. The sorter still takes the bags on the loop.
pub fn App.clock_off(edit self) {
  claim @clocked_off == old @shift.now and @first_try == old @first_try
  claim @shift.is_over() and ((old @shift).is_over() or @page is :results(_))

  // The earlier turns stand, and the shift ends just as if the player had waited from here on.
  claim (old @steps).is_prefix_of(@steps)
  claim every at in (old @steps).size..@steps.size { @steps[at].move is :wait }
  claim @shift == after_waiting(old @shift, @shift.now - old @shift.now)

  // Nothing is gained but bags that were already on the loop.
  claim @shift.hall.loaded.size <= old @shift.hall.loaded.size + old @shift.hall.circling.size

  // Each of a flight's bags is loaded or missed, even if it hadn't checked in.
  claim every flight: Size {
    @shift.hall.loaded.count(bag => bag.flight == flight)
        + @shift.hall.missed.count(bag => bag.flight == flight)
      == (old @shift).bags_for(flight)
  }

  @clocked_off = @shift.now
  while not @shift.is_over() {
    invariant @shift.now >= old @shift.now
    invariant @shift == after_waiting(old @shift, @shift.now - old @shift.now)
    invariant (old @shift).is_over() or not @shift.is_over() or @page is :results(_)
    invariant every at in (old @steps).size..@steps.size { @steps[at].move is :wait }
    invariant @shift.hall.loaded.size + @shift.hall.circling.size
      <= old @shift.hall.loaded.size + old @shift.hall.circling.size
    invariant every flight: Size { @shift.bags_for(flight) == (old @shift).bags_for(flight) }

    @play(:wait)
  }
}

// The record of this shift, once it's over.
pub fn App.history(self) -> History {
  History {
    steps: @steps,
    end: @shift,
    clocked_off: @clocked_off,
    is_practice: @first_try is not none,
  }
}

// Plays on from the debrief's turn as practice, or has the debrief say why that can't be done.
pub fn App.take_over(edit self) {
  // It works just on a turn of the player's own shift on which they moved or clocked off, and goes
  // back to that turn.
  claim if old @page is :debrief(was) {
    was_there = was.mine.clocked_off is not some(last_turn) or was.turn <= last_turn
    if not was.shows_hers and was.turn < was.mine.steps.size and was_there {
      @page is :playing
        and @shift == was.mine.steps[was.turn].shift.value
        and @steps == was.mine.steps[..was.turn]
        and @clocked_off is none
    } else {
      @page is :debrief(_) and self == App { ..old self, page: @page }
    }
  }

  :debrief(debrief) = edit @page else return
  if not debrief.ask_to_take_over() { return }

  @first_try = @first_try else debrief.mine
  @shift = debrief.mine.at(debrief.turn)
  @steps = debrief.mine.steps[..debrief.turn]
  @clocked_off = none
  @page = :playing
}
