// The state of the interface, and what the player can do to it.
import ./debrief { Debrief }
import ./hall { Refusal }
import ./history { History }
import ./rival
import ./shift { Move, Plan, Shift }
import ./timetable { Level, Seed }
import ./whole_shift { after_waiting }

pub type Page =
  | menu
  | playing
  | overview
  | help
  | leaving  // Asks before a shift is abandoned.
  | results(hers: History)
  | debrief(Debrief)
  | debrief_overview(Debrief)

pub data App {
  level: Level,
  seed: Seed,
  // The player's shift.
  history: History,
  page: Page = :playing,
  // Why the last move was refused, if it was.
  refusal: Refusal? = none,
}

// The menu doesn't show a shift, so it has an empty one.
pub fn App.new(seed: Seed) -> App {
  shift = Shift.new(Plan { departures: [], arrivals: [] })
  App { level: :quiet, seed, history: History { shift }, page: :menu }
}

// Goes back to the menu, which then offers the next seed's shifts.
pub fn App.move_on(edit self) { self = App.new(@seed +% 1) }

// Starts the shift that this level has for the current seed.
pub fn App.start(edit self, level: Level) {
  shift = Shift.new(timetable.plan(level, @seed))
  self = App { level, seed: @seed, history: History { shift } }
}

// The player's shift, as it stands.
pub fn App.shift(self) -> read Shift { @history.shift }

pub fn App.play(edit self, move: Move) {
  spec was = old @history

  // A turn is recorded as it stood before its move, and a refused move leaves no trace.
  claim if @refusal is none {
    @history.steps.size == was.steps.size + 1
      and was.steps.is_prefix_of(@history.steps)
      and @history.steps[was.steps.size].shift.value == was.shift
      and @history.steps[was.steps.size].move == move
  } else {
    @history == was
  }

  @refusal = none
  @history.play(move) catch refusal {
    @refusal = refusal
    return
  }

  if @shift().is_over() { @page = :results(rival.work(timetable.plan(@level, @seed))) }
}

// Lets the rest of the shift pass with no more moves. The sorter still takes the bags on the loop.
pub fn App.clock_off(edit self) {
  spec was = old @history

  claim @history.clocked_off == was.shift.now and @history.first_try == was.first_try
  claim @shift().is_over() and (was.shift.is_over() or @page is :results(_))

  // The earlier turns stand, and the shift ends just as if the player had waited from here on.
  claim was.steps.is_prefix_of(@history.steps)
  claim every at in was.steps.size..@history.steps.size { @history.steps[at].move is :wait }
  claim @shift() == after_waiting(was.shift, @shift().now - was.shift.now)

  // Nothing is gained but bags that were already on the loop.
  claim @shift().hall.loaded.size <= was.shift.hall.loaded.size + was.shift.hall.circling.size

  // Each of a flight's bags is loaded or missed, even if it hadn't checked in.
  claim every flight: Size {
    @shift().hall.loaded.count(bag => bag.flight == flight)
        + @shift().hall.missed.count(bag => bag.flight == flight)
      == was.shift.bags_for(flight)
  }

  @history.clocked_off = @shift().now
  while not @shift().is_over() {
    invariant @shift().now >= was.shift.now
    invariant @shift() == after_waiting(was.shift, @shift().now - was.shift.now)
    invariant was.shift.is_over() or not @shift().is_over() or @page is :results(_)
    invariant every at in was.steps.size..@history.steps.size { @history.steps[at].move is :wait }
    invariant @shift().hall.loaded.size + @shift().hall.circling.size
      <= was.shift.hall.loaded.size + was.shift.hall.circling.size
    invariant every flight: Size { @shift().bags_for(flight) == was.shift.bags_for(flight) }

    @play(:wait)
  }
}

// Plays on from the debrief's turn as practice, or has the debrief say why that can't be done.
pub fn App.take_over(edit self) {
  // It works just on a turn of the player's own shift on which they moved or clocked off, and goes
  // back to that turn.
  claim if old @page is :debrief(was) {
    was_there = was.mine.clocked_off is not some(last_turn) or was.turn <= last_turn
    if not was.shows_hers and was.turn < was.mine.steps.size and was_there {
      @page is :playing
        and @shift() == was.mine.steps[was.turn].shift.value
        and @history.steps == was.mine.steps[..was.turn]
        and @history.clocked_off is none
    } else {
      @page is :debrief(_) and self == App { ..old self, page: @page }
    }
  }

  :debrief(debrief) = edit @page else return
  if debrief.why_not_take_over() is some(refusal) { return debrief.note_refusal(refusal) }

  first_try = @history.first_try else Frozen.of(debrief.mine)
  @history = debrief.mine.practice_from(debrief.turn, first_try)
  @page = :playing
}
