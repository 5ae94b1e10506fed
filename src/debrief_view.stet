// Draws what the debrief says about a turn, in the two rows that a shift leaves free.
import extra/tui { Frame, Run }
import ./debrief { Debrief, TakeOverRefusal }
import ./hall { Lane }
import ./look
import ./rival
import ./shift { Move, Shift }

pub fn draw_progress(edit frame: Frame, row: Int, debrief: Debrief) {
  mine = debrief.mine.at(debrief.turn).hall.loaded.size
  hers = debrief.hers.at(debrief.turn).hall.loaded.size
  var runs: List<Run> = [
    Run { text: "Loaded: you {mine}, {rival.name} {hers}. ", style: look.strong },
  ]
  if left_behind(debrief.moment()) is some(text) { runs.push(Run { text, style: look.bad }) }
  if debrief.is_out_of_misses {
    runs.push(Run { text: "No more misses.", style: look.warning })
  }

  frame.put_row(1, row, runs)
}

fn left_behind(shift: Shift) -> Text? {
  flights =
    shift.closed_short().map(at => "{shift.flights[at].city.code} left {shift.not_loaded(at)}")
  if flights.is_empty() { none } else { "{flights.join(" and ")} behind. " }
}

pub fn draw_move(edit frame: Frame, row: Int, debrief: Debrief) {
  var runs: List<Run> = [Run { text: "{move_story(debrief)} " }]
  if debrief.refusal is some(refusal) {
    runs.push(Run { text: explain(refusal), style: look.warning })
  }

  frame.put_row(1, row, runs)
}

table explain(refusal: TakeOverRefusal) -> Str {
  :her_shift => "You can only take over your own shift."
  :too_late  => "You can only take over at an earlier turn."
}

fn move_story(debrief: Debrief) -> Text {
  move = debrief.next_move() else return "The shift has ended."
  shift = debrief.moment()
  if debrief.shows_hers { return "{rival.name} {describe(move, shift)}." }
  if debrief.mine.is_after_clocking_off(debrief.turn) { return "You had clocked off." }

  advice = rival.choose(shift)
  if debrief.mine.clocked_off == debrief.turn {
    return "You clocked off. {rival.name} would have {describe(advice, shift)}."
  }

  instead = if is_same_move(advice, move, shift) {
    "done the same"
  } else {
    describe(advice, shift)
  }

  "You {describe(move, shift)}. {rival.name} would have {instead}."
}

// It makes no difference which of two identical lanes a move uses.
fn is_same_move(one: Move, other: Move, shift: Shift) -> Bool {
  match (one, other) {
    (:park(lane), :park(other_lane)) | (:release(lane), :release(other_lane)) =>
      flights_in(lane, shift) == flights_in(other_lane, shift)
    else => one == other
  }
}

fn flights_in(lane: Lane, shift: Shift) -> List<Size> {
  shift.hall.lanes[lane].map(bag => bag.flight)
}

pub fn describe(move: Move, shift: Shift) -> Text {
  match move {
    :park(lane) =>
      "parked {shift.flights[shift.hall.waiting[0].flight].city.code} in lane {lane + 1}"
    :release(lane) => "released lane {lane + 1}"
    :wait => "waited"
  }
}
