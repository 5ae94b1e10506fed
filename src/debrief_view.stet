// Draws the debrief: a shift as it stood on one turn, and what there is to say about that turn.
import extra/tui { Frame, Run }
import ./debrief { Debrief, Story, TakeOverRefusal }
import ./look
import ./rival
import ./shift { Move, Shift }
import ./shift_view

pub fn title(debrief: Debrief) -> Text {
  if debrief.shows_hers { return "DEBRIEF: {rival.name}'s shift" }
  if debrief.mine.is_practice() { "DEBRIEF: your practice" } else { "DEBRIEF: your shift" }
}

pub fn draw(edit frame: Frame, debrief: Debrief) {
  shift_view.draw_board_and_hall(edit frame, debrief.moment())
  draw_progress(edit frame, shift_view.spare_row, debrief)
  draw_move(edit frame, shift_view.message_row, debrief)
}

fn draw_progress(edit frame: Frame, row: Int, debrief: Debrief) {
  mine = debrief.mine.at(debrief.turn).hall.loaded.size
  hers = debrief.hers.at(debrief.turn).hall.loaded.size
  var runs: List<Run> = [
    Run { text: "Loaded: you {mine}, {rival.name} {hers}. ", style: look.strong },
  ]
  if left_behind(debrief.moment()) is some(text) { runs.push(Run { text, style: look.bad }) }
  if debrief.is_out_of_misses {
    runs.push(Run { text: "No more misses.", style: look.warning })
  }

  frame.put_row(1, row, runs)
}

fn left_behind(shift: Shift) -> Text? {
  flights =
    shift.closed_short().map(at => "{shift.flights[at].city.code} left {shift.not_loaded(at)}")
  if flights.is_empty() { none } else { "{flights.join(" and ")} behind. " }
}

fn draw_move(edit frame: Frame, row: Int, debrief: Debrief) {
  var runs: List<Run> = [Run { text: "{tell(debrief.story(), debrief.moment())} " }]
  if debrief.refusal is some(refusal) {
    runs.push(Run { text: explain(refusal), style: look.warning })
  }

  frame.put_row(1, row, runs)
}

table explain(refusal: TakeOverRefusal) -> Str {
  :her_shift => "You can only take over your own shift."
  :too_late  => "You can only take over at an earlier turn."
}

fn tell(story: Story, shift: Shift) -> Text {
  match story {
    :ended => "The shift has ended."
    :her_move(move) => "{rival.name} {describe(move, shift)}."
    :same_move(move) => "You {describe(move, shift)}. {rival.name} would have done the same."
    :other_move(move, advice) =>
      "You {describe(move, shift)}. {rival.name} would have {describe(advice, shift)}."
    :clocking_off(advice) => "You clocked off. {rival.name} would have {describe(advice, shift)}."
    :after_clocking_off => "You had clocked off."
  }
}

pub fn describe(move: Move, shift: Shift) -> Text {
  match move {
    :park(lane) =>
      "parked {shift.flights[shift.hall.waiting[0].flight].city.code} in lane {lane + 1}"
    :release(lane) => "released lane {lane + 1}"
    :wait => "waited"
  }
}
