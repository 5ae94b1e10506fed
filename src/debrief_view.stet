// Draws what the debrief says about a turn, in the two rows that a shift leaves free.
import extra/tui { Frame, Run }
import ./debrief { Debrief }
import ./look
import ./rival

pub fn draw_progress(edit frame: Frame, row: Int, debrief: Debrief) {
  mine = debrief.mine.at(debrief.turn).hall.loaded.size
  hers = debrief.hers.at(debrief.turn).hall.loaded.size
  frame.put_row(1, row, [
    Run { text: "Loaded: you {mine}, {rival.name} {hers}.", style: look.strong },
  ])
}
