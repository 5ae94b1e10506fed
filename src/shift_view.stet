// Lays out the pages that show a shift: the main screen, its question, and the overview.
import extra/tui { Frame }
import ./board_view
import ./hall { Refusal }
import ./hall_view
import ./keys { release_keys }
import ./look
import ./shift { Shift, board_size }

pub const question = "Abandon this shift?"

// The main screen, from the top. The board and the hall each have a free row below them.
const board_row = 1
pub const spare_row = board_row + board_view.height(board_size)
const hall_row = spare_row + 1
pub const message_row = look.rows - 2

pub fn draw_board_and_hall(edit frame: Frame, shift: Shift) {
  board_view.draw(edit frame, board_row, shift)
  hall_view.draw(edit frame, hall_row, shift)
}

pub fn draw_playing(edit frame: Frame, shift: Shift, refusal: Refusal?) {
  draw_board_and_hall(edit frame, shift)
  if refusal is some(reason) { frame.put(1, message_row, explain(reason), look.bad) }
}

fn explain(refusal: Refusal) -> Text {
  match refusal {
    :nothing_waiting => "No bag is waiting. Press Space to let a turn pass."
    :lane_full(lane) =>
      "Lane {lane + 1} is full. Choose another, or release it with {release_keys[lane]}."
    :lane_empty(lane) => "Lane {lane + 1} is empty."
  }
}

pub fn draw_question(edit frame: Frame, shift: Shift) {
  draw_board_and_hall(edit frame, shift)
  frame.put(1, message_row, question, look.bad)
}

// The largest shift needs every row, so there's none for a message.
pub fn draw_overview(edit frame: Frame, shift: Shift) {
  flights = shift.flights.size
  board_view.draw(edit frame, board_row, shift, slots: flights)
  hall_view.draw_whole_belts(edit frame, board_row + board_view.height(flights), shift)
}
