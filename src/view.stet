// Puts the current page on the terminal, and has its keys read.
import extra/term_ui as ui
import extra/tui { Frame }
import ./app { App, Page }
import ./board_view
import ./debrief { Debrief }
import ./debrief_view
import ./hall { Refusal }
import ./hall_view
import ./keys { release_keys }
import ./look
import ./menu_view
import ./results_view
import ./rival
import ./shift { Shift }
import ./timetable { Level }

const title = "EARLY BAG LANES"
const hall_row = 14
const message_row = look.rows - 2
const question = "Abandon this shift?"

// This runs again after every key, so it changes the state only inside a handler.
pub fn show(edit app: App) {
  ui.with_size((columns, rows) => {
    if columns < look.columns or rows < look.rows {
      ui.text(small_terminal_text(app.page))
    } else {
      ui.canvas((edit frame) => {
        frame.put_frame((columns - look.columns) / 2, (rows - look.rows) / 2, picture(app))
      })

      keys.handle_page(edit app)
    }

    keys.handle_quitting(edit app)
  })
}

// The question is kept short, so that it and its keys fit in very little room.
fn small_terminal_text(page: Page) -> Text {
  if page is :leaving { return "{question} y quits, n or Esc keeps it." }
  "The game needs {look.columns} columns and {look.rows} rows. Press q to quit."
}

fn picture(app: App) -> Frame {
  var frame = Frame.new((look.columns, look.rows))
  draw_header(edit frame, app)
  match app.page {
    :menu => menu_view.draw_menu(edit frame, app.seed)
    :playing =>
      draw_shift(edit frame, app.shift(), app.refusal.map(refusal => explain(refusal)) else "")
    :overview => draw_overview(edit frame, app.shift())
    :help => menu_view.draw_help(edit frame)
    :leaving => draw_shift(edit frame, app.shift(), question)
    :results(hers) => results_view.draw(edit frame, app, hers.score())
    :debrief(debrief) => draw_debrief(edit frame, debrief)
    :debrief_overview(debrief) => draw_overview(edit frame, debrief.moment())
  }

  // The debrief has so many keys that they only fit closer together.
  gap = if app.page is :debrief(_) { 2 } else { 3 }
  names = keys.names_on(app.page, app.history.is_practice())
  frame.put_row(1, look.rows - 1, look.key_help(names, gap))
  frame
}

fn draw_shift(edit frame: Frame, shift: Shift, message: Str) {
  board_view.draw(edit frame, 1, shift)
  hall_view.draw(edit frame, hall_row, shift)
  frame.put(1, message_row, message, look.bad)
}

fn draw_debrief(edit frame: Frame, debrief: Debrief) {
  draw_shift(edit frame, debrief.moment(), "")
  debrief_view.draw_progress(edit frame, hall_row - 1, debrief)
  debrief_view.draw_move(edit frame, message_row, debrief)
}

// The largest shift needs every row, so there's none for a message.
fn draw_overview(edit frame: Frame, shift: Shift) {
  flights = shift.flights.size
  board_view.draw(edit frame, 1, shift, slots: flights)
  hall_view.draw_whole_belts(edit frame, 3 + flights, shift)
}

fn explain(refusal: Refusal) -> Text {
  match refusal {
    :nothing_waiting => "No bag is waiting. Press Space to let a turn pass."
    :lane_full(lane) =>
      "Lane {lane + 1} is full. Choose another, or release it with {release_keys[lane]}."
    :lane_empty(lane) => "Lane {lane + 1} is empty."
  }
}

fn draw_header(edit frame: Frame, app: App) {
  line = match app.page {
    :menu => " {title}".pad_end(look.columns)
    :playing | :overview | :help | :leaving | :results(_) =>
      top_line(if app.history.is_practice() { "PRACTICE" } else { title }, app.level, app.shift())
    :debrief(debrief) | :debrief_overview(debrief) =>
      top_line(debrief_title(debrief), app.level, debrief.moment())
  }

  frame.put(0, 0, line, look.sign)
}

fn debrief_title(debrief: Debrief) -> Text {
  if debrief.shows_hers { return "DEBRIEF: {rival.name}'s shift" }
  if debrief.mine.is_practice() { "DEBRIEF: your practice" } else { "DEBRIEF: your shift" }
}

fn top_line(name: Str, level: Level, shift: Shift) -> Text {
  hall = shift.hall
  heading = " {name}  {look.clock(shift.now)}  {level.title}"
  score = "Loaded {hall.loaded.size}   Missed {hall.missed.size}   To go {shift.bags_to_go()} "
  heading + score.pad_start(look.columns - heading.size)
}
