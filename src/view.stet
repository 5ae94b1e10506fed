// What the screen shows, and what each key does.
import extra/term_ui as ui
import extra/tui { Frame }
import ./app { App, Page }
import ./board_view
import ./hall { Refusal, lane_count }
import ./hall_view { park_keys, release_keys }
import ./look
import ./results_view

const message_row = look.rows - 2

// This runs again after every key, so it changes the state only inside a handler.
pub fn show(edit app: App) {
  ui.with_size((columns, rows) => {
    if columns < look.columns or rows < look.rows {
      ui.text("The game needs {look.columns} columns and {look.rows} rows. Press q to quit.")
      if ui.is_pressed(:char('q')) { ui.quit() }
      return
    }

    ui.canvas((edit frame) => {
      frame.put_frame((columns - look.columns) / 2, (rows - look.rows) / 2, picture(app))
    })

    handle_keys(edit app)
  })
}

fn handle_keys(edit app: App) {
  match app.page {
    :playing => handle_moves(edit app)
    // The keys that make moves do nothing here, so that one too many can't dismiss the results.
    :results(_) => if ui.is_pressed(:char('r')) { app.start(app.level) }
  }

  if ui.is_pressed(:char('q')) { ui.quit() }
}

fn handle_moves(edit app: App) {
  for lane in 0..lane_count {
    if ui.is_pressed(:char(park_keys[lane])) { app.play(:park(lane)) }
    if ui.is_pressed(:char(release_keys[lane])) { app.play(:release(lane)) }
  }

  if ui.is_pressed(:char(' ')) { app.play(:wait) }
}

table keys_on(page: Page) -> List<(Str, Str)> {
  :playing    => [("1234", "park"), ("asdf", "release"), ("Space", "wait"), ("q", "quit")]
  :results(_) => [("r", "replay this shift"), ("q", "quit")]
}

fn picture(app: App) -> Frame {
  var frame = Frame.new((look.columns, look.rows))
  draw_header(edit frame, app)
  match app.page {
    :playing => draw_shift(edit frame, app)
    :results(rival_score) => results_view.draw(edit frame, app, rival_score)
  }

  frame.put_row(1, look.rows - 1, look.key_help(keys_on(app.page)))
  frame
}

fn draw_shift(edit frame: Frame, app: App) {
  board_view.draw(edit frame, 1, app.shift)
  hall_view.draw(edit frame, 14, app.shift)
  if app.refusal is some(refusal) { frame.put(1, message_row, explain(refusal), look.bad) }
}

fn explain(refusal: Refusal) -> Text {
  match refusal {
    :nothing_waiting => "No bag is waiting. Press Space to let a turn pass."
    :lane_full(lane) =>
      "Lane {lane + 1} is full. Choose another, or release it with {release_keys[lane]}."
    :lane_empty(lane) => "Lane {lane + 1} is empty."
  }
}

fn draw_header(edit frame: Frame, app: App) {
  hall = app.shift.hall
  title = " EARLY BAG LANES  {look.clock(app.shift.now)}  {app.level.title}"
  score = "Loaded {hall.loaded.size}   Missed {hall.missed.size}   To go {app.shift.bags_to_go()} "
  frame.put(0, 0, title + score.pad_start(look.columns - title.size), look.sign)
}
