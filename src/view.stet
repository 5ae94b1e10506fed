// What the screen shows, and what each key does.
import extra/term_ui as ui
import extra/tui { Frame }
import ./app { App }
import ./board_view
import ./hall { Refusal, lane_count }
import ./hall_view { park_keys, release_keys }
import ./look

// This runs again after every key, so it changes the state only inside a handler.
pub fn show(edit app: App) {
  ui.with_size((columns, rows) => {
    if columns < look.columns or rows < look.rows {
      ui.text("The game needs {look.columns} columns and {look.rows} rows. Press q to quit.")
      if ui.is_pressed(:char('q')) { ui.quit() }
      return
    }

    ui.canvas((edit frame) => {
      frame.put_frame((columns - look.columns) / 2, (rows - look.rows) / 2, picture(app))
    })

    handle_keys(edit app)
  })
}

fn handle_keys(edit app: App) {
  for lane in 0..lane_count {
    if ui.is_pressed(:char(park_keys[lane])) { app.play(:park(lane)) }
    if ui.is_pressed(:char(release_keys[lane])) { app.play(:release(lane)) }
  }

  if ui.is_pressed(:char(' ')) { app.play(:wait) }
  if ui.is_pressed(:char('q')) { ui.quit() }
}

fn picture(app: App) -> Frame {
  var frame = Frame.new((look.columns, look.rows))
  draw_header(edit frame, app)
  board_view.draw(edit frame, 1, app.shift)
  hall_view.draw(edit frame, 14, app.shift)
  if app.refusal is some(refusal) { frame.put(1, 22, explain(refusal), look.bad) }
  keys = [("1234", "park"), ("asdf", "release"), ("Space", "wait"), ("q", "quit")]
  frame.put_row(1, 23, look.key_help(keys))
  frame
}

fn explain(refusal: Refusal) -> Text {
  match refusal {
    :nothing_waiting => "No bag is waiting. Press Space to let a turn pass."
    :lane_full(lane) =>
      "Lane {lane + 1} is full. Choose another, or release it with {release_keys[lane]}."
    :lane_empty(lane) => "Lane {lane + 1} is empty."
  }
}

fn draw_header(edit frame: Frame, app: App) {
  hall = app.shift.hall
  title = " EARLY BAG LANES  {look.clock(app.shift.now)}  {app.level.title}"
  score = "Loaded {hall.loaded.size}   Missed {hall.missed.size}   To go {app.shift.bags_to_go()} "
  frame.put(0, 0, title + score.pad_start(look.columns - title.size), look.sign)
}
