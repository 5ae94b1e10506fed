// Puts the current page on the terminal, and has its keys read.
import extra/term_ui as ui
import extra/tui { Frame }
import ./app { App, Page }
import ./debrief_view
import ./header_view
import ./keys
import ./look
import ./menu_view
import ./results_view
import ./shift_view

// This runs again after every key, so it changes the state only inside a handler.
pub fn show(edit app: App) {
  ui.with_size((columns, rows) => {
    if columns < look.columns or rows < look.rows {
      ui.text(small_terminal_text(app.page))
    } else {
      ui.canvas((edit frame) => {
        frame.put_frame((columns - look.columns) / 2, (rows - look.rows) / 2, picture(app))
      })

      keys.handle_page(edit app)
    }

    keys.handle_quitting(edit app)
  })
}

// The question is kept short, so that it and its keys fit in very little room.
fn small_terminal_text(page: Page) -> Text {
  if page is :leaving { return "{shift_view.question} y quits, n or Esc keeps it." }
  "The game needs {look.columns} columns and {look.rows} rows. Press q to quit."
}

fn picture(app: App) -> Frame {
  var frame = Frame.new((look.columns, look.rows))
  header_view.draw(edit frame, app)
  match app.page {
    :menu => menu_view.draw_menu(edit frame, app.seed)
    :playing => shift_view.draw_playing(edit frame, app.shift(), app.refusal)
    :overview => shift_view.draw_overview(edit frame, app.shift())
    :help => menu_view.draw_help(edit frame)
    :leaving => shift_view.draw_question(edit frame, app.shift())
    :results(hers) => results_view.draw(edit frame, app, hers.score())
    :debrief(debrief) => debrief_view.draw(edit frame, debrief)
    :debrief_overview(debrief) => shift_view.draw_overview(edit frame, debrief.moment())
  }

  draw_key_names(edit frame, app)
  frame
}

fn draw_key_names(edit frame: Frame, app: App) {
  names = keys.names_on(app.page, app.history.is_practice())

  // The debrief has so many keys that they only fit closer together.
  gap = if app.page is :debrief(_) { 2 } else { 3 }
  frame.put_row(1, look.rows - 1, look.key_help(names, gap))
}
