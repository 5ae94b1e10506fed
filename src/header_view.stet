// Draws the top line of every page.
import extra/tui { Frame }
import ./app { App }
import ./debrief_view
import ./look
import ./shift { Shift }
import ./timetable { Level }

const title = "EARLY BAG LANES"

pub fn draw(edit frame: Frame, app: App) {
  line = match app.page {
    :menu => " {title}".pad_end(look.columns)
    :playing | :overview | :help | :leaving | :results(_) =>
      top_line(if app.history.is_practice() { "PRACTICE" } else { title }, app.level, app.shift())
    :debrief(debrief) | :debrief_overview(debrief) =>
      top_line(debrief_view.title(debrief), app.level, debrief.moment())
  }

  frame.put(0, 0, line, look.sign)
}

fn top_line(name: Str, level: Level, shift: Shift) -> Text {
  hall = shift.hall
  heading = " {name}  {look.clock(shift.now)}  {level.title}"
  score = "Loaded {hall.loaded.size}   Missed {hall.missed.size}   To go {shift.bags_to_go()} "
  heading + score.pad_start(look.columns - heading.size)
}
