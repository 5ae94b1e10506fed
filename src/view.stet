// What the screen shows, and what each key does.
import extra/term_ui as ui
import extra/tui { Frame }
import ./app { App, Page }
import ./board_view
import ./debrief { Debrief }
import ./debrief_view
import ./hall { Refusal, lane_count }
import ./hall_view { park_keys, release_keys }
import ./look
import ./menu_view { level_keys }
import ./results_view
import ./rival
import ./shift { Shift }
import ./timetable { Level }

const title = "EARLY BAG LANES"
const hall_row = 14
const message_row = look.rows - 2
const question = "Abandon this shift?"

// This runs again after every key, so it changes the state only inside a handler.
pub fn show(edit app: App) {
  ui.with_size((columns, rows) => {
    if columns < look.columns or rows < look.rows {
      ui.text(small_terminal_text(app.page))
    } else {
      ui.canvas((edit frame) => {
        frame.put_frame((columns - look.columns) / 2, (rows - look.rows) / 2, picture(app))
      })

      handle_keys(edit app)
    }

    handle_quitting(edit app)
  })
}

// The question is kept short, so that it and its keys fit in very little room.
fn small_terminal_text(page: Page) -> Text {
  if page is :leaving { return "{question} y quits, n or Esc keeps it." }
  "The game needs {look.columns} columns and {look.rows} rows. Press q to quit."
}

// Every character key is read through this, so that Caps Lock makes no difference.
fn is_typed(key: Char) -> Bool {
  ui.is_pressed(:char(key)) or ui.is_pressed(:char(key.upper_ascii()))
}

spec fn was_typed(small: Char, capital: Char) -> Bool {
  ui.is_pressed(key: :char(small)) returned true or ui.is_pressed(key: :char(capital)) returned true
}

spec fn is_under_way(page: Page) -> Bool {
  page is not :menu | :results(_) | :debrief(_) | :debrief_overview(_)
}

// The keys that work on a terminal of any size.
fn handle_quitting(edit app: App) {
  // Asking and answering change nothing but the page, and never lead to the menu or the results.
  claim app == App { ..old app, page: app.page }
  claim is_under_way(app.page) == is_under_way(old app.page)

  // During a shift, the game quits only at a y, and only if the question was already up.
  claim before ui.quit() {
    not is_under_way(old app.page) or (old app.page is :leaving and was_typed('y', 'Y'))
  }

  match app.page {
    :menu | :results(_) | :debrief(_) | :debrief_overview(_) => if is_typed('q') { ui.quit() }
    :playing | :overview | :help => if is_typed('q') { app.page = :leaving }
    :leaving => {
      if is_typed('y') { ui.quit() }
      if ui.is_pressed(:escape) or is_typed('n') { app.page = :playing }
    }
  }
}

spec fn debrief_on(page: Page) -> Debrief? {
  if page is :debrief(debrief) | :debrief_overview(debrief) { debrief } else { none }
}

spec fn shows_same_shifts(page: Page, was: Debrief) -> Bool {
  if page is :results(hers) { return hers == was.hers }
  debrief_on(page) is some(debrief) and debrief.mine == was.mine and debrief.hers == was.hers
}

// The keys that work only while their page can be seen.
fn handle_keys(edit app: App) {
  claim ui.quit never called

  // No key changes the shift while the overview is up.
  claim if old app.page is :overview {
    app == App { ..old app, page: app.page } and app.page is :overview | :playing
  }

  // The player only clocks off at an e, and only if the question was already up.
  claim before App.clock_off(_) { old app.page is :leaving and was_typed('e', 'E') }

  // There's no debrief while a shift is under way.
  claim if is_under_way(old app.page) { debrief_on(app.page) is none }

  // A debrief opens on the first try at a b, and otherwise on the shift as it was just played.
  claim if old app.page is :results(_) and debrief_on(app.page) is some(opened) {
    if was_typed('b', 'B') {
      old app.history.first_try is some(first_try) and opened.mine == first_try.value
    } else {
      opened.mine == old app.history
    }
  }

  // Either way, it has the shift that Marijke's score came from, and only the page changes.
  claim if old app.page is :results(hers) and debrief_on(app.page) is some(opened) {
    opened.hers == hers and app == App { ..old app, page: app.page }
  }

  // Looking changes neither shift, and the only way back into play is as practice.
  claim if debrief_on(old app.page) is some(was) {
    if app.page is :playing {
      app.history.first_try == (old app.history.first_try else Frozen.of(was.mine))
    } else {
      app == App { ..old app, page: app.page } and shows_same_shifts(app.page, was)
    }
  }

  // Practice stays practice, and keeps every turn of the first try, until a new shift or the menu
  // replaces it.
  claim if old app.history.first_try is some(first_try) {
    app.history.first_try == first_try
      or (old app.page is :menu | :leaving | :results(_)
        and app.shift().now == 0
        and app.history.steps.is_empty())
  }

  match app.page {
    :menu => handle_menu(edit app)
    :playing => {
      handle_moves(edit app)
      if is_typed('v') { app.page = :overview }
      if is_typed('?') { app.page = :help }
    }
    :overview => if ui.is_pressed(:escape) or is_typed('v') { app.page = :playing }
    :help => if ui.is_pressed(:escape) or is_typed('?') { app.page = :playing }
    // The keys that make moves do nothing on these pages, so that one too many does no harm.
    :leaving => {
      if is_typed('e') { app.clock_off() }
      if is_typed('m') { app.move_on() }
    }
    :results(hers) => {
      if is_typed('g') {
        app.page = :debrief(Debrief.new(app.history, hers))
      } else if app.history.first_try is some(first_try) and is_typed('b') {
        app.page = :debrief(Debrief.new(first_try.value, hers))
      }

      if is_typed('r') { app.start(app.level) }
      if is_typed('m') { app.move_on() }
    }
    :debrief(_) => handle_debrief(edit app)
    :debrief_overview(debrief) => if ui.is_pressed(:escape) or is_typed('v') {
      app.page = :debrief(debrief)
    }
  }
}

fn handle_menu(edit app: App) {
  for at, level in Level.all {
    if is_typed(level_keys[at]) { app.start(level) }
  }
}

fn handle_moves(edit app: App) {
  for lane in 0..lane_count {
    if is_typed(park_keys[lane]) { app.play(:park(lane)) }
    if is_typed(release_keys[lane]) { app.play(:release(lane)) }
  }

  if is_typed(' ') { app.play(:wait) }
}

fn handle_debrief(edit app: App) {
  :debrief(debrief) = edit app.page else return
  if ui.is_pressed(:right) { debrief.go_by(1) }
  if ui.is_pressed(:left) { debrief.go_by(-1) }
  if ui.is_pressed(:down) { debrief.go_by(10) }
  if ui.is_pressed(:up) { debrief.go_by(-10) }
  if ui.is_pressed(:tab) { debrief.switch_shift() }
  if is_typed('x') { debrief.go_to_next_miss() }
  if is_typed('v') {
    app.page = :debrief_overview(debrief)
  } else if ui.is_pressed(:escape) {
    app.page = :results(debrief.hers)
  } else if ui.is_pressed(:enter) {
    app.take_over()
  }
}

table keys_on(page: Page) -> List<(Str, Str)> {
  :menu                => [("123", "start a shift"), ("q", "quit")]
  :playing             => [("1234", "park"), ("asdf", "release"), ("Space", "wait"), ("v", "overview"), ("?", "help"), ("q", "quit")]
  :overview            => [("Esc or v", "back to the shift"), ("q", "quit")]
  :help                => [("Esc", "back to the shift")]
  :leaving             => [("y", "yes, quit"), ("n", "no, keep playing"), ("e", "clock off, and see the results"), ("m", "menu")]
  :results(_)          => [("g", "debrief"), ("r", "replay this shift"), ("m", "menu, for a new one"), ("q", "quit")]
  :debrief(_)          => [("←→", "turn"), ("↑↓", "ten"), ("Tab", "swap"), ("x", "misses"), ("v", "overview"), ("Enter", "play"), ("Esc", "back"), ("q", "quit")]
  :debrief_overview(_) => [("Esc or v", "back to the debrief"), ("q", "quit")]
}

fn picture(app: App) -> Frame {
  var frame = Frame.new((look.columns, look.rows))
  draw_header(edit frame, app)
  match app.page {
    :menu => menu_view.draw_menu(edit frame, app.seed)
    :playing =>
      draw_shift(edit frame, app.shift(), app.refusal.map(refusal => explain(refusal)) else "")
    :overview => draw_overview(edit frame, app.shift())
    :help => menu_view.draw_help(edit frame)
    :leaving => draw_shift(edit frame, app.shift(), question)
    :results(hers) => results_view.draw(edit frame, app, hers.score())
    :debrief(debrief) => draw_debrief(edit frame, debrief)
    :debrief_overview(debrief) => draw_overview(edit frame, debrief.moment())
  }

  var keys = keys_on(app.page)
  if app.page is :results(_) and app.history.is_practice() { keys.insert(1, ("b", "first try")) }

  // The debrief has so many keys that they only fit closer together.
  gap = if app.page is :debrief(_) { 2 } else { 3 }
  frame.put_row(1, look.rows - 1, look.key_help(keys, gap))
  frame
}

fn draw_shift(edit frame: Frame, shift: Shift, message: Str) {
  board_view.draw(edit frame, 1, shift)
  hall_view.draw(edit frame, hall_row, shift)
  frame.put(1, message_row, message, look.bad)
}

fn draw_debrief(edit frame: Frame, debrief: Debrief) {
  draw_shift(edit frame, debrief.moment(), "")
  debrief_view.draw_progress(edit frame, hall_row - 1, debrief)
  debrief_view.draw_move(edit frame, message_row, debrief)
}

// The largest shift needs every row, so there's none for a message.
fn draw_overview(edit frame: Frame, shift: Shift) {
  flights = shift.flights.size
  board_view.draw(edit frame, 1, shift, slots: flights)
  hall_view.draw_whole_belts(edit frame, 3 + flights, shift)
}

fn explain(refusal: Refusal) -> Text {
  match refusal {
    :nothing_waiting => "No bag is waiting. Press Space to let a turn pass."
    :lane_full(lane) =>
      "Lane {lane + 1} is full. Choose another, or release it with {release_keys[lane]}."
    :lane_empty(lane) => "Lane {lane + 1} is empty."
  }
}

fn draw_header(edit frame: Frame, app: App) {
  line = match app.page {
    :menu => " {title}".pad_end(look.columns)
    :playing | :overview | :help | :leaving | :results(_) =>
      top_line(if app.history.is_practice() { "PRACTICE" } else { title }, app.level, app.shift())
    :debrief(debrief) | :debrief_overview(debrief) =>
      top_line(debrief_title(debrief), app.level, debrief.moment())
  }

  frame.put(0, 0, line, look.sign)
}

fn debrief_title(debrief: Debrief) -> Text {
  if debrief.shows_hers { return "DEBRIEF: {rival.name}'s shift" }
  if debrief.mine.is_practice() { "DEBRIEF: your practice" } else { "DEBRIEF: your shift" }
}

fn top_line(name: Str, level: Level, shift: Shift) -> Text {
  hall = shift.hall
  heading = " {name}  {look.clock(shift.now)}  {level.title}"
  score = "Loaded {hall.loaded.size}   Missed {hall.missed.size}   To go {shift.bags_to_go()} "
  heading + score.pad_start(look.columns - heading.size)
}
