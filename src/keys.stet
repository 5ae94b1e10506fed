// The keys: which ones each page names, and what they do.
part key_rules

import extra/term_ui as ui
import ./app { App, Page }
import ./debrief { Debrief }
import ./hall { lane_count }
import ./timetable { Level }

pub const level_keys: [Char; 3] = ['1', '2', '3']
pub const park_keys: [Char; lane_count] = ['1', '2', '3', '4']
pub const release_keys: [Char; lane_count] = ['a', 's', 'd', 'f']

// The keys that each page names on its bottom line, with what they do.
pub table names_on(page: Page, is_practice: Bool) -> List<(Str, Str)> {
  :menu                | _     => [("123", "start a shift"), ("q", "quit")]
  :playing             | _     => [("1234", "park"), ("asdf", "release"), ("Space", "wait"), ("v", "overview"), ("?", "help"), ("q", "quit")]
  :overview            | _     => [("Esc or v", "back to the shift"), ("q", "quit")]
  :help                | _     => [("Esc", "back to the shift")]
  :leaving             | _     => [("y", "yes, quit"), ("n", "no, keep playing"), ("e", "clock off, and see the results"), ("m", "menu")]
  :results(_)          | true  => [("g", "debrief"), ("b", "first try"), ("r", "replay this shift"), ("m", "menu, for a new one"), ("q", "quit")]
  :results(_)          | false => [("g", "debrief"), ("r", "replay this shift"), ("m", "menu, for a new one"), ("q", "quit")]
  :debrief(_)          | _     => [("←→", "turn"), ("↑↓", "ten"), ("Tab", "swap"), ("x", "misses"), ("v", "overview"), ("Enter", "play"), ("Esc", "back"), ("q", "quit")]
  :debrief_overview(_) | _     => [("Esc or v", "back to the debrief"), ("q", "quit")]
}

// Every character key is read through this, so that Caps Lock makes no difference.
fn is_typed(key: Char) -> Bool {
  ui.is_pressed(:char(key)) or ui.is_pressed(:char(key.upper_ascii()))
}

// The keys that work on a terminal of any size.
pub fn handle_quitting(edit app: App) {
  // Asking and answering change nothing but the page, and never lead to the menu or the results.
  claim only_page_changed(old app, app)
  claim is_under_way(app.page) == is_under_way(old app.page)

  // During a shift, the game quits only at a y, and only if the question was already up.
  claim before ui.quit() {
    not is_under_way(old app.page) or (old app.page is :leaving and was_typed('y', 'Y'))
  }

  match app.page {
    :menu | :results(_) | :debrief(_) | :debrief_overview(_) => if is_typed('q') { ui.quit() }
    :playing | :overview | :help => if is_typed('q') { app.page = :leaving }
    :leaving => {
      if is_typed('y') { ui.quit() }
      if ui.is_pressed(:escape) or is_typed('n') { app.page = :playing }
    }
  }
}

// The keys that work only while their page can be seen.
pub fn handle_page(edit app: App) {
  claim ui.quit never called
  claim before App.clock_off(_) { old app.page is :leaving and was_typed('e', 'E') }
  claim overview_changes_nothing(old app, app)
  claim menu_needs_question(old app, app)
  claim no_debrief_during_shift(old app, app)
  claim debrief_opens_on_my_shift(old app, app)
  claim debrief_opens_on_her_shift(old app, app)
  claim debrief_only_looks_or_practices(old app, app)
  claim first_try_is_kept(old app, app)

  // Only the main screen has keys that make moves, so one too many does no harm on the next page.
  match app.page {
    :menu => handle_menu(edit app)
    :playing => handle_playing(edit app)
    :overview => handle_overview(edit app)
    :help => handle_help(edit app)
    :leaving => handle_leaving(edit app)
    :results(_) => handle_results(edit app)
    :debrief(_) => handle_debrief(edit app)
    :debrief_overview(_) => handle_debrief_overview(edit app)
  }
}

fn handle_menu(edit app: App) {
  for at, level in Level.all {
    if is_typed(level_keys[at]) { app.start(level) }
  }
}

fn handle_playing(edit app: App) {
  for lane in 0..lane_count {
    if is_typed(park_keys[lane]) { app.play(:park(lane)) }
    if is_typed(release_keys[lane]) { app.play(:release(lane)) }
  }

  if is_typed(' ') { app.play(:wait) }
  if is_typed('v') { app.page = :overview }
  if is_typed('?') { app.page = :help }
}

fn handle_overview(edit app: App) {
  if ui.is_pressed(:escape) or is_typed('v') { app.page = :playing }
}

fn handle_help(edit app: App) {
  if ui.is_pressed(:escape) or is_typed('?') { app.page = :playing }
}

// The question's other answers work at any size, so they're in `handle_quitting`.
fn handle_leaving(edit app: App) {
  if is_typed('e') { app.clock_off() }
  if is_typed('m') { app.move_on() }
}

fn handle_results(edit app: App) {
  :results(hers) = app.page else return
  if is_typed('g') {
    app.page = :debrief(Debrief.new(app.history, hers))
  } else if app.history.first_try is some(first_try) and is_typed('b') {
    app.page = :debrief(Debrief.new(first_try.value, hers))
  }

  if is_typed('r') { app.start(app.level) }
  if is_typed('m') { app.move_on() }
}

fn handle_debrief(edit app: App) {
  :debrief(debrief) = edit app.page else return
  if ui.is_pressed(:right) { debrief.go_by(1) }
  if ui.is_pressed(:left) { debrief.go_by(-1) }
  if ui.is_pressed(:down) { debrief.go_by(10) }
  if ui.is_pressed(:up) { debrief.go_by(-10) }
  if ui.is_pressed(:tab) { debrief.switch_shift() }
  if is_typed('x') { debrief.go_to_next_miss() }
  if is_typed('v') {
    app.page = :debrief_overview(debrief)
  } else if ui.is_pressed(:escape) {
    app.page = :results(debrief.hers)
  } else if ui.is_pressed(:enter) {
    app.take_over()
  }
}

fn handle_debrief_overview(edit app: App) {
  :debrief_overview(debrief) = app.page else return
  if ui.is_pressed(:escape) or is_typed('v') { app.page = :debrief(debrief) }
}
