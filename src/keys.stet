// The keys: which ones each page names, and what they do.
import extra/term_ui as ui
import ./app { App, Page }
import ./debrief { Debrief }
import ./hall { lane_count }
import ./timetable { Level }

pub const level_keys: [Char; 3] = ['1', '2', '3']
pub const park_keys: [Char; lane_count] = ['1', '2', '3', '4']
pub const release_keys: [Char; lane_count] = ['a', 's', 'd', 'f']

// The keys that each page names on its bottom line, with what they do.
pub table names_on(page: Page, is_practice: Bool) -> List<(Str, Str)> {
  :menu                | _     => [("123", "start a shift"), ("q", "quit")]
  :playing             | _     => [("1234", "park"), ("asdf", "release"), ("Space", "wait"), ("v", "overview"), ("?", "help"), ("q", "quit")]
  :overview            | _     => [("Esc or v", "back to the shift"), ("q", "quit")]
  :help                | _     => [("Esc", "back to the shift")]
  :leaving             | _     => [("y", "yes, quit"), ("n", "no, keep playing"), ("e", "clock off, and see the results"), ("m", "menu")]
  :results(_)          | true  => [("g", "debrief"), ("b", "first try"), ("r", "replay this shift"), ("m", "menu, for a new one"), ("q", "quit")]
  :results(_)          | false => [("g", "debrief"), ("r", "replay this shift"), ("m", "menu, for a new one"), ("q", "quit")]
  :debrief(_)          | _     => [("←→", "turn"), ("↑↓", "ten"), ("Tab", "swap"), ("x", "misses"), ("v", "overview"), ("Enter", "play"), ("Esc", "back"), ("q", "quit")]
  :debrief_overview(_) | _     => [("Esc or v", "back to the debrief"), ("q", "quit")]
}

// Every character key is read through this, so that Caps Lock makes no difference.
fn is_typed(key: Char) -> Bool {
  ui.is_pressed(:char(key)) or ui.is_pressed(:char(key.upper_ascii()))
}

spec fn was_typed(small: Char, capital: Char) -> Bool {
  ui.is_pressed(key: :char(small)) returned true or ui.is_pressed(key: :char(capital)) returned true
}

spec fn is_under_way(page: Page) -> Bool {
  page is not :menu | :results(_) | :debrief(_) | :debrief_overview(_)
}

// The keys that work on a terminal of any size.
pub fn handle_quitting(edit app: App) {
  // Asking and answering change nothing but the page, and never lead to the menu or the results.
  claim app == App { ..old app, page: app.page }
  claim is_under_way(app.page) == is_under_way(old app.page)

  // During a shift, the game quits only at a y, and only if the question was already up.
  claim before ui.quit() {
    not is_under_way(old app.page) or (old app.page is :leaving and was_typed('y', 'Y'))
  }

  match app.page {
    :menu | :results(_) | :debrief(_) | :debrief_overview(_) => if is_typed('q') { ui.quit() }
    :playing | :overview | :help => if is_typed('q') { app.page = :leaving }
    :leaving => {
      if is_typed('y') { ui.quit() }
      if ui.is_pressed(:escape) or is_typed('n') { app.page = :playing }
    }
  }
}

spec fn debrief_on(page: Page) -> Debrief? {
  if page is :debrief(debrief) | :debrief_overview(debrief) { debrief } else { none }
}

spec fn shows_same_shifts(page: Page, was: Debrief) -> Bool {
  if page is :results(hers) { return hers == was.hers }
  debrief_on(page) is some(debrief) and debrief.mine == was.mine and debrief.hers == was.hers
}

// The keys that work only while their page can be seen.
pub fn handle_page(edit app: App) {
  claim ui.quit never called

  // No key changes the shift while the overview is up.
  claim if old app.page is :overview {
    app == App { ..old app, page: app.page } and app.page is :overview | :playing
  }

  // The player only clocks off at an e, and only if the question was already up.
  claim before App.clock_off(_) { old app.page is :leaving and was_typed('e', 'E') }

  // There's no debrief while a shift is under way.
  claim if is_under_way(old app.page) { debrief_on(app.page) is none }

  // A debrief opens on the first try at a b, and otherwise on the shift as it was just played.
  claim if old app.page is :results(_) and debrief_on(app.page) is some(opened) {
    if was_typed('b', 'B') {
      old app.history.first_try is some(first_try) and opened.mine == first_try.value
    } else {
      opened.mine == old app.history
    }
  }

  // Either way, it has the shift that Marijke's score came from, and only the page changes.
  claim if old app.page is :results(hers) and debrief_on(app.page) is some(opened) {
    opened.hers == hers and app == App { ..old app, page: app.page }
  }

  // Looking changes neither shift, and the only way back into play is as practice.
  claim if debrief_on(old app.page) is some(was) {
    if app.page is :playing {
      app.history.first_try == (old app.history.first_try else Frozen.of(was.mine))
    } else {
      app == App { ..old app, page: app.page } and shows_same_shifts(app.page, was)
    }
  }

  // Practice stays practice, and keeps every turn of the first try, until a new shift or the menu
  // replaces it.
  claim if old app.history.first_try is some(first_try) {
    app.history.first_try == first_try
      or (old app.page is :menu | :leaving | :results(_)
        and app.shift().now == 0
        and app.history.steps.is_empty())
  }

  match app.page {
    :menu => handle_menu(edit app)
    :playing => {
      handle_moves(edit app)
      if is_typed('v') { app.page = :overview }
      if is_typed('?') { app.page = :help }
    }
    :overview => if ui.is_pressed(:escape) or is_typed('v') { app.page = :playing }
    :help => if ui.is_pressed(:escape) or is_typed('?') { app.page = :playing }
    // The keys that make moves do nothing on these pages, so that one too many does no harm.
    :leaving => {
      if is_typed('e') { app.clock_off() }
      if is_typed('m') { app.move_on() }
    }
    :results(hers) => {
      if is_typed('g') {
        app.page = :debrief(Debrief.new(app.history, hers))
      } else if app.history.first_try is some(first_try) and is_typed('b') {
        app.page = :debrief(Debrief.new(first_try.value, hers))
      }

      if is_typed('r') { app.start(app.level) }
      if is_typed('m') { app.move_on() }
    }
    :debrief(_) => handle_debrief(edit app)
    :debrief_overview(debrief) => if ui.is_pressed(:escape) or is_typed('v') {
      app.page = :debrief(debrief)
    }
  }
}

fn handle_menu(edit app: App) {
  for at, level in Level.all {
    if is_typed(level_keys[at]) { app.start(level) }
  }
}

fn handle_moves(edit app: App) {
  for lane in 0..lane_count {
    if is_typed(park_keys[lane]) { app.play(:park(lane)) }
    if is_typed(release_keys[lane]) { app.play(:release(lane)) }
  }

  if is_typed(' ') { app.play(:wait) }
}

fn handle_debrief(edit app: App) {
  :debrief(debrief) = edit app.page else return
  if ui.is_pressed(:right) { debrief.go_by(1) }
  if ui.is_pressed(:left) { debrief.go_by(-1) }
  if ui.is_pressed(:down) { debrief.go_by(10) }
  if ui.is_pressed(:up) { debrief.go_by(-10) }
  if ui.is_pressed(:tab) { debrief.switch_shift() }
  if is_typed('x') { debrief.go_to_next_miss() }
  if is_typed('v') {
    app.page = :debrief_overview(debrief)
  } else if ui.is_pressed(:escape) {
    app.page = :results(debrief.hers)
  } else if ui.is_pressed(:enter) {
    app.take_over()
  }
}
