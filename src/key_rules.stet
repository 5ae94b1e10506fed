// The rules that the keys are proved to keep. `earlier` and `later` are the game on either side of
// one key.
part of keys

spec fn was_typed(small: Char, capital: Char) -> Bool {
  ui.is_pressed(key: :char(small)) returned true or ui.is_pressed(key: :char(capital)) returned true
}

spec fn is_under_way(page: Page) -> Bool {
  page is not :menu | :results(_) | :debrief(_) | :debrief_overview(_)
}

spec fn only_page_changed(earlier: App, later: App) -> Bool {
  later == App { ..earlier, page: later.page }
}

spec fn debrief_on(page: Page) -> Debrief? {
  if page is :debrief(debrief) | :debrief_overview(debrief) { debrief } else { none }
}

spec fn shows_same_shifts(page: Page, was: Debrief) -> Bool {
  if page is :results(hers) { return hers == was.hers }
  debrief_on(page) is some(debrief) and debrief.mine == was.mine and debrief.hers == was.hers
}

// No key changes the shift while the overview is up.
spec fn overview_changes_nothing(earlier: App, later: App) -> Bool {
  if earlier.page is :overview {
    only_page_changed(earlier, later) and later.page is :overview | :playing
  }
}

// A shift is only abandoned for the menu at an m, and only if the question was already up.
spec fn menu_needs_question(earlier: App, later: App) -> Bool {
  if is_under_way(earlier.page) and later.page is :menu {
    earlier.page is :leaving and was_typed('m', 'M')
  }
}

// There's no debrief while a shift is under way.
spec fn no_debrief_during_shift(earlier: App, later: App) -> Bool {
  if is_under_way(earlier.page) { debrief_on(later.page) is none }
}

// A debrief opens on the first try at a b, and otherwise on the shift as it was just played.
spec fn debrief_opens_on_my_shift(earlier: App, later: App) -> Bool {
  if earlier.page is :results(_) and debrief_on(later.page) is some(opened) {
    if was_typed('b', 'B') {
      earlier.history.first_try is some(first_try) and opened.mine == first_try.value
    } else {
      opened.mine == earlier.history
    }
  }
}

// A debrief opens on the shift that Marijke's score came from, and only the page changes.
spec fn debrief_opens_on_her_shift(earlier: App, later: App) -> Bool {
  if earlier.page is :results(hers) and debrief_on(later.page) is some(opened) {
    opened.hers == hers and only_page_changed(earlier, later)
  }
}

// Looking changes neither shift, and the only way back into play is as practice.
spec fn debrief_only_looks_or_practices(earlier: App, later: App) -> Bool {
  if debrief_on(earlier.page) is some(was) {
    if later.page is :playing {
      later.history.first_try == (earlier.history.first_try else Frozen.of(was.mine))
    } else {
      only_page_changed(earlier, later) and shows_same_shifts(later.page, was)
    }
  }
}

// Practice stays practice, and keeps every turn of the first try, until a new shift or the menu
// replaces it.
spec fn first_try_is_kept(earlier: App, later: App) -> Bool {
  if earlier.history.first_try is some(first_try) {
    later.history.first_try == first_try
      or (earlier.page is :menu | :leaving | :results(_)
        and later.history.shift.now == 0
        and later.history.steps.is_empty())
  }
}
