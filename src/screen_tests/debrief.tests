// The debrief: stepping through both shifts, the bags left behind, and its overview.
import ../debrief { Debrief }
import ../look
import ../rival
import ../timetable { Level }
import ./advice { fair_story }
import ./game {
  Game, down, enter, escape, is_hers_at, is_mine_at, keys_to, left, move_row, progress_row, right,
  shift_on, short_shift, tab, top, up,
}

// The debrief of the short shift, with my record and Marijke's swapped, since hers ends first.
fn debrief_with_mine_shorter() -> Game {
  var game = short_shift()
  _ = game.press("g")
  :debrief(debrief) = game.app.page else panic("there's no debrief")
  game.app.page = :debrief(Debrief.new(debrief.hers, debrief.mine))
  game
}

test "the debrief opens at my first turn, and shows no delay before it was announced" {
  var game = short_shift()
  first = game.press("g")
  expect is_mine_at(first, "05:00") and first.contains("Loaded: you 0, Marijke 0.")
  expect game.press(left) == first and game.press(up) == first

  third = game.press(right.repeat(3))
  expect is_mine_at(third, "05:15") and third.contains("·    LIS↺  LIS↺ ►a")
  expect not third.contains("DELAY")
  expect game.press(right.repeat(2)).contains("LIS  Lisbon    DELAY in 3")
}

test "Tab keeps the turn, even past the end of her shift" {
  var game = short_shift()
  screen = game.press("g" + down.repeat(3) + tab)
  expect is_hers_at(screen, "07:30") and screen.contains("Loaded: you 0, Marijke 9.")
  expect screen.contains("Sorter ◄─ KRK✓─ KRK✓─ GVA↺──")

  end = game.press(down.repeat(3))
  expect is_hers_at(end, "09:20") and top(end).ends_with("Loaded 27   Missed 0   To go 0")
  expect is_mine_at(game.press(tab), "09:50") and is_mine_at(game.press(right), "09:50")
  expect is_mine_at(game.press(up), "09:00")
}

test "the debrief goes on to the end of her shift if mine was the shorter" {
  var game = debrief_with_mine_shorter()
  expect is_mine_at(game.press(down.repeat(9)), "09:20")
  expect is_hers_at(game.press(tab), "09:50") and is_hers_at(game.press(left), "09:45")
}

test "Left and Up count back from the end of her shift, and Tab swaps on the new turn" {
  var game = Game.new(1)
  expect is_hers_at(game.press("1" + " ".repeat(58) + "g" + down.repeat(6) + tab), "09:20")
  expect is_mine_at(game.press(tab), "09:50")
  expect is_hers_at(game.press(tab + left), "09:15")
  expect is_mine_at(game.press(tab), "09:15")
  expect is_hers_at(game.press(down + tab + up), "08:30")
}

test "Left and Up count back from the end of my shift if it was the shorter" {
  var game = debrief_with_mine_shorter()
  (key, time) = each((left, "09:15"), (up, "08:30"))
  expect is_mine_at(game.press(down.repeat(6) + key), time) and is_hers_at(game.press(tab), time)
}

test "Esc goes back to the results as they were, and g starts again from my first turn" {
  var game = short_shift()
  before = copy game.app
  results = game.press("")
  expect results.lines()[23].trim()
    == "g debrief   r replay this shift   m menu, for a new one   q quit"
  first = game.press("g")
  expect game.press(down + tab + escape) == results and game.app == before
  expect game.press("g") == first
}

test "the debrief ignores moves, keeps its place on a small terminal, and quits at once" {
  var game = short_shift()
  screen = game.press("g" + down)
  expect is_mine_at(screen, "05:50") and game.press(" 1234asdfrmgy?") == screen

  game.resize((60, 20))
  expect game.press(right + enter + tab + "xv" + escape).contains("needs 80 columns")
  if each(true, false) {
    game.resize((80, 24))
    expect game.press("") == screen
  }

  expect not game.has_quit()
  _ = game.press("q")
  expect game.has_quit()
}

test "there's no debrief while a shift is under way, or on the menu" {
  var game = Game.new(1)
  screen = game.press(each("1     ", "1     v", "1     ?", "1     q", ""))
  before = copy game.app
  expect game.press("gx" + tab + enter + left) == screen and game.app == before
}

test "the debrief shows each turn as I saw it, and ends on the results' scores" (
  level: Level,
  seed: u64,
) {
  set_time_limit(120s)
  var game = Game.new(seed)
  game.app.start(level)
  seen = game.play_at_random(seed)
  results = game.press("")
  before = copy game.app

  for turn in seen {
    screen = game.press("g" + keys_to(turn.shift.now))
    expect shift_on(screen) == shift_on(turn.screen)
    overview = game.press("v")
    expect top(overview) == top(screen) and overview.lines()[1..23] == turn.overview.lines()[1..23]
    expect game.press(escape) == screen
    expect move_row(screen) == fair_story(turn.shift, turn.move)
    expect game.press(escape) == results
  }

  mine = game.shift().hall.loaded.size
  hers = rival.work(timetable.plan(level, seed)).score()
  expect results.contains("You loaded {mine} of") and results.contains("and loaded {hers}.")
  end = game.press("g" + down.repeat(12))
  expect end.contains("Loaded: you {mine}, Marijke {hers}.") and top(end).contains("Loaded {mine} ")
  expect top(game.press(tab)).contains("Loaded {hers} ")
  expect game.press(escape) == results and game.app == before
}

test "x goes to each flight that left bags behind, counting those still in a lane" {
  var game = short_shift()
  first = game.press("gx")
  expect is_mine_at(first, "07:20") and progress_row(first).ends_with(". IST left 3 behind.")

  second = game.press("x")
  expect is_mine_at(second, "07:35") and progress_row(second).ends_with(". LIS left 4 behind.")
  expect second.contains("LIS✗  LIS✗ ►a") and top(second).contains("Missed 5 ")

  last = game.press("xxxxx")
  expect is_mine_at(last, "09:50") and move_row(last) == "The shift has ended."
  expect progress_row(last) == "Loaded: you 0, Marijke 27. FAO left 3 behind."

  stuck = game.press("x")
  expect progress_row(stuck) == "Loaded: you 0, Marijke 27. FAO left 3 behind. No more misses."
  expect shift_on(stuck) == shift_on(last) and game.press(each(left + right, tab + tab)) == last
}

test "x and Enter each take down the other's reason for doing nothing" {
  var game = short_shift()
  _ = game.press("g" + down.repeat(3) + tab)
  no_misses = game.press("x")
  expect progress_row(no_misses).ends_with("No more misses.")

  refused = game.press(enter)
  expect progress_row(refused) == "Loaded: you 0, Marijke 9."
  expect move_row(refused) == "Marijke released lane 4. You can only take over your own shift."
  expect game.press("x") == no_misses and move_row(no_misses) == "Marijke released lane 4."
}

test "x looks in the shift that's shown" {
  var game = short_shift()
  screen = game.press("g" + down.repeat(3) + tab + "x")
  expect is_hers_at(screen, "07:30")
  expect progress_row(screen) == "Loaded: you 0, Marijke 9. No more misses."
  expect is_mine_at(game.press(tab + "x"), "07:35")
}

test "two flights that close together are both named, however I got to their turn" {
  var game = Game.new(5)
  results = game.press("3" + " ".repeat(99))
  screen = game.press("g" + "x".repeat(7))
  expect is_mine_at(screen, "10:55")
  expect progress_row(screen).ends_with(". DUB left 6 and OSL left 6 behind.")
  expect not game.press(left).contains("behind") and game.press(right) == screen
  expect game.press(escape) == results and results.contains("You loaded 0 of 61 bags.")
}

test "x stops at just the closings of the flights that missed bags, and names each one" (
  level: Level,
  seed: u64,
) {
  set_time_limit(120s)
  var game = Game.new(seed)
  game.app.start(level)
  _ = game.play_at_random(seed)
  shows_hers = seed % 2 == 0
  end = if shows_hers { rival.work(timetable.plan(level, seed)).shift } else { copy game.shift() }
  var screen = game.press(if shows_hers { "g" + tab } else { "g" })
  for turn in 0..=end.now {
    var named = List<Text>()
    for at, flight in end.flights {
      missed = end.hall.missed.count(bag => bag.flight == at)
      if flight.window.closes == turn and missed > 0 {
        named.push("{flight.city.code} left {missed}")
      }
    }

    if named.is_empty() { continue }
    screen = game.press("x")
    expect top(screen).contains(look.clock(turn))
    expect progress_row(screen).ends_with(". {named.join(" and ")} behind.")
  }

  expect progress_row(game.press("x")) == "{progress_row(screen)} No more misses."
}

// The row has no room for a third. A flight's delay can take it to the closing of the next flight,
// if that's delayed too, or of the one after that, but never of both.
test "no more than two flights ever close on the same turn" (level: Level, seed: u64) {
  plan = timetable.plan(level, seed)
  var closings = plan.departures.map(departure => departure.window.closes)
  for delay in plan.delays { closings[delay.flight] += delay.turns }
  expect closings.all(turn => closings.count(other => other == turn) <= 2)
}

test "v opens the overview of the moment that's shown, and only Esc, v and q work there" {
  var game = short_shift()
  screen = game.press("g" + down.repeat(3) + tab)
  overview = game.press("v")
  expect is_hers_at(overview, "07:30")
  expect overview.lines().any(line => line.words().list() == ["Waiting", "◄", "MAD"])
  expect overview.lines()[23].trim() == "Esc or v back to the debrief   q quit"
  expect game.press(" 1axrmg" + enter + right + down + tab) == overview
  expect game.press(each(escape, "v")) == screen
}

test "q quits at once from the debrief's overview, at any size" {
  var game = short_shift()
  _ = game.press("gv")
  game.resize(each((80, 24), (60, 20)))
  _ = game.press("q")
  expect game.has_quit()
}

test "the debrief names all of its keys" {
  var game = short_shift()
  expect game.press("g").lines()[23].trim()
    == "←→ turn  ↑↓ ten  Tab swap  x misses  v overview  Enter play  Esc back  q quit"
}
