// These tests use the debrief as a player would, by its keys and its screen.
import random
import ./app { App }
import ./helpers { shift_of }
import ./history { History, Step }
import ./screen_tests/game {
  Game, down, early_night, enter, escape, expect_replays, is_hers_at, is_mine_at, keys_to, left,
  move_row, progress_row, report, right, shift_on, short_shift, tab, top, up,
}
import ./timetable { Level }

test "the debrief opens at my first turn, and shows no delay before it was announced" {
  var game = short_shift()
  first = game.press("g")
  expect is_mine_at(first, "05:00") and first.contains("Loaded: you 0, Marijke 0.")
  expect game.press(left) == first and game.press(up) == first

  third = game.press(right.repeat(3))
  expect is_mine_at(third, "05:15") and third.contains("·    LIS↺  LIS↺ ►a")
  expect not third.contains("DELAY")
  expect game.press(right.repeat(2)).contains("LIS  Lisbon    DELAY in 3")
}

test "Tab keeps the turn, even past the end of her shift" {
  var game = short_shift()
  screen = game.press("g" + down.repeat(3) + tab)
  expect is_hers_at(screen, "07:30") and screen.contains("Loaded: you 0, Marijke 9.")
  expect screen.contains("Sorter ◄─ KRK✓─ KRK✓─ GVA↺──")

  end = game.press(down.repeat(3))
  expect is_hers_at(end, "09:20") and top(end).ends_with("Loaded 27   Missed 0   To go 0")
  expect is_mine_at(game.press(tab), "09:50") and is_mine_at(game.press(right), "09:50")
  expect is_mine_at(game.press(up), "09:00")
}

test "the debrief goes on to the end of her shift if mine was the shorter" {
  var game = short_shift()
  _ = game.press("g")
  :debrief(debrief) = game.app.page else panic("there's no debrief")
  game.app.page = :debrief(Debrief.new(debrief.hers, debrief.mine))
  expect is_mine_at(game.press(down.repeat(9)), "09:20")
  expect is_hers_at(game.press(tab), "09:50") and is_hers_at(game.press(left), "09:45")
}

test "Esc goes back to the results as they were, and g starts again from my first turn" {
  var game = short_shift()
  before = copy game.app
  results = game.press("")
  expect results.lines()[23].trim()
    == "g debrief   r replay this shift   m menu, for a new one   q quit"
  first = game.press("g")
  expect game.press(down + tab + escape) == results and game.app == before
  expect game.press("g") == first
}

test "the debrief ignores moves, keeps its place on a small terminal, and quits at once" {
  var game = short_shift()
  screen = game.press("g" + down)
  expect is_mine_at(screen, "05:50") and game.press(" 1234asdfrmgy?") == screen

  game.resize((60, 20))
  expect game.press(right + enter + tab + "xv" + escape).contains("needs 80 columns")
  if each(true, false) {
    game.resize((80, 24))
    expect game.press("") == screen
  }

  expect not game.has_quit()
  _ = game.press("q")
  expect game.has_quit()
}

test "there's no debrief while a shift is under way, or on the menu" {
  var game = Game.new(1)
  screen = game.press(each("1     ", "1     v", "1     ?", "1     q", ""))
  before = copy game.app
  expect game.press("gx" + tab + enter + left) == screen and game.app == before
}

test "the debrief tells the move that was made next, and what Marijke would have done" {
  var game = short_shift()
  (keys, story) = each(
    ("", "You parked LIS in lane 1. Marijke would have done the same."),
    (right.repeat(3), "You waited. Marijke would have parked BON in lane 2."),
    (down.repeat(2) + right.repeat(2), "You waited. Marijke would have released lane 1."),
    (down.repeat(3) + tab, "Marijke released lane 4."),
    (down.repeat(6), "The shift has ended."),
    (down.repeat(6) + tab, "The shift has ended."),
  )

  expect move_row(game.press("g" + keys)) == story
}

// The flights of the bags on the loop and in the lanes just after a move, whichever lane is which.
fn outcome(shift: Shift, move: Move) -> List<List<Size>> {
  var hall = copy shift.hall
  match move {
    :park(lane) => hall.park(lane)
    :release(lane) => hall.release(lane)
    :wait => {}
  }

  lanes = hall.lanes.map(bags => bags.map(bag => bag.flight))
  lanes.sorted() + [hall.circling.map(bag => bag.flight)]
}

// Marijke has something to correct just if her move would have left the bags differently.
fn fair_story(shift: Shift, move: Move) -> Text {
  advice = rival.choose(shift)
  is_same = outcome(shift, advice) == outcome(shift, move)
  instead = if is_same { "done the same" } else { describe(advice, shift) }
  "You {describe(move, shift)}. Marijke would have {instead}."
}

test "the debrief shows each turn as I saw it, and ends on the results' scores" (
  level: Level,
  seed: u64,
) {
  set_time_limit(120s)
  var game = Game.new(seed)
  game.app.start(level)
  seen = game.play_at_random(seed)
  results = game.press("")
  before = copy game.app

  for turn in seen {
    screen = game.press("g" + keys_to(turn.shift.now))
    expect shift_on(screen) == shift_on(turn.screen)
    overview = game.press("v")
    expect top(overview) == top(screen) and overview.lines()[1..23] == turn.overview.lines()[1..23]
    expect game.press(escape) == screen
    expect move_row(screen) == fair_story(turn.shift, turn.move)
    expect game.press(escape) == results
  }

  mine = game.shift().hall.loaded.size
  hers = rival.work(timetable.plan(level, seed)).score()
  expect results.contains("You loaded {mine} of") and results.contains("and loaded {hers}.")
  end = game.press("g" + down.repeat(12))
  expect end.contains("Loaded: you {mine}, Marijke {hers}.") and top(end).contains("Loaded {mine} ")
  expect top(game.press(tab)).contains("Loaded {hers} ")
  expect game.press(escape) == results and game.app == before
}

test "x goes to each flight that left bags behind, counting those still in a lane" {
  var game = short_shift()
  first = game.press("gx")
  expect is_mine_at(first, "07:20") and progress_row(first).ends_with(". IST left 3 behind.")

  second = game.press("x")
  expect is_mine_at(second, "07:35") and progress_row(second).ends_with(". LIS left 4 behind.")
  expect second.contains("LIS✗  LIS✗ ►a") and top(second).contains("Missed 5 ")

  last = game.press("xxxxx")
  expect is_mine_at(last, "09:50") and move_row(last) == "The shift has ended."
  expect progress_row(last) == "Loaded: you 0, Marijke 27. FAO left 3 behind."

  stuck = game.press("x")
  expect progress_row(stuck) == "Loaded: you 0, Marijke 27. FAO left 3 behind. No more misses."
  expect shift_on(stuck) == shift_on(last) and game.press(each(left + right, tab + tab)) == last
}

test "x looks in the shift that's shown" {
  var game = short_shift()
  screen = game.press("g" + down.repeat(3) + tab + "x")
  expect is_hers_at(screen, "07:30")
  expect progress_row(screen) == "Loaded: you 0, Marijke 9. No more misses."
  expect is_mine_at(game.press(tab + "x"), "07:35")
}

test "two flights that close together are both named, however I got to their turn" {
  var game = Game.new(5)
  results = game.press("3" + " ".repeat(99))
  screen = game.press("g" + "x".repeat(7))
  expect is_mine_at(screen, "10:55")
  expect progress_row(screen).ends_with(". DUB left 6 and OSL left 6 behind.")
  expect not game.press(left).contains("behind") and game.press(right) == screen
  expect game.press(escape) == results and results.contains("You loaded 0 of 61 bags.")
}

test "x stops at just the closings of the flights that missed bags, and names each one" (
  level: Level,
  seed: u64,
) {
  set_time_limit(120s)
  var game = Game.new(seed)
  game.app.start(level)
  _ = game.play_at_random(seed)
  shows_hers = seed % 2 == 0
  end = if shows_hers { rival.work(timetable.plan(level, seed)).end } else { copy game.shift() }
  var screen = game.press(if shows_hers { "g" + tab } else { "g" })
  for turn in 0..=end.now {
    var named = List<Text>()
    for at, flight in end.flights {
      missed = end.hall.missed.count(bag => bag.flight == at)
      if flight.window.closes == turn and missed > 0 {
        named.push("{flight.city.code} left {missed}")
      }
    }

    if named.is_empty() { continue }
    screen = game.press("x")
    expect top(screen).contains(look.clock(turn))
    expect progress_row(screen).ends_with(". {named.join(" and ")} behind.")
  }

  expect progress_row(game.press("x")) == "{progress_row(screen)} No more misses."
}

// The row has no room for a third. A flight's delay can take it to the closing of the next flight,
// if that's delayed too, or of the one after that, but never of both.
test "no more than two flights ever close on the same turn" (level: Level, seed: u64) {
  plan = timetable.plan(level, seed)
  var closings = plan.departures.map(departure => departure.window.closes)
  for delay in plan.delays { closings[delay.flight] += delay.turns }
  expect closings.all(turn => closings.count(other => other == turn) <= 2)
}

test "v opens the overview of the moment that's shown, and only Esc, v and q work there" {
  var game = short_shift()
  screen = game.press("g" + down.repeat(3) + tab)
  overview = game.press("v")
  expect is_hers_at(overview, "07:30")
  expect overview.lines().any(line => line.words().list() == ["Waiting", "◄", "MAD"])
  expect overview.lines()[23].trim() == "Esc or v back to the debrief   q quit"
  expect game.press(" 1axrmg" + enter + right + down + tab) == overview
  expect game.press(each(escape, "v")) == screen
}

test "q quits at once from the debrief's overview, at any size" {
  var game = short_shift()
  _ = game.press("gv")
  game.resize(each((80, 24), (60, 20)))
  _ = game.press("q")
  expect game.has_quit()
}

test "the debrief names all of its keys" {
  var game = short_shift()
  expect game.press("g").lines()[23].trim()
    == "←→ turn  ↑↓ ten  Tab swap  x misses  v overview  Enter play  Esc back  q quit"
}

test "in her shift, or where mine has ended, Enter only says why I can't take over" {
  var game = short_shift()
  (keys, story) = each(
    (down.repeat(3) + tab, "Marijke released lane 4. You can only take over your own shift."),
    (down.repeat(6) + tab, "The shift has ended. You can only take over your own shift."),
    ("x".repeat(7), "The shift has ended. You can only take over at an earlier turn."),
  )

  results = copy game.app
  before = game.press("g" + keys)
  screen = game.press("x" + enter)
  expect move_row(screen) == story and screen.lines()[..22] == before.lines()[..22]
  expect game.press(left + right) == before
  _ = game.press(escape)
  expect game.app == results
}

// The short shift, just after taking over at 06:50.
fn practice() -> Game {
  var game = short_shift()
  _ = game.press("g" + down.repeat(2) + right.repeat(2) + enter)
  game
}

test "Enter plays on as practice, whose results give three scores and no verdict" {
  var game = practice()
  screen = game.press("")
  expect top(screen).starts_with("PRACTICE  06:50") and screen.contains("LIS✓  LIS✓ ►a")

  results = game.press("a" + " ".repeat(35))
  expect top(results).starts_with("PRACTICE")
    and report(results) == [
      "Your practice on shift 1 is over.",
      "You loaded 2 of 27 bags.",
      "Marijke worked the same shift, and loaded 27.",
      "On your first try, you loaded 0.",
    ]

  debrief = game.press("gxx")
  expect top(debrief).starts_with("DEBRIEF: your practice  07:35")
  expect progress_row(debrief).ends_with(". LIS left 2 behind.")
}

test "more practice keeps the first try's score, until r starts a new first try" {
  var game = practice()
  again = game.press("a" + " ".repeat(35) + "g" + enter + " ".repeat(58))
  expect again.contains("Your practice") and again.contains("You loaded 0 of 27 bags.")
  expect again.contains("On your first try, you loaded 0.")

  ordinary = game.press("r" + " ".repeat(58))
  expect ordinary.contains("The lost luggage desk would like a word.")
  expect not ordinary.lower_ascii().contains("practice") and not ordinary.contains("first try")

  _ = game.press("r11" + " ".repeat(20) + "a" + " ".repeat(35))
  expect game.press("g" + enter + " ".repeat(58)).contains("On your first try, you loaded 2.")
}

test "practice is a shift like any other, and says what it is on every page" {
  var game = practice()
  screen = game.press("")
  expect game.press("gx" + tab + enter + left) == screen
  expect top(game.press(each("v", "?", "d"))).starts_with("PRACTICE  06:50")
  question = game.press("q")
  expect top(question).starts_with("PRACTICE") and move_row(question) == "Abandon this shift?"
  expect not game.has_quit()
  expect top(game.press("m1")).starts_with("EARLY BAG LANES  05:00")
}

test "even a perfect practice gets no verdict" {
  var game = short_shift()
  _ = game.press("g" + enter)
  while game.app.page is :playing { game.app.play(rival.choose(game.shift())) }
  expect report(game.press(""))[1..] == [
    "You loaded 27 of 27 bags.",
    "Marijke worked the same shift, and loaded 27.",
    "On your first try, you loaded 0.",
  ]
}

test "after any practice, the same moves end a shift as they did, and the first try stands" (
  level: Level,
  seed: u64,
) {
  set_time_limit(120s)
  var game = Game.new(seed), rng = random.new(seed)
  game.app.start(level)
  _ = game.play_at_random(seed)
  first_try = game.app.history()
  for _ in 0..2 {
    before = copy game.app
    turn = rng.below(before.steps.size)
    shown = game.press("g" + keys_to(turn))
    expect shift_on(game.press(enter)) == shift_on(shown)
    for step in before.steps[turn..] { game.app.play(step.move) }
    expect game.app == App { ..before, first_try }

    // Other moves replace the later ones, and the earlier ones stand.
    _ = game.press("g" + keys_to(turn) + enter)
    _ = game.play_at_random(u64(rng.below(1000)))
    expect game.app.steps[..turn] == before.steps[..turn]
    expect game.press("")
      .contains("On your first try, you loaded {first_try.end.hall.loaded.size}.")
    expect_replays(game.app)
  }
}

test "no keys break the debrief or practice, or lose track of the shift" (choices: List<u8>) {
  set_time_limit(120s)
  var game = short_shift()
  _ = game.press("g")
  first_try = game.on_record()
  arrows = [up, down, down, left, right]
  keys = arrows[..] + [tab, enter, escape, "x", "v", "g", "b", "1", "a", " ".repeat(58)]
  for choice in choices.first_items(12) { _ = game.press(keys[choice % keys.size]) }
  expect_replays(game.app)
  expect game.app.first_try is none or game.app.first_try == first_try
}

test "b opens my first try from a practice's results, where g still opens the practice" {
  var game = early_night()
  results = game.press("g" + enter + "qe")
  expect report(results) == [
    "Your practice on shift 1 is over.",
    "You clocked off at 05:00.",
    "You loaded 0 of 27 bags.",
    "Marijke worked the same shift, and loaded 27.",
    "On your first try, you loaded 2.",
  ]

  first = game.press("b")
  expect is_mine_at(first, "05:00") and move_row(first).starts_with("You parked LIS in lane 1.")
  later = game.press(keys_to(22))
  expect is_mine_at(later, "06:50") and move_row(later).starts_with("You released lane 1.")
  expect game.press(escape) == results
  expect results.lines()[23].trim()
    == "g debrief   b first try   r replay this shift   m menu, for a new one   q quit"

  own = game.press("g")
  expect top(own).starts_with("DEBRIEF: your practice  05:00")
  expect move_row(own).starts_with("You clocked off.")
}

test "I can take over at a turn of my first try that an earlier practice dropped" {
  var game = early_night()
  screen = game.press("g" + enter + "qeb" + keys_to(22) + enter)
  expect top(screen).starts_with("PRACTICE  06:50") and screen.contains("LIS✓  LIS✓ ►a")
  expect report(game.press("qe")) == [
    "Your practice on shift 1 is over.",
    "You clocked off at 06:50.",
    "You loaded 0 of 27 bags.",
    "Marijke worked the same shift, and loaded 27.",
    "On your first try, you loaded 2.",
  ]

  last = game.press("b" + keys_to(24))
  expect is_mine_at(last, "07:00") and top(last).contains("Loaded 2 ")
  expect move_row(last).starts_with("You clocked off.")
  expect move_row(game.press(right + enter))
    == "You had clocked off. You can only take over at an earlier turn."
}

test "after r, b opens the new first try" {
  var game = early_night()
  results = game.press("g" + enter + "qerqe")
  expect results.contains("Shift 1 is over.") and results.contains("You loaded 0 of 27 bags.")
  expect game.press("b") == results
  screen = game.press("g" + enter + "1qeb")
  expect is_mine_at(screen, "05:00") and move_row(screen).starts_with("You clocked off.")
}

test "b isn't offered, and does nothing, anywhere but on a practice's results" {
  var game = early_night()
  in_practice = ["", "v", "?", "q", "qeg", "qegv", "qeb" + down, "qem", "qer"]
  screen = game.press(each(["", "g"] + in_practice.map(keys => "g" + enter + keys)))
  before = copy game.app
  expect not screen.lines()[23].words().has("b")
  expect game.press("b") == screen and game.app == before
}

test "b does nothing on a terminal that's too small" {
  var game = early_night()
  results = game.press("g" + enter + "qe")
  game.resize((60, 20))
  _ = game.press("b")
  game.resize((80, 24))
  expect game.press("") == results
}

// Plays at random, and either finishes the shift or clocks off along the way.
fn Game.end_somehow(edit self, edit rng: random.Rng) {
  if rng.below(2) == 0 {
    _ = @play_at_random(u64(rng.below(1000)))
    return
  }

  for _ in 0..rng.below(30) {
    if @app.page is :playing { @app.play(:park(rng.below(4))) }
  }

  if @app.page is :playing { _ = @press("qe") }
}

// The record of my own shift in the debrief that's open.
fn Game.on_record(self) -> History {
  :debrief(debrief) = @app.page else panic("there's no debrief")
  debrief.mine
}

test "no practices, from either debrief, change or lose a turn of my first try" (
  level: Level,
  seed: u64,
) {
  set_time_limit(120s)
  var game = Game.new(seed), rng = random.new(seed)
  game.app.start(level)
  game.end_somehow(edit rng)
  opening = game.press("g")
  first_try = game.on_record()
  tour = [keys_to(rng.below(first_try.steps.size)), "x", down.repeat(12), tab]
  screens = tour.map(keys => game.press(keys))
  _ = game.press(escape)

  for round in 0..3 {
    _ = game.press(if round > 0 and rng.below(2) == 0 { "b" } else { "g" })
    source = game.on_record()
    turn = rng.below(source.clocked_off.map(last => last + 1) else source.steps.size)
    _ = game.press(keys_to(turn) + enter)
    expect game.shift() == source.at(turn) and game.app.steps == source.steps[..turn]
    game.end_somehow(edit rng)

    results = copy game.app
    expect game.press("b") == opening and game.on_record() == first_try
    expect tour.map(keys => game.press(keys)) == screens
    _ = game.press(escape)
    expect game.app == results
  }
}

test "a park or a release in a lane that's just like hers is the same move" {
  var game = Game.new(1)
  (keys, story) = each(
    ("23qeg", "You parked LIS in lane 2. Marijke would have done the same."),
    ("23qeg" + right, "You parked LIS in lane 3. Marijke would have parked LIS in lane 2."),
    (
      "12" + " ".repeat(21) + "sqeg" + keys_to(23),
      "You released lane 2. Marijke would have done the same.",
    ),
  )

  expect move_row(game.press("1" + keys)) == story
}

test "whatever the lanes hold, a move is corrected just if hers would have turned out differently" (
  seed: u64,
) {
  // With two flights and few bags, lanes are often alike, or differ only in order or in length.
  var rng = random.new(seed)
  lanes = [0, 1, 2, 3].flat_map(lane => List.filled(rng.below(4), lane))
  flights = List.filled_by(2, _ => (Size(rng.below(24)), Size(30)))
  var shift = shift_of(flights, List.filled_by(lanes.size + 1, _ => (Size(0), Size(rng.below(2)))))
  for lane in lanes { shift.play(:park(lane)) }

  for move in [0, 1, 2, 3].flat_map(lane => [Move.park(lane), :release(lane)]) + [:wait] {
    var end = copy shift
    end.play(move) catch _ { continue }
    history = History { steps: [Step { shift: Frozen.of(shift), move }], end }
    expect move_story(Debrief.new(history, history)) == fair_story(shift, move)
  }
}

test "Left and Up count back from the end of her shift, and Tab swaps on the new turn" {
  var game = Game.new(1)
  expect is_hers_at(game.press("1" + " ".repeat(58) + "g" + down.repeat(6) + tab), "09:20")
  expect is_mine_at(game.press(tab), "09:50")
  expect is_hers_at(game.press(tab + left), "09:15")
  expect is_mine_at(game.press(tab), "09:15")
  expect is_hers_at(game.press(down + tab + up), "08:30")
}

test "Left and Up count back from the end of my shift if it was the shorter" {
  var game = short_shift()
  _ = game.press("g")
  :debrief(debrief) = game.app.page else panic("there's no debrief")
  game.app.page = :debrief(Debrief.new(debrief.hers, debrief.mine))
  (key, time) = each((left, "09:15"), (up, "08:30"))
  expect is_mine_at(game.press(down.repeat(6) + key), time) and is_hers_at(game.press(tab), time)
}
