// Taking over from the debrief, and the first try that practice keeps.
import random
import ../app { App }
import ../history { History }
import ../rival
import ../timetable { Level }
import ./game {
  Game, down, early_night, enter, escape, expect_replays, is_mine_at, keys_to, left, move_row,
  progress_row, report, right, shift_on, short_shift, tab, top, up,
}

// The short shift, just after taking over at 06:50.
fn practice() -> Game {
  var game = short_shift()
  _ = game.press("g" + down.repeat(2) + right.repeat(2) + enter)
  game
}

// Plays at random, and either finishes the shift or clocks off along the way.
fn Game.end_somehow(edit self, edit rng: random.Rng) {
  if rng.below(2) == 0 {
    _ = @play_at_random(u64(rng.below(1000)))
    return
  }

  for _ in 0..rng.below(30) {
    if @app.page is :playing { @app.play(:park(rng.below(4))) }
  }

  if @app.page is :playing { _ = @press("qe") }
}

// The record of my own shift in the debrief that's open.
fn Game.on_record(self) -> History {
  :debrief(debrief) = @app.page else panic("there's no debrief")
  debrief.mine
}

test "Enter plays on as practice, whose results give three scores and no verdict" {
  var game = practice()
  screen = game.press("")
  expect top(screen).starts_with("PRACTICE  06:50") and screen.contains("LIS✓  LIS✓ ►a")

  results = game.press("a" + " ".repeat(35))
  expect top(results).starts_with("PRACTICE")
    and report(results) == [
      "Your practice on shift 1 is over.",
      "You loaded 2 of 27 bags.",
      "Marijke worked the same shift, and loaded 27.",
      "On your first try, you loaded 0.",
    ]

  debrief = game.press("gxx")
  expect top(debrief).starts_with("DEBRIEF: your practice  07:35")
  expect progress_row(debrief).ends_with(". LIS left 2 behind.")
}

test "in her shift, or where mine has ended, Enter only says why I can't take over" {
  var game = short_shift()
  (keys, story) = each(
    (down.repeat(3) + tab, "Marijke released lane 4. You can only take over your own shift."),
    (down.repeat(6) + tab, "The shift has ended. You can only take over your own shift."),
    ("x".repeat(7), "The shift has ended. You can only take over at an earlier turn."),
  )

  results = copy game.app
  before = game.press("g" + keys)
  screen = game.press("x" + enter)
  expect move_row(screen) == story and screen.lines()[..22] == before.lines()[..22]
  expect game.press(left + right) == before
  _ = game.press(escape)
  expect game.app == results
}

test "practice is a shift like any other, and says what it is on every page" {
  var game = practice()
  screen = game.press("")
  expect game.press("gx" + tab + enter + left) == screen
  expect top(game.press(each("v", "?", "d"))).starts_with("PRACTICE  06:50")
  question = game.press("q")
  expect top(question).starts_with("PRACTICE") and move_row(question) == "Abandon this shift?"
  expect not game.has_quit()
  expect top(game.press("m1")).starts_with("EARLY BAG LANES  05:00")
}

test "even a perfect practice gets no verdict" {
  var game = short_shift()
  _ = game.press("g" + enter)
  while game.app.page is :playing { game.app.play(rival.choose(game.shift())) }
  expect report(game.press(""))[1..] == [
    "You loaded 27 of 27 bags.",
    "Marijke worked the same shift, and loaded 27.",
    "On your first try, you loaded 0.",
  ]
}

test "after any practice, the same moves end a shift as they did, and the first try stands" (
  level: Level,
  seed: u64,
) {
  set_time_limit(120s)
  var game = Game.new(seed), rng = random.new(seed)
  game.app.start(level)
  _ = game.play_at_random(seed)
  first_try = Frozen.of(game.app.history)
  for _ in 0..2 {
    before = copy game.app
    turn = rng.below(before.history.steps.size)
    shown = game.press("g" + keys_to(turn))
    expect shift_on(game.press(enter)) == shift_on(shown)
    for step in before.history.steps[turn..] { game.app.play(step.move) }
    expect game.app == App { ..before, history: History { ..before.history, first_try } }

    // Other moves replace the later ones, and the earlier ones stand.
    _ = game.press("g" + keys_to(turn) + enter)
    _ = game.play_at_random(u64(rng.below(1000)))
    expect game.app.history.steps[..turn] == before.history.steps[..turn]
    expect game.press("")
      .contains("On your first try, you loaded {first_try.shift.hall.loaded.size}.")
    expect_replays(game.app)
  }
}

test "no keys break the debrief or practice, or lose track of the shift" (choices: List<u8>) {
  set_time_limit(120s)
  var game = short_shift()
  _ = game.press("g")
  first_try = game.on_record()
  arrows = [up, down, down, left, right]
  keys = arrows[..] + [tab, enter, escape, "x", "v", "g", "b", "1", "a", " ".repeat(58)]
  for choice in choices.first_items(12) { _ = game.press(keys[choice % keys.size]) }
  expect_replays(game.app)
  expect game.app.history.first_try is not some(kept) or kept.value == first_try
}

test "more practice keeps the first try's score, until r starts a new first try" {
  var game = practice()
  again = game.press("a" + " ".repeat(35) + "g" + enter + " ".repeat(58))
  expect again.contains("Your practice") and again.contains("You loaded 0 of 27 bags.")
  expect again.contains("On your first try, you loaded 0.")

  ordinary = game.press("r" + " ".repeat(58))
  expect ordinary.contains("The lost luggage desk would like a word.")
  expect not ordinary.lower_ascii().contains("practice") and not ordinary.contains("first try")

  _ = game.press("r11" + " ".repeat(20) + "a" + " ".repeat(35))
  expect game.press("g" + enter + " ".repeat(58)).contains("On your first try, you loaded 2.")
}

test "b opens my first try from a practice's results, where g still opens the practice" {
  var game = early_night()
  results = game.press("g" + enter + "qe")
  expect report(results) == [
    "Your practice on shift 1 is over.",
    "You clocked off at 05:00.",
    "You loaded 0 of 27 bags.",
    "Marijke worked the same shift, and loaded 27.",
    "On your first try, you loaded 2.",
  ]

  first = game.press("b")
  expect is_mine_at(first, "05:00") and move_row(first).starts_with("You parked LIS in lane 1.")
  later = game.press(keys_to(22))
  expect is_mine_at(later, "06:50") and move_row(later).starts_with("You released lane 1.")
  expect game.press(escape) == results
  expect results.lines()[23].trim()
    == "g debrief   b first try   r replay this shift   m menu, for a new one   q quit"

  own = game.press("g")
  expect top(own).starts_with("DEBRIEF: your practice  05:00")
  expect move_row(own).starts_with("You clocked off.")
}

test "I can take over at a turn of my first try that an earlier practice dropped" {
  var game = early_night()
  screen = game.press("g" + enter + "qeb" + keys_to(22) + enter)
  expect top(screen).starts_with("PRACTICE  06:50") and screen.contains("LIS✓  LIS✓ ►a")
  expect report(game.press("qe")) == [
    "Your practice on shift 1 is over.",
    "You clocked off at 06:50.",
    "You loaded 0 of 27 bags.",
    "Marijke worked the same shift, and loaded 27.",
    "On your first try, you loaded 2.",
  ]

  last = game.press("b" + keys_to(24))
  expect is_mine_at(last, "07:00") and top(last).contains("Loaded 2 ")
  expect move_row(last).starts_with("You clocked off.")
  expect move_row(game.press(right + enter))
    == "You had clocked off. You can only take over at an earlier turn."
}

test "after r, b opens the new first try" {
  var game = early_night()
  results = game.press("g" + enter + "qerqe")
  expect results.contains("Shift 1 is over.") and results.contains("You loaded 0 of 27 bags.")
  expect game.press("b") == results
  screen = game.press("g" + enter + "1qeb")
  expect is_mine_at(screen, "05:00") and move_row(screen).starts_with("You clocked off.")
}

test "b isn't offered, and does nothing, anywhere but on a practice's results" {
  var game = early_night()
  in_practice = ["", "v", "?", "q", "qeg", "qegv", "qeb" + down, "qem", "qer"]
  screen = game.press(each(["", "g"] + in_practice.map(keys => "g" + enter + keys)))
  before = copy game.app
  expect not screen.lines()[23].words().has("b")
  expect game.press("b") == screen and game.app == before
}

test "b does nothing on a terminal that's too small" {
  var game = early_night()
  results = game.press("g" + enter + "qe")
  game.resize((60, 20))
  _ = game.press("b")
  game.resize((80, 24))
  expect game.press("") == results
}

test "no practices, from either debrief, change or lose a turn of my first try" (
  level: Level,
  seed: u64,
) {
  set_time_limit(120s)
  var game = Game.new(seed), rng = random.new(seed)
  game.app.start(level)
  game.end_somehow(edit rng)
  opening = game.press("g")
  first_try = game.on_record()
  tour = [keys_to(rng.below(first_try.steps.size)), "x", down.repeat(12), tab]
  screens = tour.map(keys => game.press(keys))
  _ = game.press(escape)

  for round in 0..3 {
    _ = game.press(if round > 0 and rng.below(2) == 0 { "b" } else { "g" })
    source = game.on_record()
    turn = rng.below(source.clocked_off.map(last => last + 1) else source.steps.size)
    _ = game.press(keys_to(turn) + enter)
    expect game.shift() == source.at(turn) and game.app.history.steps == source.steps[..turn]
    game.end_somehow(edit rng)

    results = copy game.app
    expect game.press("b") == opening and game.on_record() == first_try
    expect tour.map(keys => game.press(keys)) == screens
    _ = game.press(escape)
    expect game.app == results
  }
}
