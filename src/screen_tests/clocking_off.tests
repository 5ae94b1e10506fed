// Clocking off: its key, its results, and what the debrief and practice make of it.
import random
import ../app { App }
import ../helpers { shift_of }
import ../look
import ../timetable { Level }
import ./game {
  Game, down, early_night, enter, escape, expect_replays, is_mine_at, keys_to, line_with,
  marked_bags, move_row, report, tab, top,
}

// Holds the score and each flight's line on the results to the timetable.
fn expect_every_bag_counted(results: Str, app: App) {
  bags = timetable.plan(app.level, app.seed).arrivals
  score = app.shift().hall.loaded.size
  expect top(results).ends_with("Loaded {score}   Missed {bags.size - score}   To go 0")
  expect results.contains("You loaded {score} of {bags.size} bags.")
  for at in 0..app.level.flights {
    line = results.lines()[9 + at]
    planned = bags.count(bag => bag.flight == at)
    expect line.contains(" {line.count("■")} of {planned} ")
    expect line.count("■") + line.count("✗") == planned
  }
}

test "clocking off brings up results that cover all of the shift's bags" {
  var game = Game.new(1)
  question = game.press("111" + " ".repeat(20) + "a q")
  expect question.lines()[23].trim()
    == "y yes, quit   n no, keep playing   e clock off, and see the results   m menu"
  expect game.shift().hall.in_hand().all(bag => game.shift().flights[bag.flight].city is not :faro)

  screen = game.press("e")
  expect screen.lines()[0].trim().ends_with("Loaded 2   Missed 25   To go 0")
  expect screen.lines()[2..8].map(line => line.trim()) == [
    "Shift 1 is over.",
    "You clocked off at 07:00.",
    "You loaded 2 of 27 bags.",
    "Marijke worked the same shift, and loaded 27.",
    "",
    "The lost luggage desk would like a word.",
  ]
  expect line_with(screen, "LIS").contains("2 of 4") and line_with(screen, "FAO").contains("0 of 3")
}

test "after I clock off, bags on the loop go where their marks said, and stored ones are missed" {
  var game =
    Game.playing(shift_of([(0, 20), (0, 7), (30, 39)], [0, 0, 1, 2, 0].map(at => (0, Size(at)))))
  question = game.press("11112aq")
  expect marked_bags(line_with(question, "Sorter")) == ["ATH✓", "BON✗", "CUR↺"]
  expect marked_bags(line_with(question, "2►")) == ["ATH✓"]

  screen = game.press("e")
  expect screen.contains("You loaded 2 of 5 bags.") and screen.contains("clocked off at 05:30.")
  expect line_with(screen, "Athens").trim() == "ATH  Athens    2 of 3  ■ ■ ✗"
}

test "clocking off with the last bag on its way to an open flight leaves no bag behind" {
  var game = Game.playing(shift_of([(0, 9)], [(0, 0), (0, 0)]))
  screen = game.press("11aqe")
  expect screen.contains("You clocked off at 05:15.") and screen.contains("Not one bag left behind")
}

test "e works only while the question is up" {
  var game = Game.new(1)
  for keys in ["", "111", "?", "?v"] {
    _ = game.press(keys)
    before = copy game.app
    _ = game.press("e")
    expect not game.has_quit() and game.app == before
  }

  expect game.app.page is :overview
  screen = game.press("qe")
  expect screen.contains("You loaded 0 of 27 bags.") and screen.contains("clocked off at 05:10.")
  results = copy game.app
  expect game.press("e") == screen and game.app == results
}

test "e isn't offered on a terminal that's too small, and does nothing there" {
  var game = Game.new(1)
  playing = game.press("111")
  question = game.press("q")
  game.resize(each((60, 20), (79, 24), (80, 23)))
  expect game.press("e").trim() == "Abandon this shift? y quits, n or Esc keeps it."
  game.resize((80, 24))
  expect game.press("") == question
  expect game.press("n") == playing
  expect playing.contains("05:10  Quiet Tuesday") and playing.contains("·    LIS↺  LIS↺ ►a")
}

test "clocking off on any turn ends a shift as waiting would, with every bag counted" (
  level: Level,
  seed: u64,
) {
  set_time_limit(120s)
  var game = Game.new(seed), rng = random.new(seed)
  game.app.start(level)
  _ = game.play_at_random(seed)
  turn = rng.below(game.app.history.steps.size)
  _ = game.press("g" + keys_to(turn) + enter)

  var played_on = copy game.shift()
  while not played_on.is_over() { played_on.play(:wait) }
  results = game.press("qe")
  expect game.shift() == played_on and results.contains("clocked off at {look.clock(turn)}.")
  expect_every_bag_counted(results, game.app)
  expect_replays(game.app)

  // Taking over and clocking off again ends it just as before.
  before = copy game.app
  expect game.press("g" + keys_to(turn) + enter + "qe") == results and game.app == before
}

test "I can clock off before my first move, see all twelve flights, and take over there" {
  var game = Game.new(5)
  screen = game.press("3qe")
  expect report(screen)[1..4] == [
    "You clocked off at 05:00.",
    "You loaded 0 of 61 bags.",
    "Marijke worked the same shift, and loaded 47.",
  ]

  expect game.shift().flights.size == 12 and screen.lines()[23].contains("g debrief")
  for at, flight in game.shift().flights {
    expect screen.lines()[9 + at].trim().starts_with("{flight.city.code}  {flight.city.title}")
  }

  expect top(game.press("g" + enter)).starts_with("PRACTICE  05:00")
}

test "the turns before I clocked off are as I played them, and Esc goes back to the same results" {
  var game = early_night()
  results = game.press("")
  screen = game.press("g" + keys_to(22))
  expect is_mine_at(screen, "06:50")
  expect move_row(screen) == "You released lane 1. Marijke would have done the same."
  expect game.press(escape) == results
}

test "the debrief says when I clocked off, and puts no later move down to me" {
  var game = early_night()
  (keys, story) = each(
    (keys_to(23), "You waited. Marijke would have parked BON in lane 1."),
    (keys_to(24), "You clocked off. Marijke would have waited."),
    (keys_to(25), "You had clocked off."),
    (keys_to(57), "You had clocked off."),
    (keys_to(58), "The shift has ended."),
    (keys_to(30) + tab, "Marijke released lane 4."),
  )

  expect move_row(game.press("g" + keys)) == story
}

test "the debrief names the move that Marijke would have made when I clocked off" {
  var game = Game.new(1)
  expect move_row(game.press("1qeg")) == "You clocked off. Marijke would have parked LIS in lane 1."
}

test "I can take over on the turn that I clocked off, and play to the end" {
  var game = early_night()
  screen = game.press("g" + keys_to(24) + enter)
  expect top(screen).starts_with("PRACTICE  07:00")
  expect top(screen).ends_with("Loaded 2   Missed 0   To go 25")
  expect report(game.press(" ".repeat(34))) == [
    "Your practice on shift 1 is over.",
    "You loaded 2 of 27 bags.",
    "Marijke worked the same shift, and loaded 27.",
    "On your first try, you loaded 2.",
  ]
}

test "after the turn that I clocked off, Enter only says why I can't take over" {
  var game = early_night()
  results = copy game.app
  before = game.press("g" + each(keys_to(25), keys_to(57), "x"))
  screen = game.press(enter)
  expect move_row(screen) == "You had clocked off. You can only take over at an earlier turn."
  expect screen.lines()[..22] == before.lines()[..22]
  _ = game.press(escape)
  expect game.app == results
}

test "practice stays practice if I clock off, and r then starts an ordinary shift" {
  var game = early_night()
  screen = game.press("g" + keys_to(22) + enter)
  expect top(screen).starts_with("PRACTICE  06:50") and screen.contains("LIS✓  LIS✓ ►a")
  expect report(game.press("qe")) == [
    "Your practice on shift 1 is over.",
    "You clocked off at 06:50.",
    "You loaded 0 of 27 bags.",
    "Marijke worked the same shift, and loaded 27.",
    "On your first try, you loaded 2.",
  ]

  expect report(game.press("r" + " ".repeat(58))) == [
    "Shift 1 is over.",
    "You loaded 0 of 27 bags.",
    "Marijke worked the same shift, and loaded 27.",
    "The lost luggage desk would like a word.",
  ]
}

test "practice can go on past where I clocked off, and its debrief forgets that I did" {
  var game = early_night()
  _ = game.press("g" + keys_to(24) + enter + " ".repeat(34))
  expect move_row(game.press("g" + keys_to(24))) == "You waited. Marijke would have done the same."
  expect top(game.press(down + enter)).starts_with("PRACTICE  07:50")
}
