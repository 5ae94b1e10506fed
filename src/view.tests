import random
import extra/tui { Run, Style }
import ./flight { City }
import ./helpers { shift_of }
import ./rival
import ./screen_tests/game { Game, escape, key_for, line_with, marked_bags }
import ./timetable { Level }

test "a terminal that's too small says so, and no move is made blind" {
  var game = Game.playing(shift_of([(2, 5)], [(0, 0)]))
  game.resize(each((79, 24), (80, 23)))
  expect game.press("  ").contains("needs 80 columns")
  expect game.shift().now == 0
}

test "the results count each flight's bags, and stay up however many moves are typed ahead" {
  var game = Game.playing(shift_of([(0, 9), (0, 1)], [(0, 0), (0, 1), (0, 0)]))
  screen = game.press("11a  1234asdf ")
  expect screen.contains("You loaded 2 of 3 bags.") and game.shift().now == 4
  expect line_with(screen, "Athens").trim() == "ATH  Athens    2 of 2  ■ ■"
  expect line_with(screen, "Bonaire").trim() == "BON  Bonaire   0 of 1  ✗"
}

test "a player who makes the rival's moves gets her score, and r replays the shift" {
  var game = Game.new(5)
  game.app.start(each(Level.all))
  start = copy game.app
  while game.app.page is :playing { _ = game.press(key_for(rival.choose(game.shift()))) }

  score = game.shift().hall.loaded.size
  expect game.press("").contains("Marijke worked the same shift, and loaded {score}.")
  _ = game.press("r")
  expect game.app == start
}

test "a player who loads nothing is still compared with the rival's own score" {
  level = each(Level.all)
  var game = Game.new(5)
  game.app.start(level)
  screen = game.press(" ".repeat(110))
  rival_score = rival.work(timetable.plan(level, 5)).score()
  expect screen.contains("You loaded 0 of") and screen.contains("and loaded {rival_score}.")
  expect screen.contains("The lost luggage desk would like a word.")
}

test "the menu gives each level's flights and delays" {
  level = each(Level.all)
  plan = timetable.plan(level, 41)
  var game = Game.new(41)
  expect line_with(game.press(""), level.title)
    .contains(" {plan.departures.size} flights, {plan.delays.size} delay")
}

test "the menu starts each level, and offers the next seed after a shift" {
  (key, name) = each(("1", "Quiet Tuesday"), ("2", "Morning wave"), ("3", "May holiday"))
  var game = Game.new(41)
  expect game.press("").contains("Shift 41")
  expect game.press(key).contains("05:00  {name}")
  expect game.press("qm").contains("Shift 42")
}

test "help and a q by mistake leave the shift as it was" {
  var game = Game.new(41)
  _ = game.press("2  ")
  before = copy game.app
  expect game.press("?1 a").contains("first in, first out")
  expect game.press("?q1 aq").contains("Abandon this shift?")
  _ = game.press(each("n", escape))
  expect game.app == before
}

test "on a terminal that's too small, q asks first, and only its answers work" {
  var game = Game.playing(shift_of([(2, 5)], [(0, 0)]))
  game.resize(each((79, 24), (80, 23), (60, 1), (20, 3)))
  before = copy game.app
  _ = game.press("1a ?vym")
  expect not game.has_quit() and game.app == before
  question = game.press("q1a ?vmq")
  expect not game.has_quit()
  expect question.words().list().join(" ") == "Abandon this shift? y quits, n or Esc keeps it."
  _ = game.press(each("n", escape))
  expect not game.has_quit() and game.app == before
  _ = game.press("qy")
  expect game.has_quit()
}

test "q alone never ends a shift, on any page or at any size" {
  var game = Game.new(1)
  _ = game.press(each("3 ", "3 v", "3 ?", "3 q"))
  before = copy game.app
  game.resize(each((80, 24), (200, 60), (79, 24), (80, 23), (1, 1), (0, 0)))
  _ = game.press("qqq")
  expect not game.has_quit() and game.app == App { ..before, page: :leaving }
  _ = game.press("y")
  expect game.has_quit()
}

test "on the menu or the results, q quits at once at any size" {
  var game = Game.new(1)
  _ = game.press(each("", "1" + " ".repeat(110)))
  game.resize(each((80, 24), (60, 20)))
  _ = game.press("q")
  expect game.has_quit()
}

test "the question stays up as the terminal grows and shrinks, until it's answered" {
  var game = Game.new(1)
  before = game.press("3" + " ".repeat(30))
  game.resize((60, 20))
  expect game.press("q").contains("Abandon this shift?")
  if each(true, false) {
    for size in [(80, 24), (60, 20)] {
      game.resize(size)
      expect game.press("").contains("Abandon this shift?")
    }
  }

  expect game.press("n ").contains("needs 80 columns")
  game.resize((80, 24))
  expect game.press("") == before
  expect before.contains("07:30  May holiday") and not game.has_quit()
}

test "resizing changes nothing, on any page of a shift" {
  var game = Game.new(1)
  screen = game.press(each("3 ", "3 v", "3 ?", "3 q"))
  before = copy game.app
  game.resize((60, 20))
  _ = game.press("1a v?")
  game.resize((120, 40))
  _ = game.press("")
  game.resize((80, 24))
  expect game.press("") == screen and game.app == before
}

test "from the results, m offers the next seed, and q quits" {
  var game = Game.playing(shift_of([(0, 9)], [(0, 0)]))
  expect game.press("1a").contains("Shift 1 is over.")
  if each(true, false) {
    expect game.press("m").contains("Shift 2") and game.app.page is :menu
  }

  _ = game.press("q")
  expect game.has_quit()
}

test "clocking off brings up results that cover all of the shift's bags" {
  var game = Game.new(1)
  question = game.press("111" + " ".repeat(20) + "a q")
  expect question.lines()[23].trim()
    == "y yes, quit   n no, keep playing   e clock off, and see the results   m menu"
  expect game.shift().hall.in_hand().all(bag => game.shift().flights[bag.flight].city is not :faro)

  screen = game.press("e")
  expect screen.lines()[0].trim().ends_with("Loaded 2   Missed 25   To go 0")
  expect screen.lines()[2..8].map(line => line.trim()) == [
    "Shift 1 is over.",
    "You clocked off at 07:00.",
    "You loaded 2 of 27 bags.",
    "Marijke worked the same shift, and loaded 27.",
    "",
    "The lost luggage desk would like a word.",
  ]
  expect line_with(screen, "LIS").contains("2 of 4") and line_with(screen, "FAO").contains("0 of 3")
}

test "after I clock off, bags on the loop go where their marks said, and stored ones are missed" {
  var game =
    Game.playing(shift_of([(0, 20), (0, 7), (30, 39)], [0, 0, 1, 2, 0].map(at => (0, Size(at)))))
  question = game.press("11112aq")
  expect marked_bags(line_with(question, "Sorter")) == ["ATH✓", "BON✗", "CUR↺"]
  expect marked_bags(line_with(question, "2►")) == ["ATH✓"]

  screen = game.press("e")
  expect screen.contains("You loaded 2 of 5 bags.") and screen.contains("clocked off at 05:30.")
  expect line_with(screen, "Athens").trim() == "ATH  Athens    2 of 3  ■ ■ ✗"
}

test "clocking off with the last bag on its way to an open flight leaves no bag behind" {
  var game = Game.playing(shift_of([(0, 9)], [(0, 0), (0, 0)]))
  screen = game.press("11aqe")
  expect screen.contains("You clocked off at 05:15.") and screen.contains("Not one bag left behind")
}

test "e works only while the question is up" {
  var game = Game.new(1)
  for keys in ["", "111", "?", "?v"] {
    _ = game.press(keys)
    before = copy game.app
    _ = game.press("e")
    expect not game.has_quit() and game.app == before
  }

  expect game.app.page is :overview
  screen = game.press("qe")
  expect screen.contains("You loaded 0 of 27 bags.") and screen.contains("clocked off at 05:10.")
  results = copy game.app
  expect game.press("e") == screen and game.app == results
}

test "e isn't offered on a terminal that's too small, and does nothing there" {
  var game = Game.new(1)
  playing = game.press("111")
  question = game.press("q")
  game.resize(each((60, 20), (79, 24), (80, 23)))
  expect game.press("e").trim() == "Abandon this shift? y quits, n or Esc keeps it."
  game.resize((80, 24))
  expect game.press("") == question
  expect game.press("n") == playing
  expect playing.contains("05:10  Quiet Tuesday") and playing.contains("·    LIS↺  LIS↺ ►a")
}

test "with Caps Lock on, I can release a lane, look, answer the question and open the debrief" {
  var game = Game.new(1)
  released = game.press("111A")
  expect released.contains("05:15") and game.shift().hall.lanes[0].is_empty()
  expect game.press("V").contains("back to the shift")
  expect game.press("V") == released
  expect game.press("Q").contains("Abandon this shift?")
  expect game.press("N") == released
  expect game.press("QE").contains("Shift 1 is over.")
  expect game.press("G").contains("DEBRIEF: your shift")
}

test "on a terminal that's too small, Q asks, E and M do nothing, and Y quits" {
  var game = Game.new(1)
  _ = game.press("1")
  before = copy game.app
  game.resize((60, 20))
  _ = game.press("QQ")
  expect game.press("EM").contains("Abandon this shift?") and not game.has_quit()
  expect game.app == App { ..before, page: :leaving }
  _ = game.press("Y")
  expect game.has_quit()
}

// Presses the capital in one copy of the game, and the small letter in another.
fn expect_same_in_either_case(game: Game, letter: Char) {
  var capital = copy game, small = copy game
  expect capital.press("{letter.upper_ascii()}") == small.press("{letter.lower_ascii()}")
  expect capital.app == small.app and capital.has_quit() == small.has_quit()
}

test "each capital letter does just what its small letter does, on every page and at any size" {
  // Every lane has a bag, so that each release is a different move.
  shift = "1" + " ".repeat(12) + "1234"
  pages = ["", "v", "?", "q", "qe", "qeg", "qegv", "qeg\r", "qeg\rqe", "qeg\rqeb"]
  var game = Game.new(1)
  _ = game.press(each([""] + pages.map(keys => shift + keys)))
  for size in [(80, 24), (60, 20)] {
    game.resize(size)
    for letter in "abcdefghijklmnopqrstuvwxyz".chars { expect_same_in_either_case(game, letter) }
  }
}

test "Caps Lock makes no difference, wherever the keys lead" (seed: u64, choices: List<u8>) {
  set_time_limit(120s)
  var game = Game.new(seed)
  _ = game.press("")
  for choice in choices.first_items(30) {
    events = game.session.active_events()
    event = events[choice % events.size]
    if event is :key(:char(key), :plain) { expect_same_in_either_case(game, key) }
    game.session.send_event(event)
    _ = game.press("")
    if game.has_quit() { return }
  }
}

// The style of each airport code in this row, from left to right.
fn code_styles(row: [Run]) -> List<(Text, Style)> {
  row
    .filter(run => City.all.any(city => city.code == run.text.trim()))
    .map(run => (Text(run.text.trim()), run.style))
}

test "the preview shows each code as the board does" {
  var game = Game.new(1)
  screen = game.press("1" + " ".repeat(8))
  expect line_with(screen, "Coming").trim()
    == "Coming    IST in 2    BON in 5    BON in 6    MAD in 7    MAD in 7"

  rows = game.frame.runs()
  board = rows[2..12].flat_map(row => code_styles(row))
  coming = code_styles(rows[14])
  expect coming.size == 5
  for code in coming { expect board.has(code) }
}

// The relative luminance, as WCAG defines it, of one of the 240 colors that no theme changes.
fn luminance(number: Int) -> F64 {
  expect number >= 16
  cube = [0, 95, 135, 175, 215, 255]
  at = number - 16
  levels = if at < 216 {
    [cube[at / 36], cube[at / 6 % 6], cube[at % 6]]
  } else {
    [8 + 10 * (at - 216); 3]
  }

  light = levels.map(level => {
    part = F64(level) / 255.0
    if part <= 0.04045 { part / 12.92 } else { ((part + 0.055) / 1.055).pow(2.4) }
  })

  0.2126 * light[0] + 0.7152 * light[1] + 0.0722 * light[2]
}

// Text either leaves both of its colors to the terminal's theme, or fixes both, far enough apart.
fn is_readable(style: Style) -> Bool {
  match (style.color, style.background) {
    (:numbered(ink), :numbered(paper)) => {
      (one, other) = (luminance(ink) + 0.05, luminance(paper) + 0.05)
      one / other >= 4.5 or other / one >= 4.5
    }
    (color, background) => color is not :numbered(_) | :rgb(_, _, _) and background is :usual
  }
}

test "all but the bars can be read on any background, on every page" (level: Level, seed: u64) {
  set_time_limit(120s)
  var game = Game.new(seed), rng = random.new(seed)
  choices = ["1", "2", "3", "4", "1", "2", "a", "s", " ", " "]
  moves = List.filled_by(rng.below(45), _ => choices[rng.below(choices.size)]).join("")
  for keys in ["", "{Int(level) + 1}{moves}", "v", "v?", "q", "e", "g\rqe", "bx", "v"] {
    _ = game.press(keys)
    for run in game.frame.runs().flat_map(row => row) {
      expect is_readable(run.style) or run.text.chars.all(char => char is '■' | '□' | ' ')
    }
  }
}
