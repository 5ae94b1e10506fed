// Quitting, and the question "Abandon this shift?". Its answer e is in clocking_off.tests.
import ../app { App }
import ../helpers { shift_of }
import ./game { Game, early_night, enter, escape, keys_to, line_with, report, top }

// From the main screen, tries m and M there, in the overview, in the help, and after answering no.
fn expect_m_ignored(edit game: Game) {
  for (there, back) in [("", ""), ("v", "v"), ("?", "?"), ("qn", "")] {
    screen = game.press(there)
    before = copy game.app
    for key in ["m", "M"] { expect game.press(key) == screen and game.app == before }
    _ = game.press(back)
  }
}

test "help and a q by mistake leave the shift as it was" {
  var game = Game.new(41)
  _ = game.press("2  ")
  before = copy game.app
  expect game.press("?1 a").contains("first in, first out")
  expect game.press("?q1 aq").contains("Abandon this shift?")
  _ = game.press(each("n", escape))
  expect game.app == before
}

test "q alone never ends a shift, on any page or at any size" {
  var game = Game.new(1)
  _ = game.press(each("3 ", "3 v", "3 ?", "3 q"))
  before = copy game.app
  game.resize(each((80, 24), (200, 60), (79, 24), (80, 23), (1, 1), (0, 0)))
  _ = game.press("qqq")
  expect not game.has_quit() and game.app == App { ..before, page: :leaving }
  _ = game.press("y")
  expect game.has_quit()
}

test "on the menu or the results, q quits at once at any size" {
  var game = Game.new(1)
  _ = game.press(each("", "1" + " ".repeat(110)))
  game.resize(each((80, 24), (60, 20)))
  _ = game.press("q")
  expect game.has_quit()
}

test "on a terminal that's too small, q asks first, and only its answers work" {
  var game = Game.playing(shift_of([(2, 5)], [(0, 0)]))
  game.resize(each((79, 24), (80, 23), (60, 1), (20, 3)))
  before = copy game.app
  _ = game.press("1a ?vym")
  expect not game.has_quit() and game.app == before
  question = game.press("q1a ?vmq")
  expect not game.has_quit()
  expect question.words().list().join(" ") == "Abandon this shift? y quits, n or Esc keeps it."
  _ = game.press(each("n", escape))
  expect not game.has_quit() and game.app == before
  _ = game.press("qy")
  expect game.has_quit()
}

test "the question stays up as the terminal grows and shrinks, until it's answered" {
  var game = Game.new(1)
  before = game.press("3" + " ".repeat(30))
  game.resize((60, 20))
  expect game.press("q").contains("Abandon this shift?")
  if each(true, false) {
    for size in [(80, 24), (60, 20)] {
      game.resize(size)
      expect game.press("").contains("Abandon this shift?")
    }
  }

  expect game.press("n ").contains("needs 80 columns")
  game.resize((80, 24))
  expect game.press("") == before
  expect before.contains("07:30  May holiday") and not game.has_quit()
}

test "m abandons a shift only while the question is up" {
  var game = Game.new(1)
  _ = game.press("111")
  expect_m_ignored(edit game)
  screen = game.press("")
  expect top(screen).starts_with("EARLY BAG LANES  05:10") and screen.contains("·    LIS↺  LIS↺ ►a")
  expect line_with(game.press("qm"), "Shift").trim() == "Shift 2" and game.app.page is :menu
}

test "m abandons practice only while the question is up, and the next shift is a first try" {
  var game = early_night()
  expect top(game.press("g" + keys_to(22) + enter)).starts_with("PRACTICE  06:50")
  expect_m_ignored(edit game)
  expect top(game.press("")).starts_with("PRACTICE  06:50")
  expect game.press("qe").contains("On your first try, you loaded 2.")

  results = game.press("m1qe")
  expect results.contains("Shift 2 is over.") and results.contains("You loaded 0 of 30 bags.")
  expect report(results).last() == "The lost luggage desk would like a word."
  expect not results.lines()[23].words().has("b")
}
