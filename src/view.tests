import ./helpers { shift_of }
import ./rival
import ./screen_tests/game { Game, escape, key_for, line_with }
import ./timetable { Level }

test "a terminal that's too small says so, and no move is made blind" {
  var game = Game.playing(shift_of([(2, 5)], [(0, 0)]))
  game.resize(each((79, 24), (80, 23)))
  expect game.press("  ").contains("needs 80 columns")
  expect game.shift().now == 0
}

test "the results count each flight's bags, and stay up however many moves are typed ahead" {
  var game = Game.playing(shift_of([(0, 9), (0, 1)], [(0, 0), (0, 1), (0, 0)]))
  screen = game.press("11a  1234asdf ")
  expect screen.contains("You loaded 2 of 3 bags.") and game.shift().now == 4
  expect line_with(screen, "Athens").trim() == "ATH  Athens    2 of 2  ■ ■"
  expect line_with(screen, "Bonaire").trim() == "BON  Bonaire   0 of 1  ✗"
}

test "a player who makes the rival's moves gets her score, and r replays the shift" {
  var game = Game.new(5)
  game.app.start(each(Level.all))
  start = copy game.app
  while game.app.page is :playing { _ = game.press(key_for(rival.choose(game.shift()))) }

  score = game.shift().hall.loaded.size
  expect game.press("").contains("Marijke worked the same shift, and loaded {score}.")
  _ = game.press("r")
  expect game.app == start
}

test "a player who loads nothing is still compared with the rival's own score" {
  level = each(Level.all)
  var game = Game.new(5)
  game.app.start(level)
  screen = game.press(" ".repeat(110))
  rival_score = rival.work(timetable.plan(level, 5)).score()
  expect screen.contains("You loaded 0 of") and screen.contains("and loaded {rival_score}.")
  expect screen.contains("The lost luggage desk would like a word.")
}

test "the menu gives each level's flights and delays" {
  level = each(Level.all)
  plan = timetable.plan(level, 41)
  var game = Game.new(41)
  expect line_with(game.press(""), level.title)
    .contains(" {plan.departures.size} flights, {plan.delays.size} delay")
}

test "the menu starts each level, and offers the next seed after a shift" {
  (key, name) = each(("1", "Quiet Tuesday"), ("2", "Morning wave"), ("3", "May holiday"))
  var game = Game.new(41)
  expect game.press("").contains("Shift 41")
  expect game.press(key).contains("05:00  {name}")
  expect game.press("qm").contains("Shift 42")
}

test "help and a q by mistake leave the shift as it was" {
  var game = Game.new(41)
  _ = game.press("2  ")
  before = copy game.app
  expect game.press("?1 a").contains("first in, first out")
  expect game.press("?q1 aq").contains("Abandon this shift?")
  _ = game.press(each("n", escape))
  expect game.app == before
}

test "on a terminal that's too small, q asks first, and only its answers work" {
  var game = Game.playing(shift_of([(2, 5)], [(0, 0)]))
  game.resize(each((79, 24), (80, 23), (60, 1), (20, 3)))
  before = copy game.app
  _ = game.press("1a ?vym")
  expect not game.has_quit() and game.app == before
  question = game.press("q1a ?vmq")
  expect not game.has_quit()
  expect question.words().list().join(" ") == "Abandon this shift? y quits, n or Esc keeps it."
  _ = game.press(each("n", escape))
  expect not game.has_quit() and game.app == before
  _ = game.press("qy")
  expect game.has_quit()
}

test "q alone never ends a shift, on any page or at any size" {
  var game = Game.new(1)
  _ = game.press(each("3 ", "3 v", "3 ?", "3 q"))
  before = copy game.app
  game.resize(each((80, 24), (200, 60), (79, 24), (80, 23), (1, 1), (0, 0)))
  _ = game.press("qqq")
  expect not game.has_quit() and game.app == App { ..before, page: :leaving }
  _ = game.press("y")
  expect game.has_quit()
}

test "on the menu or the results, q quits at once at any size" {
  var game = Game.new(1)
  _ = game.press(each("", "1" + " ".repeat(110)))
  game.resize(each((80, 24), (60, 20)))
  _ = game.press("q")
  expect game.has_quit()
}

test "the question stays up as the terminal grows and shrinks, until it's answered" {
  var game = Game.new(1)
  before = game.press("3" + " ".repeat(30))
  game.resize((60, 20))
  expect game.press("q").contains("Abandon this shift?")
  if each(true, false) {
    for size in [(80, 24), (60, 20)] {
      game.resize(size)
      expect game.press("").contains("Abandon this shift?")
    }
  }

  expect game.press("n ").contains("needs 80 columns")
  game.resize((80, 24))
  expect game.press("") == before
  expect before.contains("07:30  May holiday") and not game.has_quit()
}

test "resizing changes nothing, on any page of a shift" {
  var game = Game.new(1)
  screen = game.press(each("3 ", "3 v", "3 ?", "3 q"))
  before = copy game.app
  game.resize((60, 20))
  _ = game.press("1a v?")
  game.resize((120, 40))
  _ = game.press("")
  game.resize((80, 24))
  expect game.press("") == screen and game.app == before
}

test "from the results, m offers the next seed, and q quits" {
  var game = Game.playing(shift_of([(0, 9)], [(0, 0)]))
  expect game.press("1a").contains("Shift 1 is over.")
  if each(true, false) {
    expect game.press("m").contains("Shift 2") and game.app.page is :menu
  }

  _ = game.press("q")
  expect game.has_quit()
}
