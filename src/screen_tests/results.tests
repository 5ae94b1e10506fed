// The results of an ordinary shift, and their keys.
import ../helpers { shift_of }
import ../rival
import ../timetable { Level }
import ./game { Game, key_for, line_with, report, top }

test "the results count each flight's bags, and stay up however many moves are typed ahead" {
  var game = Game.playing(shift_of([(0, 9), (0, 1)], [(0, 0), (0, 1), (0, 0)]))
  screen = game.press("11a  1234asdf ")
  expect screen.contains("You loaded 2 of 3 bags.") and game.shift().now == 4
  expect line_with(screen, "Athens").trim() == "ATH  Athens    2 of 2  ■ ■"
  expect line_with(screen, "Bonaire").trim() == "BON  Bonaire   0 of 1  ✗"
}

test "a player who makes the rival's moves gets her score, and r replays the shift" {
  var game = Game.new(5)
  game.app.start(each(Level.all))
  start = copy game.app
  while game.app.page is :playing { _ = game.press(key_for(rival.choose(game.shift()))) }

  score = game.shift().hall.loaded.size
  expect game.press("").contains("Marijke worked the same shift, and loaded {score}.")
  _ = game.press("r")
  expect game.app == start
}

test "a player who loads nothing is still compared with the rival's own score" {
  level = each(Level.all)
  var game = Game.new(5)
  game.app.start(level)
  screen = game.press(" ".repeat(110))
  rival_score = rival.work(timetable.plan(level, 5)).score()
  expect screen.contains("You loaded 0 of") and screen.contains("and loaded {rival_score}.")
  expect screen.contains("The lost luggage desk would like a word.")
}

test "from the results, m offers the next seed, and q quits" {
  var game = Game.playing(shift_of([(0, 9)], [(0, 0)]))
  expect game.press("1a").contains("Shift 1 is over.")
  if each(true, false) {
    expect game.press("m").contains("Shift 2") and game.app.page is :menu
  }

  _ = game.press("q")
  expect game.has_quit()
}

test "the first shift in README.md goes as it's shown there" {
  var game = Game.new(1)
  screen = game.press("111" + " ".repeat(20))
  expect top(screen).contains("06:50") and line_with(screen, "Lisbon").contains("OPEN")
  expect line_with(screen, "1►").trim()
    == "│         ├─1►   ·     ·     ·     ·    LIS✓  LIS✓ ►a─╮  2 load"
  expect report(game.press("a qe"))[..4] == [
    "Shift 1 is over.",
    "You clocked off at 07:00.",
    "You loaded 2 of 27 bags.",
    "Marijke worked the same shift, and loaded 27.",
  ]
}
