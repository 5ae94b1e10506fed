// The menu, and the help that shares its rules.
import ../timetable { Level }
import ./game { Game, escape, line_with, top }

test "the menu gives each level's flights and delays" {
  level = each(Level.all)
  plan = timetable.plan(level, 41)
  var game = Game.new(41)
  expect line_with(game.press(""), level.title)
    .contains(" {plan.departures.size} flights, {plan.delays.size} delay")
}

test "the menu starts each level, and offers the next seed after a shift" {
  (key, name) = each(("1", "Quiet Tuesday"), ("2", "Morning wave"), ("3", "May holiday"))
  var game = Game.new(41)
  expect game.press("").contains("Shift 41")
  expect game.press(key).contains("05:00  {name}")
  expect game.press("qm").contains("Shift 42")
}

test "the seed after the largest is 0" {
  var game = Game.new(18446744073709551615)
  results = game.press("1qe")
  expect results.contains("Shift 18446744073709551615 is over.")
  expect results.contains("You loaded 0 of 28 bags.")
  expect line_with(game.press("m"), "Shift").trim() == "Shift 0"
}

test "the help has advice below the rules, and Esc goes back to the shift" {
  var game = Game.new(1)
  before = game.press("111")
  help = game.press("?")
  expect help.lines()[16..].map(line => line.trim()) == [
    "Delays come with three turns' warning, and never close a flight earlier.",
    "",
    "There are more flights than lanes, so some have to share. Pair flights",
    "that load at about the same time, with the earlier one's bags in first.",
    "A long lane takes turns to get through, and so does a busy loop.",
    "",
    "",
    "Esc back to the shift",
  ]

  expect game.press(escape) == before and top(before).contains("05:10")
}
