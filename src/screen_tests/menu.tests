// The menu, and the help that shares its rules.
import ../timetable { Level }
import ./game { Game, line_with }

test "the menu gives each level's flights and delays" {
  level = each(Level.all)
  plan = timetable.plan(level, 41)
  var game = Game.new(41)
  expect line_with(game.press(""), level.title)
    .contains(" {plan.departures.size} flights, {plan.delays.size} delay")
}

test "the menu starts each level, and offers the next seed after a shift" {
  (key, name) = each(("1", "Quiet Tuesday"), ("2", "Morning wave"), ("3", "May holiday"))
  var game = Game.new(41)
  expect game.press("").contains("Shift 41")
  expect game.press(key).contains("05:00  {name}")
  expect game.press("qm").contains("Shift 42")
}
