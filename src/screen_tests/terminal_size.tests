// Terminals of other sizes than 80 by 24.
import extra/tui { Frame }
import ../helpers { shift_of }
import ./game { Game }

test "a terminal that's too small says so, and no move is made blind" {
  var game = Game.playing(shift_of([(2, 5)], [(0, 0)]))
  game.resize(each((79, 24), (80, 23)))
  expect game.press("  ").contains("needs 80 columns")
  expect game.shift().now == 0
}

test "resizing changes nothing, on any page of a shift" {
  var game = Game.new(1)
  screen = game.press(each("3 ", "3 v", "3 ?", "3 q"))
  before = copy game.app
  game.resize((60, 20))
  _ = game.press("1a v?")
  game.resize((120, 40))
  _ = game.press("")
  game.resize((80, 24))
  expect game.press("") == screen and game.app == before
}

test "a larger terminal has the same picture in its middle" {
  (size, columns_left, rows_above) = each(((100, 30), 10, 3), ((83, 27), 1, 1), ((81, 25), 0, 0))
  var game = Game.new(1)
  _ = game.press("111")
  var expected = Frame.new(size)
  expected.put_frame(columns_left, rows_above, game.frame)

  game.resize(size)
  _ = game.press("")
  expect game.frame.runs() == expected.runs()
}
