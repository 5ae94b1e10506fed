// A capital letter does what its small letter does.
import ../app { App }
import ./game { Game }

// Presses the capital in one copy of the game, and the small letter in another.
fn expect_same_in_either_case(game: Game, letter: Char) {
  var capital = copy game, small = copy game
  expect capital.press("{letter.upper_ascii()}") == small.press("{letter.lower_ascii()}")
  expect capital.app == small.app and capital.has_quit() == small.has_quit()
}

test "with Caps Lock on, I can release a lane, look, answer the question and open the debrief" {
  var game = Game.new(1)
  released = game.press("111A")
  expect released.contains("05:15") and game.shift().hall.lanes[0].is_empty()
  expect game.press("V").contains("back to the shift")
  expect game.press("V") == released
  expect game.press("Q").contains("Abandon this shift?")
  expect game.press("N") == released
  expect game.press("QE").contains("Shift 1 is over.")
  expect game.press("G").contains("DEBRIEF: your shift")
}

test "on a terminal that's too small, Q asks, E and M do nothing, and Y quits" {
  var game = Game.new(1)
  _ = game.press("1")
  before = copy game.app
  game.resize((60, 20))
  _ = game.press("QQ")
  expect game.press("EM").contains("Abandon this shift?") and not game.has_quit()
  expect game.app == App { ..before, page: :leaving }
  _ = game.press("Y")
  expect game.has_quit()
}

test "each capital letter does just what its small letter does, on every page and at any size" {
  // Every lane has a bag, so that each release is a different move.
  shift = "1" + " ".repeat(12) + "1234"
  pages = ["", "v", "?", "q", "qe", "qeg", "qegv", "qeg\r", "qeg\rqe", "qeg\rqeb"]
  var game = Game.new(1)
  _ = game.press(each([""] + pages.map(keys => shift + keys)))
  for size in [(80, 24), (60, 20)] {
    game.resize(size)
    for letter in "abcdefghijklmnopqrstuvwxyz".chars { expect_same_in_either_case(game, letter) }
  }
}

test "Caps Lock makes no difference, wherever the keys lead" (seed: u64, choices: List<u8>) {
  set_time_limit(120s)
  var game = Game.new(seed)
  _ = game.press("")
  for choice in choices.first_items(30) {
    events = game.session.active_events()
    event = events[choice % events.size]
    if event is :key(:char(key), :plain) { expect_same_in_either_case(game, key) }
    game.session.send_event(event)
    _ = game.press("")
    if game.has_quit() { return }
  }
}
