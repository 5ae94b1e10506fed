// The one way that tests drive the game: make a Game, press keys, and read its screen. Each
// other file in this folder tests one feature, and the helpers that several of them need are here.
import random
import extra/term_ui as ui
import extra/tui { Frame }
import ../app { App }
import ../history { History }
import ../keys { park_keys, release_keys }
import ../shift { Move, Shift }
import ../timetable { Seed }
import ../view

// Pressing keys

pub const up = "\x1b[A"
pub const down = "\x1b[B"
pub const right = "\x1b[C"
pub const left = "\x1b[D"
pub const tab = "\t"
pub const enter = "\r"

// This has to come last in a `press`, or it's read as Alt with the next key.
pub const escape = "\x1b"

// The game on a terminal of its own, which starts at 80 by 24.
pub data Game {
  app: App,
  session: ui.Session = ui.Session.new((80, 24)),
  // The screen after the last `press`, with its colors.
  frame: Frame = Frame.new((0, 0)),
}

// Starts at the menu.
pub fn Game.new(seed: Seed) -> Game { Game { app: App.new(seed) } }

// Starts in a shift that the test has made up.
pub fn Game.playing(take shift: Shift) -> Game {
  Game { app: App { level: :quiet, seed: 1, history: History { shift } } }
}

// Types the keys, if there are any, and returns the text on the screen after them.
pub fn Game.press(edit self, keys: Str) -> Text {
  @session.send_keys(keys)
  @frame = @session.render((edit provider) => with ui.View = edit provider { view.show(edit @app) })
  @frame.text()
}

pub fn Game.resize(edit self, size: (Int, Int)) { @session.resize(size) }

pub fn Game.has_quit(self) -> Bool { @session.has_quit() }

// The shift that's being played, or that has just ended.
pub fn Game.shift(self) -> read Shift { @app.shift() }

pub fn key_for(move: Move) -> Text {
  match move {
    :park(lane) => "{park_keys[lane]}"
    :release(lane) => "{release_keys[lane]}"
    :wait => " "
  }
}

// The keys that take the debrief from its first turn to this one.
pub fn keys_to(turn: Int) -> Text { down.repeat(turn / 10) + right.repeat(turn % 10) }

// Reading the screen

pub fn line_with(screen: Str, text: Str) -> Text {
  screen.lines().first_where(line => line.contains(text)) else panic("no {text} in\n{screen}")
}

pub fn top(screen: Str) -> Text { screen.lines()[0].trim() }

pub fn is_mine_at(screen: Str, time: Str) -> Bool {
  top(screen).starts_with("DEBRIEF: your shift  {time}")
}

pub fn is_hers_at(screen: Str, time: Str) -> Bool {
  top(screen).starts_with("DEBRIEF: Marijke's shift  {time}")
}

pub fn progress_row(screen: Str) -> Text { screen.lines()[13].trim() }

pub fn move_row(screen: Str) -> Text { screen.lines()[22].trim() }

// All that a screen shows of a shift: the time, the level, the score, the board and the hall.
pub fn shift_on(screen: Str) -> List<Text> {
  lines = screen.lines().map(line => Text(line))
  [lines[0].words().list().last_items(10).join(" ")] + lines[1..13] + lines[14..22]
}

// The lines of the results that are above the flights.
pub fn report(screen: Str) -> List<Text> {
  screen.lines()[1..9].filter(line => not line.is_blank()).map(line => Text(line.trim()))
}

// The bags that are drawn on a line with a mark, from left to right, such as "ATH✓".
pub fn marked_bags(line: Str) -> List<Text> {
  chars = line.char_list()
  var found = List<Text>()
  for at, char in chars {
    if char is '✓' | '↺' | '✗' {
      found.push("{chars[at - 3]}{chars[at - 2]}{chars[at - 1]}{char}")
    }
  }

  found
}

// Playing whole shifts

// The results of a Quiet Tuesday in which two moves are refused, and two bags are parked.
pub fn short_shift() -> Game {
  var game = Game.new(1)
  screen = game.press("1a111" + " ".repeat(56))
  expect screen.contains("09:50") and screen.contains("You loaded 0 of 27 bags.")
  game
}

// The results of a Quiet Tuesday in which I load two bags, and clock off at 07:00.
pub fn early_night() -> Game {
  var game = Game.new(1)
  expect game.press("111" + " ".repeat(20) + "a qe").contains("You clocked off at 07:00.")
  game
}

// A turn of a shift as the player saw it, and the move that was then made.
pub data Seen { shift: Shift, screen: Text, overview: Text, move: Move }

// Plays to the end with random keys, of which many are refused. Drawing every turn would be slow,
// so this looks at only some of them, and returns those.
pub fn Game.play_at_random(edit self, seed: u64) -> List<Seen> {
  var rng = random.new(seed), seen = List<Seen>()
  while @app.page is :playing {
    lane = rng.below(4)
    move = [Move.park(lane), :park(lane), :park(lane), :release(lane), :wait][rng.below(5)]
    if rng.below(10) > 0 {
      @app.play(move)
      continue
    }

    overview = @press("v")
    screen = @press("v")
    turn = Seen { shift: @shift(), screen, overview, move }
    _ = @press(key_for(move))
    if @shift().now > turn.shift.now { seen.push(turn) }
  }

  seen
}

// Playing the recorded moves from the start has to pass through each recorded turn.
pub fn expect_replays(app: App) {
  var shift = Shift.new(timetable.plan(app.level, app.seed))
  for step in app.history.steps {
    expect step.shift.value == shift
    shift.play(step.move)
  }

  expect shift == app.shift()
}
