// The one way that tests drive the game: make a Game, press keys, and read its screen.
import extra/term_ui as ui
import extra/tui { Frame }
import ../app { App }
import ../hall_view { park_keys, release_keys }
import ../shift { Move, Shift }
import ../timetable { Seed }
import ../view

pub const up = "\x1b[A"
pub const down = "\x1b[B"
pub const right = "\x1b[C"
pub const left = "\x1b[D"
pub const tab = "\t"
pub const enter = "\r"

// This has to come last in a `press`, or it's read as Alt with the next key.
pub const escape = "\x1b"

// The game on a terminal of its own, which starts at 80 by 24.
pub data Game {
  app: App,
  session: ui.Session = ui.Session.new((80, 24)),
  // The screen after the last `press`, with its colors.
  frame: Frame = Frame.new((0, 0)),
}

// Starts at the menu.
pub fn Game.new(seed: Seed) -> Game { Game { app: App.new(seed) } }

// Starts in a shift that the test has made up.
pub fn Game.playing(take shift: Shift) -> Game {
  Game { app: App { level: :quiet, seed: 1, shift } }
}

// Types the keys, if there are any, and returns the text on the screen after them.
pub fn Game.press(edit self, keys: Str) -> Text {
  @session.send_keys(keys)
  @frame = @session.render((edit provider) => with ui.View = edit provider { view.show(edit @app) })
  @frame.text()
}

pub fn Game.resize(edit self, size: (Int, Int)) { @session.resize(size) }

pub fn Game.has_quit(self) -> Bool { @session.has_quit() }

// The shift that's being played, or that has just ended.
pub fn Game.shift(self) -> read Shift { @app.shift }

pub fn key_for(move: Move) -> Text {
  match move {
    :park(lane) => "{park_keys[lane]}"
    :release(lane) => "{release_keys[lane]}"
    :wait => " "
  }
}
