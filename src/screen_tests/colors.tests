// The colors of the text, and that it can be read on any background.
import random
import extra/tui { Color, Frame, Run, Style }
import ../flight { City }
import ../timetable { Level }
import ./game { Game, line_with }

// The style of each airport code in this row, from left to right.
fn code_styles(row: [Run]) -> List<(Text, Style)> {
  row
    .filter(run => City.all.any(city => city.code == run.text.trim()))
    .map(run => (Text(run.text.trim()), run.style))
}

// The color of this text, in the board's row for this city.
fn color_on_board(frame: Frame, city: Str, text: Str) -> Color {
  row = frame.runs().first_where(runs => runs.any(run => run.text.contains(city)))
    else panic("no {city} in\n{frame.text()}")
  run = row.first_where(run => run.text.contains(text)) else panic("no {text} for {city}")
  run.style.color
}

// The relative luminance, as WCAG defines it, of one of the 240 colors that no theme changes.
fn luminance(number: Int) -> F64 {
  expect number >= 16
  cube = [0, 95, 135, 175, 215, 255]
  at = number - 16
  levels = if at < 216 {
    [cube[at / 36], cube[at / 6 % 6], cube[at % 6]]
  } else {
    [8 + 10 * (at - 216); 3]
  }

  light = levels.map(level => {
    part = F64(level) / 255.0
    if part <= 0.04045 { part / 12.92 } else { ((part + 0.055) / 1.055).pow(2.4) }
  })

  0.2126 * light[0] + 0.7152 * light[1] + 0.0722 * light[2]
}

// Text either leaves both of its colors to the terminal's theme, or fixes both, far enough apart.
fn is_readable(style: Style) -> Bool {
  match (style.color, style.background) {
    (:numbered(ink), :numbered(paper)) => {
      (one, other) = (luminance(ink) + 0.05, luminance(paper) + 0.05)
      one / other >= 4.5 or other / one >= 4.5
    }
    (color, background) => color is not :numbered(_) | :rgb(_, _, _) and background is :usual
  }
}

test "the preview shows each code as the board does" {
  var game = Game.new(1)
  screen = game.press("1" + " ".repeat(8))
  expect line_with(screen, "Coming").trim()
    == "Coming    IST in 2    BON in 5    BON in 6    MAD in 7    MAD in 7"

  rows = game.frame.runs()
  board = rows[2..12].flat_map(row => code_styles(row))
  coming = code_styles(rows[14])
  expect coming.size == 5
  for code in coming { expect board.has(code) }
}

test "delayed times are yellow, and an open flight turns from green to red with three turns left" {
  var game = Game.new(1)
  _ = game.press("1" + " ".repeat(8))
  expect color_on_board(game.frame, "Lisbon", "06:50-07:35") is :yellow
  expect color_on_board(game.frame, "Istanbul", "06:35-07:20") is :usual
  _ = game.press(" ".repeat(16))
  expect color_on_board(game.frame, "Istanbul", "OPEN, 4 left") is :green
  _ = game.press(" ")
  expect color_on_board(game.frame, "Istanbul", "OPEN, 3 left") is :red
}

test "all but the bars can be read on any background, on every page" (level: Level, seed: u64) {
  set_time_limit(120s)
  var game = Game.new(seed), rng = random.new(seed)
  choices = ["1", "2", "3", "4", "1", "2", "a", "s", " ", " "]
  moves = List.filled_by(rng.below(45), _ => choices[rng.below(choices.size)]).join("")
  for keys in ["", "{Int(level) + 1}{moves}", "v", "v?", "q", "e", "g\rqe", "bx", "v"] {
    _ = game.press(keys)
    for run in game.frame.runs().flat_map(row => row) {
      expect is_readable(run.style) or run.text.chars.all(char => char is '■' | '□' | ' ')
    }
  }
}
