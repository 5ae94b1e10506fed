// Draws the opening page, and the rules that it shares with the help page.
import extra/tui { Frame, Run }
import ./keys { level_keys }
import ./look
import ./timetable { Level, Seed }

const left = 4

const rules = """
  Bags checked in hours early wait down here, beneath a Dutch airport.
  Get them onto their flights. You make one move each turn:

    Park     Put the first waiting bag in a lane. A lane holds six.
    Release  Send a whole lane onto the loop, first in, first out.
    Wait     Let the turn pass.

  Then the sorter takes one bag off the loop, and looks at its flight:

    ✓ Open      The bag is loaded, and you score.
    ↺ Not yet   The bag comes back, and you have to park it again.
    ✗ Closed    The bag is missed, as it is if it's still waiting.

  The marks in a lane say what would happen if you released it now.
  Delays come with three turns' warning, and never close a flight earlier.
  """

const advice = """
  There are more flights than lanes, so some have to share. Pair flights
  that load at about the same time, with the earlier one's bags in first.
  A long lane takes turns to get through, and so does a busy loop.
  """

pub fn draw_menu(edit frame: Frame, seed: Seed) {
  draw_lines(edit frame, 2, rules)
  for at, level in Level.all {
    frame.put_row(left + 2, 18 + at, [
      Run { text: "{level_keys[at]}  ", style: look.key },
      Run { text: level.title.pad_end(16), style: look.strong },
      Run { text: "{level.flights} flights, {level.delays.with_noun("delay", "delays")}" },
    ])
  }

  frame.put(left, 22, "Shift {seed}", look.faint)
}

pub fn draw_help(edit frame: Frame) {
  draw_lines(edit frame, 2, rules)
  draw_lines(edit frame, 18, advice)
}

fn draw_lines(edit frame: Frame, top: Int, text: Str) {
  for row, line in text.lines() { frame.put(left, top + row, line, look.plain) }
}
