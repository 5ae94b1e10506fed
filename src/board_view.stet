// Draws the departure board.
import extra/tui { Frame, Style }
import ./flight { Flight, Turn }
import ./look
import ./shift { Shift, board_size }

const city_column = 7
const times_column = 17
const bags_column = 29
const status_column = 34
const timeline_column = 48
const timeline_turns = 31

// The board takes a row for its headings, one for each flight's slot, and one for news of delays.
pub fn height(slots: Size) -> Int { 1 + slots + 1 }

pub fn draw(edit frame: Frame, top: Int, shift: Shift, slots: Size = board_size) {
  frame.put(1, top, "Departures", look.strong)
  frame.put(times_column, top, "Loading", look.faint)
  frame.put(bags_column, top, "Bags", look.faint)
  frame.put(timeline_column, top, "now       +10       +20 turns", look.faint)

  listed = shift.flights_to_come()
  for row, at in listed.first_items(slots) { draw_flight(edit frame, top + 1 + row, shift, at) }

  news_row = top + 1 + slots
  if delay_news(shift) is some(news) {
    frame.put(1, news_row, news, look.warning)
  } else if listed.size > slots {
    later = listed.size - slots
    frame.put(
      city_column,
      news_row,
      "and {later.with_noun("later flight", "later flights")}",
      look.faint,
    )
  }
}

fn draw_flight(edit frame: Frame, row: Int, shift: Shift, at: Size) {
  flight = shift.flights[at]
  code = look.flight_code(shift, at)
  frame.put(1, row, code.text, code.style)
  frame.put(city_column, row, flight.city.title, look.plain)

  if flight.notice is some(notice) {
    frame.put(times_column, row, "DELAY in {notice.takes_effect - shift.now}", look.warning)
  } else {
    times = "{look.clock(flight.window.opens)}-{look.clock(flight.window.closes)}"
    frame.put(times_column, row, times, Style {
      color: if flight.is_delayed { :yellow } else { :usual },
    })
  }

  bags = shift.hall.in_hand().count(bag => bag.flight == at)
  if bags > 0 {
    frame.put(bags_column, row, "{bags}".pad_start(3), look.strong)
  }

  (status, style) = countdown(flight, shift.now)
  frame.put(status_column, row, status, style)
  frame.put(timeline_column, row, "·".repeat(timeline_turns), look.faint)
  for ahead in 0..timeline_turns {
    if timeline_mark(flight, shift.now + ahead) is some(mark) {
      frame.put(timeline_column + ahead, row, mark, Style { color: look.flight_color(at) })
    }
  }
}

fn countdown(flight: Flight, now: Turn) -> (Text, Style) {
  window = flight.expected()
  if now < window.opens { return ("opens in {window.opens - now}", look.plain) }
  left = window.closes - now
  ("OPEN, {left} left", if left <= 3 { look.bad } else { look.good })
}

// The turns that an announced delay takes away are hollow.
fn timeline_mark(flight: Flight, turn: Turn) -> Str? {
  if flight.expected().status(turn) is :open { return "■" }
  if flight.window.status(turn) is :open { "□" } else { none }
}

fn delay_news(shift: Shift) -> Text? {
  delays = shift.flights.filter_map(flight => {
    notice = try flight.notice
    "{flight.city.code} by {notice.window.closes - flight.window.closes}"
  })

  if delays.is_empty() { none } else { "Ding dong! Delayed: {delays.join(", ")} turns." }
}
