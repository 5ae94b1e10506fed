// Draws the report at the end of a shift.
import extra/tui { Frame, Run, Style }
import ./app { App }
import ./look
import ./rival

const left = 16

pub fn draw(edit frame: Frame, app: App, rival_score: Size) {
  hall = app.shift().hall
  score = hall.loaded.size
  if app.history.first_try is some(first_try) {
    frame.put(left, 2, "Your practice on shift {app.seed} is over.", look.faint)
    frame.put(left, 7, "On your first try, you loaded {first_try.score()}.", look.warning)
  } else {
    frame.put(left, 2, "Shift {app.seed} is over.", look.faint)
    frame.put(left, 7, verdict(score, rival_score, hall.checked_in), look.warning)
  }

  if app.history.clocked_off is some(turn) {
    frame.put(left, 3, "You clocked off at {look.clock(turn)}.", look.plain)
  }

  frame.put(left, 4, "You loaded {score} of {hall.checked_in} bags.", look.strong)
  frame.put(left, 5, "{rival.name} worked the same shift, and loaded {rival_score}.", look.plain)

  for at, flight in app.shift().flights {
    loaded = hall.loaded.count(bag => bag.flight == at)
    missed = hall.missed.count(bag => bag.flight == at)
    frame.put_row(left, 9 + at, [
      look.flight_code(app.shift(), at),
      Run { text: " {flight.city.title.pad_end(10)}" },
      Run { text: "{loaded} of {loaded + missed}  " },
      Run { text: "■ ".repeat(loaded), style: Style { color: look.flight_color(at) } },
      Run { text: "✗ ".repeat(missed), style: look.bad },
    ])
  }
}

fn verdict(score: Size, rival_score: Size, bags: Size) -> Str {
  if score == bags { return "Not one bag left behind. Uitstekend!" }
  if score > rival_score { return "You beat her. The stroopwafels are on her." }
  if score == rival_score { return "A dead heat. She nods, which is rare." }
  if score * 10 >= rival_score * 9 { return "Close. She has been down here for thirty years." }
  if score * 3 >= rival_score * 2 { return "Some holidays will begin with buying socks." }
  "The lost luggage desk would like a word."
}

expect verdict(40, 40, 40).contains("Not one bag") and verdict(39, 38, 40).contains("You beat")
expect verdict(38, 38, 40).contains("dead heat") and verdict(37, 38, 40).contains("Close")
expect verdict(30, 38, 40).contains("socks") and verdict(0, 38, 40).contains("lost luggage")
