// The departure board.
import extra/tui { Frame }
import ../board_view
import ../flight { Turn }
import ../helpers { shift_of }
import ../shift { Delay, Shift }
import ../timetable { Level, Seed }
import ./game { Game, line_with }

// The ten rows for flights, and the row for news.
fn rows_of(shift: Shift) -> List<Text> {
  var frame = Frame.new((80, 24))
  board_view.draw(edit frame, 0, shift)
  rows = frame.runs().map(runs => Text(runs.map(run => run.text).join("").trim()))
  expect rows[12..].all(row => row.is_empty())
  rows[1..12]
}

fn codes(rows: [Text]) -> Text { rows[..10].map(row => row.first_bytes(3)).join(" ").trim() }

fn wait_until(edit shift: Shift, turn: Turn) {
  while shift.now < turn { shift.play(:wait) }
}

// The flights close on turns 10, 12, 14 and so on.
fn twelve_flights(delays: [Delay] = []) -> Shift {
  shift_of(List.filled_by(12, at => (Size(8 + 2 * at), Size(10 + 2 * at))), [(0, 11)], delays)
}

test "the board counts down to a flight's opening and its closing, and then drops it" {
  var game = Game.playing(shift_of([(2, 5), (20, 28)], [(0, 0), (0, 0), (0, 1)]))
  expect line_with(game.press(""), "Athens").trim()
    == "ATH  Athens    05:10-05:25   2  opens in 2    ··■■■··························"
  expect line_with(game.press("  "), "Athens").contains("OPEN, 3 left  ■■■·")
  screen = game.press("   ")
  expect not screen.contains("Athens") and screen.contains("Loaded 0   Missed 2   To go 1")
}

test "a delay is on the board for three turns before it reshuffles the flights" {
  delay = Delay { announced: 1, flight: 0, turns: 9 }
  var game = Game.playing(shift_of([(5, 8), (9, 12)], [(0, 0)], [delay]))
  expect not game.press("").contains("DELAY")
  for left in [3, 2, 1] {
    screen = game.press(" ")
    expect screen.lines()[2].contains("Athens    DELAY in {left}")
    expect screen.lines()[2].contains("□□□······■■■") and screen.contains("ATH by 9 turns")
  }

  lines = game.press(" ").lines().map(line => Text(line))
  expect lines[2].contains("Bonaire") and lines[3].contains("Athens    06:10-06:25")
}

test "a May holiday starts with a full board, which the hall doesn't cover" (seed: u64) {
  var game = Game.new(seed)
  screen = game.press("3")
  lines = screen.lines()
  for at, flight in game.shift().flights[..10] { expect lines[2 + at].contains(flight.city.title) }
  expect lines[12].trim() == "and 2 later flights" and lines[14].contains("Coming")
}

test "the board lists the ten flights that close first, and counts the rest" {
  var shift = twelve_flights()
  (turn, listed, news) = each(
    (9, "ATH BON CUR DUB EDI FAO GVA HEL IST JFK", "and 2 later flights"),
    (10, "BON CUR DUB EDI FAO GVA HEL IST JFK KRK", "and 1 later flight"),
    (12, "CUR DUB EDI FAO GVA HEL IST JFK KRK LIS", ""),
    (14, "DUB EDI FAO GVA HEL IST JFK KRK LIS", ""),
  )

  wait_until(edit shift, turn)
  expect codes(rows_of(shift)) == listed and rows_of(shift)[10] == news
}

test "a delay can push a flight off a full board" {
  var shift = twelve_flights([Delay { announced: 1, flight: 9, turns: 5 }])
  wait_until(edit shift, 3)
  expect rows_of(shift)[9].starts_with("JFK  New York  DELAY in 1")
  wait_until(edit shift, 4)
  expect codes(rows_of(shift)) == "ATH BON CUR DUB EDI FAO GVA HEL IST KRK"
}

test "a delay is announced even if its flight isn't listed, in place of the count" {
  var shift = twelve_flights([Delay { announced: 1, flight: 11, turns: 5 }])
  turn = each(0..=4)
  wait_until(edit shift, turn)
  expect rows_of(shift)[10]
    == if 1 <= turn <= 3 { "Ding dong! Delayed: LIS by 5 turns." } else { "and 2 later flights" }
}

test "two delays that are announced at once are both shown, and both reshuffle the board" {
  var shift = twelve_flights([
    Delay { announced: 1, flight: 2, turns: 3 },
    Delay { announced: 1, flight: 0, turns: 11 },
  ])

  wait_until(edit shift, 1)
  rows = rows_of(shift)
  expect rows[0] == "ATH  Athens    DELAY in 3       opens in 18   ·······□□·········■■···········"
  expect rows[1] == "BON  Bonaire   05:50-06:00      opens in 9    ·········■■····················"
  expect rows[2] == "CUR  Curaçao   DELAY in 3       opens in 14   ···········□□·■■···············"
  expect rows[10] == "Ding dong! Delayed: ATH by 11, CUR by 3 turns."
  wait_until(edit shift, 4)
  expect codes(rows_of(shift)) == "BON DUB CUR EDI FAO ATH GVA HEL IST JFK"
}

test "delays that overlap are each in the news for their own three turns" {
  var shift = twelve_flights([
    Delay { announced: 1, flight: 0, turns: 4 },
    Delay { announced: 3, flight: 1, turns: 6 },
  ])

  (turn, delayed) =
    each((2, "ATH by 4"), (3, "ATH by 4, BON by 6"), (4, "BON by 6"), (5, "BON by 6"))
  wait_until(edit shift, turn)
  expect rows_of(shift)[10] == "Ding dong! Delayed: {delayed} turns."
}

test "an open flight that's delayed is still shown as open, with its extra turns" {
  var shift = shift_of([(0, 6)], [(0, 0)], [Delay { announced: 1, flight: 0, turns: 4 }])
  wait_until(edit shift, 1)
  expect rows_of(shift)[0]
    == "ATH  Athens    DELAY in 3    1  OPEN, 9 left  ■■■■■■■■■······················"
}

test "the game's own boards show every delay, and every flight with bags in hand" (
  level: Level,
  seed: Seed,
) {
  plan = timetable.plan(level, seed)
  var shift = Shift.new(plan)
  while not shift.is_over() {
    rows = rows_of(shift)
    listed = codes(rows)
    for bag in shift.hall.in_hand() {
      expect listed.contains(plan.departures[bag.flight].city.code)
    }

    for delay in plan.delays {
      expect rows[10].contains("{plan.departures[delay.flight].city.code} by {delay.turns}")
        == (delay.announced <= shift.now < delay.announced + 3)
    }

    shift.play(:wait)
  }
}
