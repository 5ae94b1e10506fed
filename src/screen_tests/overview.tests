// The overview during a shift. The debrief's own overview is tested with the debrief.
import random
import ../flight { City }
import ../hall { lane_count }
import ../helpers { shift_of }
import ../shift { Delay, Shift }
import ../timetable { Level }
import ./game { Game, escape, line_with }

// The bags in the overview's list of this name, as they're read, such as "ATH" or "ATH✓".
fn listed(screen: Str, label: Str) -> List<Text> {
  words = screen.words().list()
  start = words.find(label) else panic("no {label} in\n{screen}")
  rest = words[start + 1..]
  end = rest.find_where(word => word is "Loop" | "Esc") else panic("no keys in\n{screen}")
  rest[..end].filter(word => word != "◄").map(word => Text(word))
}

fn holiday_overview(seed: u64, turns: Size) -> Text {
  var game = Game.new(seed)
  game.press("3" + " ".repeat(turns) + "v")
}

fn flight_rows(screen: Str) -> List<Text> {
  screen.lines()
    .filter(line => line.contains("opens in") or line.contains("OPEN,"))
    .map(line => Text(line.trim()))
}

// Holds the overview to the shift, and to all that the main screen shows of it.
fn expect_true_overview(edit game: Game) {
  before = copy game.app
  main = game.press("")
  overview = game.press("v")
  expect game.press("v") == main and game.app == before
  expect overview.lines()[0] == main.lines()[0]
  expect_every_flight(overview, main, game.shift())
  expect_every_bag(overview, main, game.shift())
}

fn expect_every_flight(overview: Str, main: Str, shift: Shift) {
  rows = flight_rows(overview)
  expect rows.first_items(10) == flight_rows(main)
  to_come = shift.flights.filter(flight => flight.window.closes > shift.now)
  expect rows.map(row => row.first_bytes(3))
    == to_come.sorted_by(flight => flight.window.closes).map(flight => flight.city.code)
  expect overview.lines().filter(line => line.contains("Ding dong"))
    == main.lines().filter(line => line.contains("Ding dong"))
}

fn expect_every_bag(overview: Str, main: Str, shift: Shift) {
  waiting = shift.hall.waiting.map(bag => Text(shift.flights[bag.flight].city.code))
  var circling = List<Text>()
  for at, bag in shift.hall.circling {
    flight = shift.flights[bag.flight]
    mark = match flight.expected().status(shift.now + at) {
      :early => "↺"
      :open => "✓"
      :closed => "✗"
    }

    circling.push("{flight.city.code}{mark}")
  }

  expect listed(overview, "Waiting").join(" ")
    == if waiting.is_empty() { "empty" } else { waiting.join(" ") }
  expect listed(overview, "Loop").join(" ")
    == if circling.is_empty() { "empty" } else { circling.join(" ") }
  expect_start_of(waiting, line_with(main, "Waiting"))
  expect_start_of(circling, line_with(main, "Sorter"))
}

// A line of the main screen has to show the first of these bags, and count the rest.
fn expect_start_of(bags: [Text], line: Str) {
  belt = line.replace("─", " ").replace("╯", " ")
  words = belt.words().list()
  shown = words.filter(word => City.all.any(city => word.starts_with(city.code)))
  expect shown.join(" ") == bags[..shown.size].join(" ")
  expect shown.size == bags.size or words.has("+{bags.size - shown.size}")
}

test "the overview shows a long belt whole, and says that the loop is empty" {
  screen = holiday_overview(1, 30)
  expect screen.contains("07:30  May holiday") and listed(screen, "Loop") == ["empty"]
  expect listed(screen, "Waiting").join(" ")
    == "BON KRK MAD BON KRK KRK MAD BON GVA MAD MAD BON KRK"
}

test "the overview shows a long loop whole, with its marks, and no move is made there" {
  var game = Game.new(1)
  before = game.press("3" + " ".repeat(20) + "1111122222as")
  screen = game.press("v")
  expect listed(screen, "Loop").join(" ") == "KRK↺ MAD↺ IST✗ IST✗ BON↺ KRK✓ KRK✓ MAD✓"
  expect listed(screen, "Waiting").join(" ") == "BON GVA MAD MAD BON KRK BON"
  expect game.press("1 " + escape) == before and before.contains("07:40  May holiday")
  expect game.shift().hall.lanes.all(bags => bags.is_empty())
}

test "the overview lists a flight that's beyond the board, above a belt of several rows" {
  screen = holiday_overview(18267, 40)
  flights = flight_rows(screen)
  expect flights.size == 11
    and flights[10].starts_with("BON  Bonaire   12:30-13:15      opens in 50 ")
  waiting = listed(screen, "Waiting")
  expect waiting.size == 37 and waiting.last_items(4).join(" ") == "CUR FAO LIS OSL"
}

test "the overview warns of a delay that's announced, and not of one that isn't" {
  screen = holiday_overview(1, 20)
  flights = flight_rows(screen)
  expect flights.size == 12 and flights[10].starts_with("PRG") and flights[11].starts_with("HEL")
  expect flights[2].starts_with("KRK  Kraków    DELAY in 3 ")
    and flights[2].contains("opens in 16 ")
  expect line_with(screen, "Bonaire").contains("07:50-08:35")
}

test "v is in the line of keys, and a look at the overview changes nothing, even a refusal" {
  var game = Game.new(41)
  expect game.press("3         1d").lines()[23].trim()
    == "1234 park   asdf release   Space wait   v overview   ? help   q quit"
  before = copy game.app
  expect before.refusal is not none
  screen = game.press("v")
  expect screen.lines()[23].trim() == "Esc or v back to the shift   q quit"
  expect game.press("1234asdf ymnr") == screen
  _ = game.press(each("v", escape, "qn"))
  expect game.app == before
}

test "the overview is true, and agrees with the main screen, after any moves" (
  level: Level,
  seed: u64,
) {
  var game = Game.new(seed), rng = random.new(seed)
  game.app.start(level)

  // In some shifts releases are rare, so that the belt and the loop get long.
  release_odds = rng.between(2, 12)
  while not game.shift().is_over() {
    // Looking after every move would be slow.
    if rng.below(25) == 0 { expect_true_overview(edit game) }
    lane = rng.below(lane_count)
    game.app.history.play(
      if rng.below(release_odds) == 0 { :release(lane) } else { :park(lane) }
    ) catch _ {
      game.app.history.play(:wait)
    }
  }
}

test "the overview fits with all 12 flights, and all 72 bags on the belt or the loop" {
  flights = List.filled_by(12, at => (Size(90 + at), Size(99 + at)))
  bags = List.filled_by(72, at => (Size(0), Size(at % 12)))
  var shift = shift_of(flights, bags, [Delay { announced: 28, flight: 11, turns: 9 }])
  for at in 0..24 { shift.play(:park(at % lane_count)) }
  for lane in 0..lane_count { shift.play(:release(lane)) }

  // Each turn sends a bag from the loop to the belt, so both lists wrap in every way.
  for circling in reverse 0..=20 {
    expect shift.hall.circling.size == circling and shift.hall.waiting.size == 72 - circling
    var game = Game.playing(shift)
    expect_true_overview(edit game)
    shift.play(:wait)
  }
}

test "the overview gives away no bag beyond the preview, and no delay before it's announced" {
  flights = List.filled_by(12, at => (Size(20 + at), Size(29 + at)))
  bags = List.filled_by(9, turn => (Size(turn), Size(turn + 3)))
  flight = Size(each(0..12))
  var plain = Game.playing(shift_of(flights, bags + [(15, 0)]))
  var surprising = Game.playing(shift_of(flights, bags + [(9, flight)], [
    Delay { announced: 4, flight, turns: 9 },
  ]))
  expect surprising.press("11av") == plain.press("11av")
  expect flight_rows(surprising.press("v v"))[flight].contains("DELAY in 3")
}
