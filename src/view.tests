// A Session runs the view with no terminal.
import random
import extra/tui { Run, Style }
import ./flight { City }
import ./hall { Bag }
import ./helpers { shift_of }
import ./rival
import ./shift { Delay, Shift }
import ./timetable { Level }

fn app_with(shift: Shift) -> App { App { level: :quiet, seed: 1, shift } }

// Types the keys, and returns the text on the screen after them.
fn type_keys(edit app: App, keys: Str, size: (Int, Int) = (80, 24)) -> Text {
  var session = ui.Session.new(size)
  session.send_keys(keys)
  session.render((edit provider) => with ui.View = edit provider { show(edit app) }).text()
}

fn line_with(screen: Str, text: Str) -> Text {
  screen.lines().first_where(line => line.contains(text)) else panic("no {text} in\n{screen}")
}

test "the board counts down to a flight's opening and its closing, and then drops it" {
  var app = app_with(shift_of([(2, 5), (20, 28)], [(0, 0), (0, 0), (0, 1)]))
  expect line_with(type_keys(edit app, ""), "Athens").trim()
    == "ATH  Athens    05:10-05:25   2  opens in 2    ··■■■··························"
  expect line_with(type_keys(edit app, "  "), "Athens").contains("OPEN, 3 left  ■■■·")
  screen = type_keys(edit app, "   ")
  expect not screen.contains("Athens") and screen.contains("Loaded 0   Missed 2   To go 1")
}

test "a delay is on the board for three turns before it reshuffles the flights" {
  delay = Delay { announced: 1, flight: 0, turns: 9 }
  var app = app_with(shift_of([(5, 8), (9, 12)], [(0, 0)], [delay]))
  expect not type_keys(edit app, "").contains("DELAY")
  for left in [3, 2, 1] {
    screen = type_keys(edit app, " ")
    expect screen.lines()[2].contains("Athens    DELAY in {left}")
    expect screen.lines()[2].contains("□□□······■■■") and screen.contains("ATH by 9 turns")
  }

  lines = type_keys(edit app, " ").lines().map(line => Text(line))
  expect lines[2].contains("Bonaire") and lines[3].contains("Athens    06:10-06:25")
}

test "a May holiday starts with a full board, which the hall doesn't cover" (seed: u64) {
  var app = App.new(seed)
  screen = type_keys(edit app, "3")
  lines = screen.lines()
  for at, flight in app.shift.flights[..10] { expect lines[2 + at].contains(flight.city.title) }
  expect lines[12].trim() == "and 2 later flights" and lines[14].contains("Coming")
}

test "a terminal that's too small says so, and no move is made blind" {
  var app = app_with(shift_of([(2, 5)], [(0, 0)]))
  expect type_keys(edit app, "  ", each((79, 24), (80, 23))).contains("needs 80 columns")
  expect app.shift.now == 0
}

test "the digits park bags in their lanes, and the letters below them release those lanes" {
  (lane, park, release) = each((0, "1", "a"), (1, "2", "s"), (2, "3", "d"), (3, "4", "f"))
  var app = app_with(shift_of([(0, 9)], [(0, 0), (0, 0), (7, 0)]))
  _ = type_keys(edit app, park.repeat(2))
  expect app.shift.hall.lanes[lane].size == 2
  screen = type_keys(edit app, release)
  expect line_with(screen, "Sorter").contains("◄─ ATH✓───") and screen.contains("Loaded for Athens")
  expect line_with(screen, "Coming").trim() == "Coming    ATH in 4"
}

test "a lane shows its first bag by the way out, and what releasing it now would do" {
  var app = app_with(shift_of([(0, 2), (3, 9), (20, 28)], [(0, 0), (0, 1), (0, 2), (0, 1)]))
  expect line_with(type_keys(edit app, "222"), "2►").trim()
    == "│         ├─2►   ·     ·     ·    CUR↺  BON✓  ATH✗ ►s─┤  1 load 1 back 1 miss"
}

// The bags that are drawn on a line with a mark, from left to right, such as "ATH✓".
fn marked_bags(line: Str) -> List<Text> {
  chars = line.char_list()
  var found = List<Text>()
  for at, char in chars {
    if char is '✓' | '↺' | '✗' {
      found.push("{chars[at - 3]}{chars[at - 2]}{chars[at - 1]}{char}")
    }
  }

  found
}

// What the screen showed for a bag, and the turn by which that should have happened.
data Promise { bag: Bag, label: Text, due: Int }

// Reads the marks on the loop, and those in the lane that this key releases.
fn promises_on(screen: Str, shift: Shift, key: Char) -> List<Promise> {
  var promises = List<Promise>()
  circling = shift.hall.circling
  on_loop = marked_bags(line_with(screen, "Sorter"))
  expect on_loop.size == if circling.size > 7 { 6 } else { circling.size }
  for at, label in on_loop {
    promises.push(Promise { bag: circling[at], label, due: shift.now + at + 1 })
  }

  lane = ['a', 's', 'd', 'f'].find(key) else return promises
  in_lane = marked_bags(line_with(screen, "►{key}─")).reversed()
  expect in_lane.size == shift.hall.lanes[lane].size
  for at, bag in shift.hall.lanes[lane] {
    promises.push(Promise { bag, label: in_lane[at], due: shift.now + circling.size + at + 1 })
  }

  promises
}

fn expect_kept(promise: Promise, shift: Shift, screen: Str) {
  city = shift.flights[promise.bag.flight].city
  (place, story) = match promise.label.trim_prefix(city.code) {
    "✓" => (shift.hall.loaded, "✓ Loaded for {city.title}.")
    "↺" => (shift.hall.waiting, "↺ Too early for {city.title},")
    "✗" => (shift.hall.missed, "✗ Too late for {city.title}.")
    else => panic("a bag for {city.code} was drawn as {promise.label}")
  }

  expect place.has(promise.bag)
  expect shift.is_over() or screen.contains(story)
}

test "every mark on the screen comes true, unless its own flight is delayed first" (seed: u64) {
  var rng = random.new(seed)
  flights = List.filled_by(4, _ => {
    opens = Size(rng.below(30))
    (opens, Size(opens + rng.between(1, 10)))
  })

  bags = List.filled_by(24, _ => (Size(rng.below(12)), Size(rng.below(4))))
  delays = List.filled_by(4, _ => {
    Delay { announced: rng.below(30), flight: rng.below(4), turns: rng.between(1, 6) }
  })

  // In some shifts releases are rare, so that lanes fill up and the loop gets long.
  keys = ("1234".repeat(rng.between(1, 6)) + "asdf ").char_list()
  var app = app_with(shift_of(flights, bags, delays))
  var screen = type_keys(edit app, ""), promises = List<Promise>()
  while app.page is :playing {
    key = keys[rng.below(keys.size)]
    promises.append(promises_on(screen, app.shift, key))
    known = app.shift.flights.map(flight => flight.notice)
    screen = type_keys(edit app, "{key}")
    for promise in replace(edit promises, []) {
      notice = app.shift.flights[promise.bag.flight].notice
      if promise.due == app.shift.now or app.shift.is_over() {
        expect_kept(promise, app.shift, screen)
      } else if notice is none or notice == known[promise.bag.flight] {
        promises.push(promise)
      }
    }
  }
}

test "the score, the board and the lanes count their bags wherever those are" {
  bags = [0, 0, 0, 0, 0, 0, 1, 1, 1, 0].map(flight => (Size(0), Size(flight)))
  var app = app_with(shift_of([(0, 20), (30, 39)], bags))
  screen = type_keys(edit app, "111122222a ")
  expect screen.contains("Loaded 2   Missed 0   To go 8")

  // Athens has two bags circling, two stored and one waiting.
  expect line_with(screen, "Athens").contains("05:00-06:40   5  OPEN")
  expect line_with(screen, "Bonaire").contains("07:30-08:15   3  opens")
  expect line_with(screen, "2►").ends_with("►s─┤  2 load 3 back")
}

test "a lane's keys are lit only if they'd work, and only a bag that's too late is struck out" {
  bags = [0, 1, 1, 1, 1, 1, 2, 2].map(flight => (Size(0), Size(flight)))
  var app = app_with(shift_of([(0, 2), (0, 20), (30, 39)], bags))
  (keys, lit) = each(("1111112", "a2s34"), ("11111123", "asd"))
  _ = type_keys(edit app, keys)
  runs = picture(app).runs()[16..20].flat_map(row => row)
  expect runs.filter(run => run.style == look.key).map(run => run.text).join("") == lit
  expect runs.filter(run => run.style.strike).map(run => run.text) == [" ATH✗"]
}

test "a full lane's refusal names the key that releases it" {
  (park, release) = each(("1", "a"), ("2", "s"), ("3", "d"), ("4", "f"))
  var app = app_with(shift_of([(20, 28)], List.filled(7, (Size(0), Size(0)))))
  expect line_with(type_keys(edit app, park.repeat(7)), "is full").trim()
    == "Lane {park} is full. Choose another, or release it with {release}."
}

test "a refused move says why until the next move, and takes no turn" {
  var app = app_with(shift_of([(20, 28)], List.filled(7, (Size(0), Size(0)))))
  expect type_keys(edit app, "d").contains("Lane 3 is empty")
  expect type_keys(edit app, "1111111").contains("Lane 1 is full")
  expect not type_keys(edit app, "2").contains("is full")
  expect type_keys(edit app, "2").contains("No bag is waiting") and app.shift.now == 7
}

test "the preview and the belt are drawn in order, and a bag moves between them when it says" {
  flights = List.filled(3, (Size(20), Size(28)))
  var app =
    app_with(shift_of(flights, [(0, 2), (0, 0), (1, 1), (1, 0), (2, 2), (4, 1), (12, 0), (15, 2)]))
  before = type_keys(edit app, "")
  expect line_with(before, "Coming").trim()
    == "Coming    BON in 1    ATH in 1    CUR in 2    BON in 4    ATH in 12"
  expect line_with(before, "Waiting").contains("╭─ CUR ─ ATH ───")
  later = type_keys(edit app, " ")
  expect line_with(later, "Coming").trim()
    == "Coming    CUR in 1    BON in 3    ATH in 11   CUR in 14"
  expect line_with(later, "Waiting").contains("╭─ CUR ─ ATH ─ BON ─ ATH ───")
}

test "bags that don't fit on the belt or the loop are counted" {
  var app = app_with(shift_of([(50, 58)], List.filled(30, (Size(0), Size(0)))))
  expect line_with(type_keys(edit app, ""), "Waiting").ends_with(" +20")
  expect line_with(type_keys(edit app, "111111222222as"), "Sorter").contains(" +4 ")
}

test "the results count each flight's bags, and stay up however many moves are typed ahead" {
  var app = app_with(shift_of([(0, 9), (0, 1)], [(0, 0), (0, 1), (0, 0)]))
  screen = type_keys(edit app, "11a  1234asdf ")
  expect screen.contains("You loaded 2 of 3 bags.") and app.shift.now == 4
  expect line_with(screen, "Athens").trim() == "ATH  Athens    2 of 2  ■ ■"
  expect line_with(screen, "Bonaire").trim() == "BON  Bonaire   0 of 1  ✗"
}

test "a player who makes the rival's moves gets her score, and r replays the shift" {
  var app = App.new(5)
  app.start(each(Level.all))
  start = copy app
  while app.page is :playing {
    _ = type_keys(edit app, match rival.choose(app.shift) {
      :park(lane) => "{park_keys[lane]}"
      :release(lane) => "{release_keys[lane]}"
      :wait => " "
    })
  }

  score = app.shift.hall.loaded.size
  expect type_keys(edit app, "").contains("Marijke worked the same shift, and loaded {score}.")
  _ = type_keys(edit app, "r")
  expect app == start
}

test "a player who loads nothing is still compared with the rival's own score" {
  level = each(Level.all)
  var app = App.new(5)
  app.start(level)
  screen = type_keys(edit app, " ".repeat(110))
  rival_score = rival.work(timetable.plan(level, 5)).score()
  expect screen.contains("You loaded 0 of") and screen.contains("and loaded {rival_score}.")
  expect screen.contains("The lost luggage desk would like a word.")
}

test "the menu gives each level's flights and delays" {
  level = each(Level.all)
  plan = timetable.plan(level, 41)
  var app = App.new(41)
  expect line_with(type_keys(edit app, ""), level.title)
    .contains(" {plan.departures.size} flights, {plan.delays.size} delay")
}

test "the menu starts each level, and offers the next seed after a shift" {
  (key, name) = each(("1", "Quiet Tuesday"), ("2", "Morning wave"), ("3", "May holiday"))
  var app = App.new(41)
  expect type_keys(edit app, "").contains("Shift 41")
  expect type_keys(edit app, key).contains("05:00  {name}")
  expect type_keys(edit app, "qm").contains("Shift 42")
}

test "help and a q by mistake leave the shift as it was" {
  var app = App.new(41)
  _ = type_keys(edit app, "2  ")
  before = copy app
  expect type_keys(edit app, "?1 a").contains("first in, first out")
  expect type_keys(edit app, "?q1 aq").contains("Abandon this shift?")
  _ = type_keys(edit app, each("n", "\x1b"))
  expect app == before
}

fn quits(edit app: App, keys: Str, size: (Int, Int) = (80, 24)) -> Bool {
  var session = ui.Session.new(size)
  session.send_keys(keys)
  _ = session.render((edit provider) => with ui.View = edit provider { show(edit app) })
  session.has_quit()
}

test "on a terminal that's too small, q asks first, and only its answers work" {
  size = each((79, 24), (80, 23), (60, 1), (20, 3))
  var app = app_with(shift_of([(2, 5)], [(0, 0)]))
  before = copy app
  expect not quits(edit app, "1a ?vym", size) and app == before
  expect not quits(edit app, "q1a ?vmq", size)
  expect type_keys(edit app, "", size).words().list().join(" ")
    == "Abandon this shift? y quits, n or Esc keeps it."
  expect not quits(edit app, each("n", "\x1b"), size) and app == before
  expect quits(edit app, "qy", size)
}

test "q alone never ends a shift, on any page or at any size" {
  size = each((80, 24), (200, 60), (79, 24), (80, 23), (1, 1), (0, 0))
  var app = App.new(1)
  _ = type_keys(edit app, each("3 ", "3 v", "3 ?", "3 q"))
  before = copy app
  expect not quits(edit app, "qqq", size) and app == App { ..before, page: :leaving }
  expect quits(edit app, "y", size)
}

test "on the menu or the results, q quits at once at any size" {
  var app = App.new(1)
  _ = type_keys(edit app, each("", "1" + " ".repeat(110)))
  expect quits(edit app, "q", each((80, 24), (60, 20)))
}

// Resizes a terminal that's in use, types the keys, and returns the text on the screen.
fn resize_and_type(edit session: ui.Session, edit app: App, size: (Int, Int), keys: Str) -> Text {
  session.resize(size)
  session.send_keys(keys)
  session.render((edit provider) => with ui.View = edit provider { show(edit app) }).text()
}

test "the question stays up as the terminal grows and shrinks, until it's answered" {
  var app = App.new(1), session = ui.Session.new((80, 24))
  before = resize_and_type(edit session, edit app, (80, 24), "3" + " ".repeat(30))
  expect resize_and_type(edit session, edit app, (60, 20), "q").contains("Abandon this shift?")
  if each(true, false) {
    expect resize_and_type(edit session, edit app, (80, 24), "").contains("Abandon this shift?")
    expect resize_and_type(edit session, edit app, (60, 20), "").contains("Abandon this shift?")
  }

  expect resize_and_type(edit session, edit app, (60, 20), "n ").contains("needs 80 columns")
  expect resize_and_type(edit session, edit app, (80, 24), "") == before
  expect before.contains("07:30  May holiday") and not session.has_quit()
}

test "resizing changes nothing, on any page of a shift" {
  var app = App.new(1), session = ui.Session.new((80, 24))
  screen = resize_and_type(edit session, edit app, (80, 24), each("3 ", "3 v", "3 ?", "3 q"))
  before = copy app
  _ = resize_and_type(edit session, edit app, (60, 20), "1a v?")
  _ = resize_and_type(edit session, edit app, (120, 40), "")
  expect resize_and_type(edit session, edit app, (80, 24), "") == screen and app == before
}

// The bags in the overview's list of this name, as they're read, such as "ATH" or "ATH✓".
fn listed(screen: Str, label: Str) -> List<Text> {
  words = screen.words().list()
  start = words.find(label) else panic("no {label} in\n{screen}")
  rest = words[start + 1..]
  end = rest.find_where(word => word is "Loop" | "Esc") else panic("no keys in\n{screen}")
  rest[..end].filter(word => word != "◄").map(word => Text(word))
}

fn holiday_overview(seed: u64, turns: Size) -> Text {
  var app = App.new(seed)
  type_keys(edit app, "3" + " ".repeat(turns) + "v")
}

fn flight_rows(screen: Str) -> List<Text> {
  screen.lines()
    .filter(line => line.contains("opens in") or line.contains("OPEN,"))
    .map(line => Text(line.trim()))
}

test "the overview shows a long belt whole, and says that the loop is empty" {
  screen = holiday_overview(1, 30)
  expect screen.contains("07:30  May holiday") and listed(screen, "Loop") == ["empty"]
  expect listed(screen, "Waiting").join(" ")
    == "BON KRK MAD BON KRK KRK MAD BON GVA MAD MAD BON KRK"
}

test "the overview shows a long loop whole, with its marks, and no move is made there" {
  var app = App.new(1)
  before = type_keys(edit app, "3" + " ".repeat(20) + "1111122222as")
  screen = type_keys(edit app, "v")
  expect listed(screen, "Loop").join(" ") == "KRK↺ MAD↺ IST✗ IST✗ BON↺ KRK✓ KRK✓ MAD✓"
  expect listed(screen, "Waiting").join(" ") == "BON GVA MAD MAD BON KRK BON"
  expect type_keys(edit app, "1 \x1b") == before and before.contains("07:40  May holiday")
  expect app.shift.hall.lanes.all(bags => bags.is_empty())
}

test "the overview lists a flight that's beyond the board, above a belt of several rows" {
  screen = holiday_overview(18267, 40)
  flights = flight_rows(screen)
  expect flights.size == 11
    and flights[10].starts_with("BON  Bonaire   12:30-13:15      opens in 50 ")
  waiting = listed(screen, "Waiting")
  expect waiting.size == 37 and waiting.last_items(4).join(" ") == "CUR FAO LIS OSL"
}

test "the overview warns of a delay that's announced, and not of one that isn't" {
  screen = holiday_overview(1, 20)
  flights = flight_rows(screen)
  expect flights.size == 12 and flights[10].starts_with("PRG") and flights[11].starts_with("HEL")
  expect flights[2].starts_with("KRK  Kraków    DELAY in 3 ")
    and flights[2].contains("opens in 16 ")
  expect line_with(screen, "Bonaire").contains("07:50-08:35")
}

test "v is in the line of keys, and a look at the overview changes nothing, even a refusal" {
  var app = App.new(41)
  expect type_keys(edit app, "3         1d").lines()[23].trim()
    == "1234 park   asdf release   Space wait   v overview   ? help   q quit"
  before = copy app
  expect before.refusal is not none
  screen = type_keys(edit app, "v")
  expect screen.lines()[23].trim() == "Esc or v back to the shift   q quit"
  expect type_keys(edit app, "1234asdf ymnr") == screen
  _ = type_keys(edit app, each("v", "\x1b", "qn"))
  expect app == before
}

// Holds the overview to the shift, and to all that the main screen shows of it.
fn expect_true_overview(edit app: App) {
  before = copy app
  main = type_keys(edit app, "")
  overview = type_keys(edit app, "v")
  expect type_keys(edit app, "v") == main and app == before
  expect overview.lines()[0] == main.lines()[0]
  expect_every_flight(overview, main, app.shift)
  expect_every_bag(overview, main, app.shift)
}

fn expect_every_flight(overview: Str, main: Str, shift: Shift) {
  rows = flight_rows(overview)
  expect rows.first_items(10) == flight_rows(main)
  to_come = shift.flights.filter(flight => flight.window.closes > shift.now)
  expect rows.map(row => row.first_bytes(3))
    == to_come.sorted_by(flight => flight.window.closes).map(flight => flight.city.code)
  expect overview.lines().filter(line => line.contains("Ding dong"))
    == main.lines().filter(line => line.contains("Ding dong"))
}

fn expect_every_bag(overview: Str, main: Str, shift: Shift) {
  waiting = shift.hall.waiting.map(bag => Text(shift.flights[bag.flight].city.code))
  var circling = List<Text>()
  for at, bag in shift.hall.circling {
    flight = shift.flights[bag.flight]
    mark = match flight.expected().status(shift.now + at) {
      :early => "↺"
      :open => "✓"
      :closed => "✗"
    }

    circling.push("{flight.city.code}{mark}")
  }

  expect listed(overview, "Waiting").join(" ")
    == if waiting.is_empty() { "empty" } else { waiting.join(" ") }
  expect listed(overview, "Loop").join(" ")
    == if circling.is_empty() { "empty" } else { circling.join(" ") }
  expect_start_of(waiting, line_with(main, "Waiting"))
  expect_start_of(circling, line_with(main, "Sorter"))
}

// A line of the main screen has to show the first of these bags, and count the rest.
fn expect_start_of(bags: [Text], line: Str) {
  belt = line.replace("─", " ").replace("╯", " ")
  words = belt.words().list()
  shown = words.filter(word => City.all.any(city => word.starts_with(city.code)))
  expect shown.join(" ") == bags[..shown.size].join(" ")
  expect shown.size == bags.size or words.has("+{bags.size - shown.size}")
}

test "the overview is true, and agrees with the main screen, after any moves" (
  level: Level,
  seed: u64,
) {
  var app = App.new(seed), rng = random.new(seed)
  app.start(level)

  // In some shifts releases are rare, so that the belt and the loop get long.
  release_odds = rng.between(2, 12)
  while not app.shift.is_over() {
    // Looking after every move would be slow.
    if rng.below(25) == 0 { expect_true_overview(edit app) }
    lane = rng.below(lane_count)
    app.shift.play(
      if rng.below(release_odds) == 0 { :release(lane) } else { :park(lane) }
    ) catch _ {
      app.shift.play(:wait)
    }
  }
}

test "the overview fits with all 12 flights, and all 72 bags on the belt or the loop" {
  flights = List.filled_by(12, at => (Size(90 + at), Size(99 + at)))
  bags = List.filled_by(72, at => (Size(0), Size(at % 12)))
  var shift = shift_of(flights, bags, [Delay { announced: 28, flight: 11, turns: 9 }])
  for at in 0..24 { shift.play(:park(at % lane_count)) }
  for lane in 0..lane_count { shift.play(:release(lane)) }

  // Each turn sends a bag from the loop to the belt, so both lists wrap in every way.
  for circling in reverse 0..=20 {
    expect shift.hall.circling.size == circling and shift.hall.waiting.size == 72 - circling
    var app = app_with(shift)
    expect_true_overview(edit app)
    shift.play(:wait)
  }
}

test "the overview gives away no bag beyond the preview, and no delay before it's announced" {
  flights = List.filled_by(12, at => (Size(20 + at), Size(29 + at)))
  bags = List.filled_by(9, turn => (Size(turn), Size(turn + 3)))
  flight = Size(each(0..12))
  var plain = app_with(shift_of(flights, bags + [(15, 0)]))
  var surprising =
    app_with(shift_of(flights, bags + [(9, flight)], [Delay { announced: 4, flight, turns: 9 }]))
  expect type_keys(edit surprising, "11av") == type_keys(edit plain, "11av")
  expect flight_rows(type_keys(edit surprising, "v v"))[flight].contains("DELAY in 3")
}

test "from the results, m offers the next seed, and q quits" {
  var app = app_with(shift_of([(0, 9)], [(0, 0)]))
  expect type_keys(edit app, "1a").contains("Shift 1 is over.")
  if each(true, false) {
    expect type_keys(edit app, "m").contains("Shift 2") and app.page is :menu
  }

  expect quits(edit app, "q")
}

test "clocking off brings up results that cover all of the shift's bags" {
  var app = App.new(1)
  question = type_keys(edit app, "111" + " ".repeat(20) + "a q")
  expect question.lines()[23].trim()
    == "y yes, quit   n no, keep playing   e clock off, and see the results   m menu"
  expect app.shift.hall.in_hand().all(bag => app.shift.flights[bag.flight].city is not :faro)

  screen = type_keys(edit app, "e")
  expect screen.lines()[0].trim().ends_with("Loaded 2   Missed 25   To go 0")
  expect screen.lines()[2..8].map(line => line.trim()) == [
    "Shift 1 is over.",
    "You clocked off at 07:00.",
    "You loaded 2 of 27 bags.",
    "Marijke worked the same shift, and loaded 27.",
    "",
    "The lost luggage desk would like a word.",
  ]
  expect line_with(screen, "LIS").contains("2 of 4") and line_with(screen, "FAO").contains("0 of 3")
}

test "after I clock off, bags on the loop go where their marks said, and stored ones are missed" {
  var app =
    app_with(shift_of([(0, 20), (0, 7), (30, 39)], [0, 0, 1, 2, 0].map(at => (0, Size(at)))))
  question = type_keys(edit app, "11112aq")
  expect marked_bags(line_with(question, "Sorter")) == ["ATH✓", "BON✗", "CUR↺"]
  expect marked_bags(line_with(question, "2►")) == ["ATH✓"]

  screen = type_keys(edit app, "e")
  expect screen.contains("You loaded 2 of 5 bags.") and screen.contains("clocked off at 05:30.")
  expect line_with(screen, "Athens").trim() == "ATH  Athens    2 of 3  ■ ■ ✗"
}

test "clocking off with the last bag on its way to an open flight leaves no bag behind" {
  var app = app_with(shift_of([(0, 9)], [(0, 0), (0, 0)]))
  screen = type_keys(edit app, "11aqe")
  expect screen.contains("You clocked off at 05:15.") and screen.contains("Not one bag left behind")
}

test "e works only while the question is up" {
  var app = App.new(1)
  for keys in ["", "111", "?", "?v"] {
    _ = type_keys(edit app, keys)
    before = copy app
    expect not quits(edit app, "e") and app == before
  }

  expect app.page is :overview
  screen = type_keys(edit app, "qe")
  expect screen.contains("You loaded 0 of 27 bags.") and screen.contains("clocked off at 05:10.")
  results = copy app
  expect type_keys(edit app, "e") == screen and app == results
}

test "e isn't offered on a terminal that's too small, and does nothing there" {
  var app = App.new(1), session = ui.Session.new((80, 24))
  playing = resize_and_type(edit session, edit app, (80, 24), "111")
  question = resize_and_type(edit session, edit app, (80, 24), "q")
  expect resize_and_type(edit session, edit app, each((60, 20), (79, 24), (80, 23)), "e").trim()
    == "Abandon this shift? y quits, n or Esc keeps it."
  expect resize_and_type(edit session, edit app, (80, 24), "") == question
  expect resize_and_type(edit session, edit app, (80, 24), "n") == playing
  expect playing.contains("05:10  Quiet Tuesday") and playing.contains("·    LIS↺  LIS↺ ►a")
}

test "no keys break the game, and the score always adds up" (seed: u64, choices: List<u8>) {
  var app = App.new(seed), session = ui.Session.new((80, 24))
  _ = session.render((edit provider) => with ui.View = edit provider { show(edit app) })
  for choice in choices {
    events = session.active_events()
    session.send_event(events[choice % events.size])
    _ = session.render((edit provider) => with ui.View = edit provider { show(edit app) })
    if session.has_quit() { return }
    if app.page is :menu { continue }
    counted = app.shift.hall.loaded.size + app.shift.hall.missed.size + app.shift.bags_to_go()
    expect counted == timetable.plan(app.level, app.seed).arrivals.size
  }
}

test "with Caps Lock on, I can release a lane, look, answer the question and open the debrief" {
  var app = App.new(1)
  released = type_keys(edit app, "111A")
  expect released.contains("05:15") and app.shift.hall.lanes[0].is_empty()
  expect type_keys(edit app, "V").contains("back to the shift")
  expect type_keys(edit app, "V") == released
  expect type_keys(edit app, "Q").contains("Abandon this shift?")
  expect type_keys(edit app, "N") == released
  expect type_keys(edit app, "QE").contains("Shift 1 is over.")
  expect type_keys(edit app, "G").contains("DEBRIEF: your shift")
}

test "on a terminal that's too small, Q asks, E and M do nothing, and Y quits" {
  var app = App.new(1)
  _ = type_keys(edit app, "1")
  before = copy app
  expect not quits(edit app, "QQ", (60, 20))
  expect type_keys(edit app, "EM", (60, 20)).contains("Abandon this shift?")
  expect app == App { ..before, page: :leaving } and quits(edit app, "Y", (60, 20))
}

// The game after one key, what it then shows, and whether it has quit.
fn after_key(take app: App, key: Char, size: (Int, Int)) -> (App, Text, Bool) {
  var session = ui.Session.new(size)
  screen = resize_and_type(edit session, edit app, size, "{key}")
  (app, screen, session.has_quit())
}

test "each capital letter does just what its small letter does, on every page and at any size" {
  // Every lane has a bag, so that each release is a different move.
  shift = "1" + " ".repeat(12) + "1234"
  pages = ["", "v", "?", "q", "qe", "qeg", "qegv", "qeg\r", "qeg\rqe", "qeg\rqeb"]
  var app = App.new(1)
  _ = type_keys(edit app, each([""] + pages.map(keys => shift + keys)))
  for size in [(80, 24), (60, 20)] {
    for letter in "abcdefghijklmnopqrstuvwxyz".chars {
      expect after_key(app, letter.upper_ascii(), size) == after_key(app, letter, size)
    }
  }
}

test "Caps Lock makes no difference, wherever the keys lead" (seed: u64, choices: List<u8>) {
  set_time_limit(120s)
  var app = App.new(seed), session = ui.Session.new((80, 24))
  _ = resize_and_type(edit session, edit app, (80, 24), "")
  for choice in choices.first_items(30) {
    events = session.active_events()
    event = events[choice % events.size]
    if event is :key(:char(key), :plain) {
      expect after_key(app, key.upper_ascii(), (80, 24))
        == after_key(app, key.lower_ascii(), (80, 24))
    }

    session.send_event(event)
    _ = resize_and_type(edit session, edit app, (80, 24), "")
    if session.has_quit() { return }
  }
}

// The style of each airport code in this row, from left to right.
fn code_styles(row: [Run]) -> List<(Text, Style)> {
  row
    .filter(run => City.all.any(city => city.code == run.text.trim()))
    .map(run => (Text(run.text.trim()), run.style))
}

test "the preview shows each code as the board does" {
  var app = App.new(1)
  screen = type_keys(edit app, "1" + " ".repeat(8))
  expect line_with(screen, "Coming").trim()
    == "Coming    IST in 2    BON in 5    BON in 6    MAD in 7    MAD in 7"

  rows = picture(app).runs()
  board = rows[2..12].flat_map(row => code_styles(row))
  coming = code_styles(rows[hall_row])
  expect coming.size == 5
  for code in coming { expect board.has(code) }
}

// The relative luminance, as WCAG defines it, of one of the 240 colors that no theme changes.
fn luminance(number: Int) -> F64 {
  expect number >= 16
  cube = [0, 95, 135, 175, 215, 255]
  at = number - 16
  levels = if at < 216 {
    [cube[at / 36], cube[at / 6 % 6], cube[at % 6]]
  } else {
    [8 + 10 * (at - 216); 3]
  }

  light = levels.map(level => {
    part = F64(level) / 255.0
    if part <= 0.04045 { part / 12.92 } else { ((part + 0.055) / 1.055).pow(2.4) }
  })

  0.2126 * light[0] + 0.7152 * light[1] + 0.0722 * light[2]
}

// Text either leaves both of its colors to the terminal's theme, or fixes both, far enough apart.
fn is_readable(style: Style) -> Bool {
  match (style.color, style.background) {
    (:numbered(ink), :numbered(paper)) => {
      (one, other) = (luminance(ink) + 0.05, luminance(paper) + 0.05)
      one / other >= 4.5 or other / one >= 4.5
    }
    (color, background) => color is not :numbered(_) | :rgb(_, _, _) and background is :usual
  }
}

test "all but the bars can be read on any background, on every page" (level: Level, seed: u64) {
  set_time_limit(120s)
  var app = App.new(seed), rng = random.new(seed)
  choices = ["1", "2", "3", "4", "1", "2", "a", "s", " ", " "]
  moves = List.filled_by(rng.below(45), _ => choices[rng.below(choices.size)]).join("")
  for keys in ["", "{level_keys[Int(level)]}{moves}", "v", "v?", "q", "e", "g\rqe", "bx", "v"] {
    _ = type_keys(edit app, keys)
    for run in picture(app).runs().flat_map(row => row) {
      expect is_readable(run.style) or run.text.chars.all(char => char is '■' | '□' | ' ')
    }
  }
}
