// The main screen of a shift: the moves, the hall, and the marks on its bags.
import random
import ../hall { Bag }
import ../helpers { shift_of }
import ../look
import ../shift { Delay, Shift }
import ../timetable
import ./game { Game, line_with, marked_bags, top }

// What the screen showed for a bag, and the turn by which that should have happened.
data Promise { bag: Bag, label: Text, due: Int }

// Reads the marks on the loop, and those in the lane that this key releases.
fn promises_on(screen: Str, shift: Shift, key: Char) -> List<Promise> {
  var promises = List<Promise>()
  circling = shift.hall.circling
  on_loop = marked_bags(line_with(screen, "Sorter"))
  expect on_loop.size == if circling.size > 7 { 6 } else { circling.size }
  for at, label in on_loop {
    promises.push(Promise { bag: circling[at], label, due: shift.now + at + 1 })
  }

  lane = ['a', 's', 'd', 'f'].find(key) else return promises
  in_lane = marked_bags(line_with(screen, "►{key}─")).reversed()
  expect in_lane.size == shift.hall.lanes[lane].size
  for at, bag in shift.hall.lanes[lane] {
    promises.push(Promise { bag, label: in_lane[at], due: shift.now + circling.size + at + 1 })
  }

  promises
}

fn expect_kept(promise: Promise, shift: Shift, screen: Str) {
  city = shift.flights[promise.bag.flight].city
  (place, story) = match promise.label.trim_prefix(city.code) {
    "✓" => (shift.hall.loaded, "✓ Loaded for {city.title}.")
    "↺" => (shift.hall.waiting, "↺ Too early for {city.title},")
    "✗" => (shift.hall.missed, "✗ Too late for {city.title}.")
    else => panic("a bag for {city.code} was drawn as {promise.label}")
  }

  expect place.has(promise.bag)
  expect shift.is_over() or screen.contains(story)
}

test "the digits park bags in their lanes, and the letters below them release those lanes" {
  (lane, park, release) = each((0, "1", "a"), (1, "2", "s"), (2, "3", "d"), (3, "4", "f"))
  var game = Game.playing(shift_of([(0, 9)], [(0, 0), (0, 0), (7, 0)]))
  _ = game.press(park.repeat(2))
  expect game.shift().hall.lanes[lane].size == 2
  screen = game.press(release)
  expect line_with(screen, "Sorter").contains("◄─ ATH✓───") and screen.contains("Loaded for Athens")
  expect line_with(screen, "Coming").trim() == "Coming    ATH in 4"
}

test "a lane shows its first bag by the way out, and what releasing it now would do" {
  var game = Game.playing(shift_of([(0, 2), (3, 9), (20, 28)], [(0, 0), (0, 1), (0, 2), (0, 1)]))
  expect line_with(game.press("222"), "2►").trim()
    == "│         ├─2►   ·     ·     ·    CUR↺  BON✓  ATH✗ ►s─┤  1 load 1 back 1 miss"
}

test "every mark on the screen comes true, unless its own flight is delayed first" (seed: u64) {
  var rng = random.new(seed)
  flights = List.filled_by(4, _ => {
    opens = Size(rng.below(30))
    (opens, Size(opens + rng.between(1, 10)))
  })

  bags = List.filled_by(24, _ => (Size(rng.below(12)), Size(rng.below(4))))
  delays = List.filled_by(4, _ => {
    Delay { announced: rng.below(30), flight: rng.below(4), turns: rng.between(1, 6) }
  })

  // In some shifts releases are rare, so that lanes fill up and the loop gets long.
  keys = ("1234".repeat(rng.between(1, 6)) + "asdf ").char_list()
  var game = Game.playing(shift_of(flights, bags, delays))
  var screen = game.press(""), promises = List<Promise>()
  while game.app.page is :playing {
    key = keys[rng.below(keys.size)]
    promises.append(promises_on(screen, game.shift(), key))
    known = game.shift().flights.map(flight => flight.notice)
    screen = game.press("{key}")
    for promise in replace(edit promises, []) {
      notice = game.shift().flights[promise.bag.flight].notice
      if promise.due == game.shift().now or game.shift().is_over() {
        expect_kept(promise, game.shift(), screen)
      } else if notice is none or notice == known[promise.bag.flight] {
        promises.push(promise)
      }
    }
  }
}

test "the score, the board and the lanes count their bags wherever those are" {
  bags = [0, 0, 0, 0, 0, 0, 1, 1, 1, 0].map(flight => (Size(0), Size(flight)))
  var game = Game.playing(shift_of([(0, 20), (30, 39)], bags))
  screen = game.press("111122222a ")
  expect screen.contains("Loaded 2   Missed 0   To go 8")

  // Athens has two bags circling, two stored and one waiting.
  expect line_with(screen, "Athens").contains("05:00-06:40   5  OPEN")
  expect line_with(screen, "Bonaire").contains("07:30-08:15   3  opens")
  expect line_with(screen, "2►").ends_with("►s─┤  2 load 3 back")
}

test "a lane's keys are lit only if they'd work, and only a bag that's too late is struck out" {
  bags = [0, 1, 1, 1, 1, 1, 2, 2].map(flight => (Size(0), Size(flight)))
  var game = Game.playing(shift_of([(0, 2), (0, 20), (30, 39)], bags))
  (keys, lit) = each(("1111112", "a2s34"), ("11111123", "asd"))
  _ = game.press(keys)
  runs = game.frame.runs()[16..20].flat_map(row => row)
  expect runs.filter(run => run.style == look.key).map(run => run.text).join("") == lit
  expect runs.filter(run => run.style.strike).map(run => run.text) == [" ATH✗"]
}

test "a full lane's refusal names the key that releases it" {
  (park, release) = each(("1", "a"), ("2", "s"), ("3", "d"), ("4", "f"))
  var game = Game.playing(shift_of([(20, 28)], List.filled(7, (Size(0), Size(0)))))
  expect line_with(game.press(park.repeat(7)), "is full").trim()
    == "Lane {park} is full. Choose another, or release it with {release}."
}

test "a refused move says why until the next move, and takes no turn" {
  var game = Game.playing(shift_of([(20, 28)], List.filled(7, (Size(0), Size(0)))))
  expect game.press("d").contains("Lane 3 is empty")
  expect game.press("1111111").contains("Lane 1 is full")
  expect not game.press("2").contains("is full")
  expect game.press("2").contains("No bag is waiting") and game.shift().now == 7
}

test "the preview and the belt are drawn in order, and a bag moves between them when it says" {
  flights = List.filled(3, (Size(20), Size(28)))
  var game = Game.playing(shift_of(flights, [
    (0, 2),
    (0, 0),
    (1, 1),
    (1, 0),
    (2, 2),
    (4, 1),
    (12, 0),
    (15, 2),
  ]))
  before = game.press("")
  expect line_with(before, "Coming").trim()
    == "Coming    BON in 1    ATH in 1    CUR in 2    BON in 4    ATH in 12"
  expect line_with(before, "Waiting").contains("╭─ CUR ─ ATH ───")
  later = game.press(" ")
  expect line_with(later, "Coming").trim()
    == "Coming    CUR in 1    BON in 3    ATH in 11   CUR in 14"
  expect line_with(later, "Waiting").contains("╭─ CUR ─ ATH ─ BON ─ ATH ───")
}

test "bags that don't fit on the belt or the loop are counted" {
  var game = Game.playing(shift_of([(50, 58)], List.filled(30, (Size(0), Size(0)))))
  expect line_with(game.press(""), "Waiting").ends_with(" +20")
  expect line_with(game.press("111111222222as"), "Sorter").contains(" +4 ")
}

test "no keys break the game, and the score always adds up" (seed: u64, choices: List<u8>) {
  var game = Game.new(seed)
  _ = game.press("")
  for choice in choices {
    events = game.session.active_events()
    game.session.send_event(events[choice % events.size])
    _ = game.press("")
    if game.has_quit() { return }
    if game.app.page is :menu { continue }
    counted =
      game.shift().hall.loaded.size + game.shift().hall.missed.size + game.shift().bags_to_go()
    expect counted == timetable.plan(game.app.level, game.app.seed).arrivals.size
  }
}

test "the preview says when no more bags are coming" {
  var game = Game.new(1)
  expect line_with(game.press("1" + " ".repeat(33)), "Coming").trim()
    == "Coming    FAO in 1    FAO in 1"
  screen = game.press(" ")
  expect top(screen).contains("07:50")
  expect line_with(screen, "Coming").trim() == "Coming    no more bags"
}
