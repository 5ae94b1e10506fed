import random
import ./flight { Window }
import ./helpers { shift_of }
import ./screen_tests/game { Game }
import ./shift { Delay }
import ./timetable { Level }

test "she keeps flights apart, and waits for one to open" {
  var shift = shift_of([(6, 9), (20, 23)], [(0, 0), (0, 1), (0, 0)])
  while not shift.is_over() {
    shift.play(choose(shift))
    expect shift.last_sorted?.fate != :sent_back
  }

  expect shift.hall.loaded.size == 3
}

test "she can't see a delay that hasn't been announced, or a bag beyond the preview" {
  flights: List<(Size, Size)> = [(9, 14), (15, 20), (21, 26)]
  bags = List.filled_by(15, turn => (Size(turn), Size(turn % 3)))
  var plain = shift_of(flights, bags)
  var surprising =
    shift_of(flights, bags + [(15, 0), (15, 0)], [Delay { announced: 10, flight: 1, turns: 9 }])
  for _ in 0..10 {
    move = choose(plain)
    expect surprising.as_known() == plain.as_known() and choose(surprising) == move
    plain.play(move)
    surprising.play(move)
  }
}

// She works both shifts for as long as a player couldn't tell them apart, and has to make the same
// moves in each. Returns how many turns that was.
fn expect_same_moves(take one: Shift, take other: Shift) -> Int {
  while not one.is_over() {
    var one_game = Game.playing(one), other_game = Game.playing(other)
    if one_game.press("") != other_game.press("") { break }
    move = choose(one)
    expect choose(other) == move
    one.play(move)
    other.play(move)
  }

  one.now
}

test "she can't see the times of a flight that isn't on the board yet" {
  plan = timetable.plan(:holiday, 18267)
  var departures = copy plan.departures
  departures[11].window = Window { opens: 88, closes: 97 }
  expect departures != plan.departures
  expect expect_same_moves(Shift.new(plan), Shift.new(Plan { ..plan, departures })) > 40
}

test "no flight, bag or delay changes her move before it's on the screen" (seed: u64) {
  var rng = random.new(seed)

  // There are more flights than the board lists, and two bags check in on every turn.
  var flights = List.filled_by(13, at => (Size(3 * at + rng.below(4)), Size(3 * at + 9)))
  var bags = List.filled_by(30, at => (Size(at / 2), Size(rng.below(13))))
  var delays: List<Delay> = [Delay { announced: rng.below(12), flight: rng.below(13), turns: 8 }]
  one = shift_of(flights, bags, delays)

  match each("flight", "bag", "delay") {
    "flight" => flights[rng.between(10, 12)] = (50, 59)
    "bag" => bags[rng.between(7, 29)].1 = rng.below(13)
    else => delays.push(Delay { announced: rng.between(1, 15), flight: rng.below(8), turns: 9 })
  }

  _ = expect_same_moves(one, shift_of(flights, bags, delays))
}

test "she loads most bags at every level, and fewer of them as the levels get harder" {
  percents = Level.all.map(level => {
    plans = List.filled_by(8, seed => timetable.plan(level, u64(seed)))
    plans.sum(plan => work(plan).score()) * 100 / plans.sum(plan => plan.arrivals.size)
  })

  expect percents[0] > percents[1] > percents[2] >= 75
}
