// Helpers for the tests of several modules.
import ./flight { City, Window }
import ./hall { Bag }
import ./shift { Arrival, Delay, Departure, Move, Plan, Shift }

// Flights are given as (opens, closes), and bags as (turn, flight).
pub fn shift_of(flights: [(Size, Size)], bags: [(Size, Size)], delays: [Delay] = []) -> Shift {
  var departures = List<Departure>()
  for at, (opens, closes) in flights {
    departures.push(Departure { city: City.all[at], window: Window { opens, closes } })
  }

  arrivals = bags.map(((turn, flight)) => Arrival { turn, flight })
  Shift.new(Plan { departures, arrivals, delays })
}

pub fn play_all(edit shift: Shift, moves: [Move]) {
  for move in moves { shift.play(move) }
}

pub fn tags(bags: [Bag]) -> List<Size> { bags.map(bag => bag.tag) }
