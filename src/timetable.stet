// Draws up the plan for a shift. The same level and seed always give the same plan.
import random { Rng }
import ./flight { City, Turn, Window }
import ./shift { Arrival, Delay, Departure, Plan }

// `spacing` is the usual number of turns between flights, and `max_lead` is the most turns by
// which a bag checks in before its flight opens.
pub table Level | title: Str | flights: Int | bags_each: Int | spacing: Int | max_lead: Int
    | delays: Int {
  quiet   | "Quiet Tuesday" | 7  | 4 | 6 | 28 | 1
  regular | "Morning wave"  | 10 | 4 | 6 | 37 | 3
  holiday | "May holiday"   | 12 | 5 | 7 | 40 | 5
}

pub type Seed = u64

const first_opening = 12
const open_turns = 9

// The fewest turns by which a bag is early.
const min_lead = 3

pub fn plan(level: Level, seed: Seed) -> Plan {
  var rng = random.new(seed)
  departures = draw_departures(level, edit rng)
  arrivals = draw_arrivals(level, departures, edit rng)
  Plan { departures, arrivals, delays: draw_delays(level, departures, edit rng) }
}

fn draw_departures(level: Level, edit rng: Rng) -> List<Departure> {
  var departures = List<Departure>()
  for at, city in rng.sample(City.all, level.flights) {
    opens = first_opening + at * level.spacing + rng.between(-1, 1)
    departures.push(Departure { city, window: Window { opens, closes: opens + open_turns } })
  }

  departures
}

fn draw_arrivals(level: Level, departures: [Departure], edit rng: Rng) -> List<Arrival> {
  var arrivals = List<Arrival>()
  for flight, departure in departures {
    opens = departure.window.opens
    for _ in 0..level.bags_each + rng.between(-1, 1) {
      turn = rng.between(max(opens - level.max_lead, 0), opens - min_lead)
      arrivals.push(Arrival { turn, flight })
    }
  }

  // Bags that check in on the same turn would otherwise always queue in the order of their flights.
  rng.shuffle(edit arrivals)
  arrivals
}

// A delay is announced once most of its flight's bags are parked, and is long enough to put the
// flight behind the next one.
fn draw_delays(level: Level, departures: [Departure], edit rng: Rng) -> List<Delay> {
  flights = List.filled_by(departures.size - 1, flight => flight)
  rng.sample(flights, level.delays).map(flight => Delay {
    announced: departures[flight].window.opens - rng.between(1, 8),
    flight,
    turns: level.spacing + rng.between(3, 9),
  })
}
