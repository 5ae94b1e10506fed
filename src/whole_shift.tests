import ./flight { Window }
import ./shift { Arrival, Delay, Departure }

test "a shift can last until its last flight closes after all its delays, and no longer" {
  plan = Plan {
    departures: [Departure { city: :oslo, window: Window { opens: 4, closes: 6 } }],
    arrivals: [Arrival { turn: 0, flight: 0 }],
    delays: [
      Delay { announced: 0, flight: 0, turns: 3 },
      Delay { announced: 5, flight: 0, turns: 2 },
    ],
  }

  expect not played(plan, List.filled(10, Move.wait)).is_over()
  expect played(plan, List.filled(11, Move.wait)).is_over()
}
