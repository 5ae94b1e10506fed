import ./shift { Shift }

test "a seed always gives the same plan, and another seed gives another" {
  level = each(Level.all)
  expect plan(level, 7) == plan(level, 7) and plan(level, 7) != plan(level, 8)
}

test "each flight has a city of its own, and bags that are all early" (level: Level, seed: Seed) {
  drawn = plan(level, seed)
  expect Set.of(drawn.departures.map(departure => departure.city)).size == level.flights
  for flight, departure in drawn.departures {
    bags = drawn.arrivals.filter(arrival => arrival.flight == flight)
    expect bags.size >= 3 and bags.all(bag => bag.turn < departure.window.opens)
  }
}

test "every flight is open for nine turns" (level: Level, seed: Seed) {
  for departure in plan(level, seed).departures {
    expect departure.window.closes - departure.window.opens == 9
  }
}

test "every delay happens, and an idle shift ends with every bag missed" (
  level: Level,
  seed: Seed,
) {
  drawn = plan(level, seed)
  var shift = Shift.new(drawn)
  while not shift.is_over() { shift.play(:wait) }
  expect shift.flights.count(flight => flight.is_delayed) == level.delays
  expect shift.hall.missed.size == drawn.arrivals.size
}

test "no shift has more flights or bags than the overview has room for" (level: Level, seed: Seed) {
  drawn = plan(level, seed)
  expect drawn.departures.size <= 12
  for flight in 0..drawn.departures.size {
    expect drawn.arrivals.count(arrival => arrival.flight == flight) <= 6
  }
}
