fn oslo() -> Flight { Flight.new(:oslo, Window { opens: 10, closes: 18 }) }

test "a flight is open from its opening turn until the turn before it closes" {
  expect [9, 10, 17, 18].map(now => oslo().window.status(now)) == [:early, :open, :open, :closed]
}

test "a delay changes nothing until three turns after it's announced" {
  var flight = oslo()
  expect flight.announce_delay(7, 5)
  expect flight.expected() == Window { opens: 15, closes: 23 }
  flight.advance_to(9)
  expect flight.window == Window { opens: 10, closes: 18 } and not flight.is_delayed
  flight.advance_to(10)
  expect flight.window == Window { opens: 15, closes: 23 } and flight.is_delayed
  expect flight.notice is none
}

test "a flight that opens before its delay takes effect stays open" {
  var flight = oslo()
  expect flight.announce_delay(8, 5)
  expect flight.expected() == Window { opens: 10, closes: 23 }
}

test "a flight that's about to close, or has a notice, isn't delayed" {
  var flight = oslo()
  expect not flight.announce_delay(15, 5)
  expect flight.announce_delay(14, 5)
  expect not flight.announce_delay(14, 2)
}

test "the expected window is right on every turn after an announcement" {
  var flight = oslo()
  announced = each(0..20)
  _ = flight.announce_delay(announced, each(1, 4, 12))
  expected = flight.expected()
  for now in announced..35 {
    flight.advance_to(now)
    expect flight.window.status(now) == expected.status(now)
  }
}

test "no two cities have codes that begin alike" {
  expect Set.of(City.all.map(city => city.code[0])).size == City.all.size
}
