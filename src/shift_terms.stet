// The terms that a shift's claims are written in. None of this runs in the game.
part of shift

// How many bags a flight has, including those that are still to check in.
pub spec fn Shift.bags_for(self, flight: Int) -> Int {
  @hall.bags_for(flight) + @arrivals.count(arrival => arrival.flight == flight)
}

spec fn lane_after(hall: Hall, move: Move, lane: Lane) -> [Bag] {
  match move {
    :park(chosen) if chosen == lane and hall.waiting.size > 0 =>
      hall.lanes[lane] + [hall.waiting[0]]
    :release(chosen) if chosen == lane => []
    else => hall.lanes[lane]
  }
}

pub spec fn loop_after(hall: Hall, move: Move) -> [Bag] {
  if move is :release(lane) { hall.circling + hall.lanes[lane] } else { hall.circling }
}

spec fn belt_after(hall: Hall, move: Move) -> [Bag] {
  if move is :park(_) { behind_first(hall.waiting) } else { hall.waiting }
}

spec fn due(arrivals: [Arrival], now: Int) -> [Arrival] {
  arrivals.filter(arrival => arrival.turn <= now)
}

spec fn with_tags(arrivals: [Arrival], first_tag: Size) -> [Bag] {
  require first_tag + arrivals.size <= 1 << 56
  claim result.size == arrivals.size
  claim every at, bag in result {
    bag.tag == first_tag + at and bag.flight == arrivals[at].flight
  }

  last = arrivals.last() else return []
  ahead = arrivals[..arrivals.size - 1]
  with_tags(ahead, first_tag) + [Bag { tag: first_tag + ahead.size, flight: last.flight }]
}

spec fn is_late(bag: Bag, flights: [Flight], now: Int) -> Bool {
  bag.flight < flights.size and flights[bag.flight].window.closes <= now
}

// Whether the late bags on `belt` have been added to `missed`, and the others are waiting in order.
// No other bag is missed unless the shift is over.
spec fn has_dropped_late(shift: Shift, belt: [Bag], missed: [Bag]) -> Bool {
  late = belt.filter(bag => is_late(bag, shift.flights, shift.now))
  shift.hall.waiting == belt.filter(bag => not is_late(bag, shift.flights, shift.now))
    and (missed + late).is_prefix_of(shift.hall.missed)
    and (shift.is_over() or shift.hall.missed == missed + late)
}

// The first bag on the loop, if its flight has this status.
spec fn first_if(status: Status, circling: [Bag], flights: [Flight], now: Turn) -> [Bag] {
  bag = circling.first() else return []
  flight = flights.get(bag.flight) else return []
  if flight.window.status(now) == status { [bag] } else { [] }
}

spec fn is_report_of(report: Sorted?, circling: [Bag], flights: [Flight], now: Turn) -> Bool {
  sorted = report else return circling.size == 0
  status: Status = match sorted.fate {
    :sent_back => :early
    :loaded => :open
    :missed => :closed
  }

  first_if(status, circling, flights, now) == [sorted.bag]
}

spec fn behind_first(bags: [Bag]) -> [Bag] {
  if bags.size == 0 { [] } else { bags[1..] }
}

spec fn boarding(circling: [Bag], flights: [Flight], now: Int) -> [Bag] {
  bag = circling.first() else return []
  flight = flights.get(bag.flight) else return []
  if flight.window.opens <= now < flight.window.closes { [bag] } else { [] }
}

// The three turns are those that the help page promises, so they aren't taken from `warning_turns`.
spec fn has_planned_notice_if_any(flight: Flight, at: Int, delays: [Delay], now: Int) -> Bool {
  notice = flight.notice else return true
  notice.takes_effect == now + 3 and any delay in delays {
    delay.announced == now
      and delay.flight == at
      and notice.window.closes == flight.window.closes + delay.turns
  }
}

// Whether each flight with a delay planned for this turn has a notice, unless it closes too soon
// for three turns' warning.
spec fn has_due_notices(flights: [Flight], delays: [Delay], now: Int) -> Bool {
  every delay in delays {
    if delay.announced == now and flights.get(delay.flight) is some(flight) {
      flight.notice is not none or flight.window.closes <= now + 3
    }
  }
}

spec fn only_gained_notices(before: [Flight], after: [Flight], delays: [Delay], now: Int) -> Bool {
  after.size == before.size and every at, was in before {
    flight = after[at]
    flight.window == was.window
      and flight.city == was.city
      and (flight == was
        or (was.notice is none
          and flight.notice is not none
          and has_planned_notice_if_any(flight, at, delays, now)))
  }
}

// Whether a new delay to this flight is planned to be announced by this turn.
pub spec fn Shift.has_delay_by(self, flight: Int, turn: Int) -> Bool {
  any delay in @delays { delay.flight == flight and @now < delay.announced <= turn }
}

// Whether a bag is due on a later turn, or one is in hand whose flight hasn't closed.
pub spec fn Shift.has_hope(self) -> Bool {
  (any arrival in @arrivals { arrival.turn > @now }) or any bag in @hall.in_hand() {
    bag.flight < @flights.size and @now < @flights[bag.flight].window.closes
  }
}

// Whether every bag is due by this turn, and every flight has closed even after all its delays.
pub spec fn Plan.ends_by(self, deadline: Int) -> Bool {
  (every arrival in @arrivals { arrival.turn <= deadline }) and every at, departure in @departures {
    departure.window.closes + delay_after(@delays, at, -1) <= deadline
  }
}

// The same, for a shift that's under way.
pub spec fn Shift.ends_by(self, deadline: Int) -> Bool {
  (every arrival in @arrivals { arrival.turn <= deadline })
    and every at, flight in @flights { latest_closing(flight, at, @delays, @now) <= deadline }
}

spec fn latest_closing(flight: Flight, at: Int, delays: [Delay], now: Int) -> Int {
  flight.expected().closes + delay_after(delays, at, now)
}

// The total of a flight's delays that are announced after this turn.
spec fn delay_after(delays: [Delay], flight: Int, turn: Int) -> Int {
  claim result >= 0

  delays.sum(delay => if delay.flight == flight and delay.announced > turn {
    delay.turns
  } else {
    0
  })
}

proof fn announcing_uses_up_delays(delays: [Delay], flight: Int, turn: Int) {
  claim delay_after(delays, flight, turn + 1) <= delay_after(delays, flight, turn)
  claim every delay in delays {
    if delay.flight == flight and delay.announced == turn + 1 {
      delay_after(delays, flight, turn + 1) + delay.turns <= delay_after(delays, flight, turn)
    }
  }
}

pub proof fn hope_runs_out(shift: Shift, deadline: Int) {
  claim if shift.has_hope() and shift.ends_by(deadline) { shift.now < deadline }
}
