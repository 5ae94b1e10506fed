// A shift, played one turn at a time.
part shift_terms

import ./flight { City, Flight, Notice, Status, Turn, Window }
import ./hall { Bag, Fate, Hall, Lane, lane_capacity, lane_count }

// How many of the coming bags and flights the player can see.
pub const preview_size = 5
pub const board_size = 10

pub data Departure { city: City, window: Window }

// A bag that checks in on this turn. Here and in a Delay, `flight` is a position in `departures`.
pub data Arrival { turn: Turn, flight: Size }

pub data Delay { announced: Turn, flight: Size, turns: Size } where turns > 0

// Everything that will happen in a shift, whatever the player does.
pub data Plan { departures: List<Departure>, arrivals: List<Arrival>, delays: List<Delay> = [] }
  where arrivals.all(arrival => arrival.flight < departures.size)
    and delays.all(delay => delay.flight < departures.size)

pub type Move = park(Lane) | release(Lane) | wait

pub data Sorted { bag: Bag, fate: Fate }

pub type Shift {
  pub readonly now: Turn = 0,
  pub readonly flights: List<Flight>,
  pub readonly hall: Hall = Hall.new(),
  // What the sorter did on the last turn.
  pub readonly last_sorted: Sorted? = none,
  // The future is private, but playing a copy would reveal it, so look ahead only on `as_known`.
  // The arrivals are those still to come, soonest first.
  arrivals: List<Arrival>,
  delays: List<Delay>,
}
  // No bag is missed while its flight could still take it.
  claim every bag in @hall.missed {
    bag.flight < @flights.size and @flights[bag.flight].window.closes <= @now
  }
  // Every notice is of a change that's still to come.
  claim every flight in @flights {
    if flight.notice is some(notice) { @now < notice.takes_effect }
  }
  // The arrivals are in order, so none that's due is stuck behind one that isn't.
  claim every later, arrival in @arrivals {
    every sooner in 0..later { @arrivals[sooner].turn <= arrival.turn }
  }

pub fn Shift.new(plan: Plan) -> Shift {
  spec planned = plan.arrivals.sorted_by(arrival => arrival.turn)

  // The board starts as planned.
  claim result.now == 0 and result.flights.size == plan.departures.size
  claim every at, flight in result.flights {
    flight.city == plan.departures[at].city and flight.window == plan.departures[at].window
  }

  claim result.delays == plan.delays
  claim every at, flight in result.flights { has_planned_notice_if_any(flight, at, plan.delays, 0) }
  claim has_due_notices(result.flights, plan.delays, 0)

  // The bags that are due at the start check in at once, and all the others are still to come.
  claim result.arrivals == planned.filter(arrival => arrival.turn > 0)
  claim result.hall.checked_in == due(planned, 0).size
  claim has_dropped_late(result, with_tags(due(planned, 0), 0), [])
  claim every flight: Size {
    result.bags_for(flight) == plan.arrivals.count(arrival => arrival.flight == flight)
  }

  claim every deadline: Int {
    if plan.ends_by(deadline) { result.ends_by(deadline) }
  }

  claim result.is_over() or result.has_hope()

  var shift = Shift {
    flights: plan.departures.map(departure => Flight.new(departure.city, departure.window)),
    arrivals: plan.arrivals.sorted_by(arrival => arrival.turn),
    delays: plan.delays,
  }

  // Sorting the arrivals loses none of them.
  prove every flight: Size {
    shift.bags_for(flight) == plan.arrivals.count(arrival => arrival.flight == flight)
  }

  shift.begin_turn()
  prove every at, departure in plan.departures {
    latest_closing(shift.flights[at], at, plan.delays, 0)
      <= departure.window.closes + delay_after(plan.delays, at, -1)
  } by {
    announcing_uses_up_delays(plan.delays, at, -1)
  }

  shift
}

pub table fate_at(status: Status) -> Fate {
  :early  => :sent_back
  :open   => :loaded
  :closed => :missed
}

pub fn Shift.preview(self) -> [Arrival] { @arrivals.first_items(preview_size) }

// The positions of the flights that haven't closed, with the first to close first.
pub fn Shift.flights_to_come(self) -> List<Size> {
  List
    .filled_by(@flights.size, at => Size(at))
    .filter(at => @flights[at].window.status(@now) is not :closed)
    .sorted_by(at => @flights[at].window.closes)
}

// This shift with only as much of its future as the main screen shows: the bags in the preview, no
// more delays, and a guess that flights beyond the board leave with the last one on it.
pub fn Shift.as_known(self) -> Shift {
  to_come = @flights_to_come()
  var flights = @flights
  for row in board_size..to_come.size {
    at = to_come[row]
    flights[at] = Flight.new(@flights[at].city, @flights[to_come[board_size - 1]].window)
  }

  Shift { ..self, flights, arrivals: @preview(), delays: [] }
}

// How many bags are still to be loaded or missed, including those that haven't checked in.
pub fn Shift.bags_to_go(self) -> Size { @arrivals.size + @hall.in_hand().size }

// How many of a flight's bags haven't been loaded, wherever they are.
pub fn Shift.not_loaded(self, flight: Size) -> Size {
  claim result == @bags_for(flight) - @hall.loaded.count(bag => bag.flight == flight)

  @arrivals.count(arrival => arrival.flight == flight)
    + @hall.in_hand().count(bag => bag.flight == flight)
    + @hall.missed.count(bag => bag.flight == flight)
}

// The positions of the flights that closed on this turn without all of their bags.
pub fn Shift.closed_short(self) -> List<Size> {
  List
    .filled_by(@flights.size, at => Size(at))
    .filter(at => @flights[at].window.closes == @now and @not_loaded(at) > 0)
}

pub fn Shift.is_over(self) -> Bool { @arrivals.is_empty() and @hall.is_clear() }

// Plays one turn: the player moves, the sorter takes a bag off the loop, and the clock moves on.
pub fn Shift.play(edit self, move: Move) {
  // A move that's refused costs nothing, and waiting is never refused.
  claim if fails { self == old self } else { @now == old @now + 1 }
  claim fails == match move {
    :park(lane) => (old @hall).waiting.is_empty() or (old @hall).lanes[lane].size == lane_capacity
    :release(lane) => (old @hall).lanes[lane].is_empty()
    :wait => false
  }

  // No bag is lost or changes its flight, and one that's loaded or missed stays so.
  claim every bag: Bag {
    if (old @hall).holds(bag) { @hall.holds(bag) }
  }

  claim every flight: Size { @bags_for(flight) == (old self).bags_for(flight) }
  claim (old @hall.loaded).is_prefix_of(@hall.loaded)
  claim (old @hall.missed).is_prefix_of(@hall.missed)

  // Only the move changes a lane, until they're all emptied at the end of the shift.
  claim if succeeds and not @is_over() {
    every lane in 0..lane_count { @hall.lanes[lane] == lane_after(old @hall, move, lane) }
  }

  // The loop keeps its order, and a bag is loaded exactly when it's first and its flight is open.
  claim if succeeds and not @is_over() {
    @hall.circling == behind_first(loop_after(old @hall, move))
  }

  claim if succeeds and @is_over() {
    every bag in behind_first(loop_after(old @hall, move)) { @hall.missed.has(bag) }
  }

  claim if succeeds {
    @hall.loaded == old @hall.loaded + boarding(loop_after(old @hall, move), old @flights, old @now)
  }

  // What the screen reports of the sorter is what it did on this turn.
  claim if succeeds {
    is_report_of(@last_sorted, loop_after(old @hall, move), old @flights, old @now)
  }

  // Each bag checks in on the turn that it's due.
  claim if succeeds {
    @arrivals == (old @arrivals).filter(arrival => arrival.turn > @now)
      and @hall.checked_in == old @hall.checked_in + due(old @arrivals, @now).size
  }

  // The belt keeps its order, and a bag that's sent back joins its end, ahead of the new arrivals.
  // A bag only leaves it by being parked, or by being missed as soon as its flight has closed.
  claim if succeeds {
    sorted = loop_after(old @hall, move)
    belt = belt_after(old @hall, move)
      + first_if(:early, sorted, old @flights, old @now)
      + with_tags(due(old @arrivals, @now), old @hall.checked_in)
    has_dropped_late(
      self,
      belt,
      old @hall.missed + first_if(:closed, sorted, old @flights, old @now),
    )
  }

  // No flight closes earlier, and one only changes as its notice said that it would.
  claim @flights.size == (old @flights).size
  claim every at, was in old @flights { @flights[at].window.closes >= was.window.closes }
  claim every at, was in old @flights {
    @flights[at].window == was.window
      or was.notice == Notice { takes_effect: @now, window: @flights[at].window }
  }

  // A notice is never taken back or altered.
  claim every at, was in old @flights {
    if was.notice is some(notice) {
      @flights[at].notice == notice or @flights[at].window == notice.window
    }
  }

  // A flight never turns early again once it has opened, and never reopens once it has closed.
  claim every at, was in old @flights {
    if was.window.opens <= old @now { @flights[at].window.opens == was.window.opens }
  }

  claim every at, was in old @flights {
    if was.window.closes <= old @now { @flights[at] == was }
  }

  claim every at, was in old @flights { @flights[at].city == was.city }

  // A new notice is of a delay that was planned for this turn, and gives a full warning.
  claim @delays == old @delays
  claim every at, was in old @flights {
    @flights[at].notice == was.notice or has_planned_notice_if_any(@flights[at], at, @delays, @now)
  }

  // A planned delay is announced, unless its flight has another notice or is about to close.
  claim if succeeds { has_due_notices(@flights, @delays, @now) }

  // The shift goes on only while a bag might still be loaded, and no move puts off its end.
  claim if succeeds { @is_over() or @has_hope() }
  claim every deadline: Int {
    if (old self).ends_by(deadline) { @ends_by(deadline) }
  }

  claim terminates

  match move {
    :park(lane) => @hall.park(lane)
    :release(lane) => @hall.release(lane)
    :wait => {}
  }

  @run_sorter()
  @advance_clock()
  @begin_turn()

  // Announcing a delay doesn't change the latest that its flight could close.
  prove every at, was in old @flights {
    latest_closing(@flights[at], at, @delays, @now) <= latest_closing(was, at, @delays, old @now)
  } by {
    announcing_uses_up_delays(@delays, at, old @now)
  }
}

fn Shift.run_sorter(edit self) {
  claim is_report_of(@last_sorted, old @hall.circling, @flights, @now)
  claim @hall.circling == behind_first(old @hall.circling)
  claim @hall.loaded == old @hall.loaded + boarding(old @hall.circling, @flights, @now)
  claim @hall.waiting == old @hall.waiting + first_if(:early, old @hall.circling, @flights, @now)
  claim @hall.missed == old @hall.missed + first_if(:closed, old @hall.circling, @flights, @now)

  @last_sorted = none
  bag = @hall.circling.first() else return
  fate = fate_at(@flights[bag.flight].window.status(@now))
  @hall.sort(fate)
  @last_sorted = Sorted { bag, fate }
}

fn Shift.advance_clock(edit self) {
  claim @now == old @now + 1 and @flights.size == (old @flights).size
  claim every at, was in old @flights {
    flight = @flights[at]
    if was.notice is some(notice) and notice.takes_effect == @now {
      flight.window == notice.window and flight.notice is none and flight.city == was.city
    } else {
      flight == was
    }
  }

  @now += 1
  for edit flight in @flights { flight.advance_to(@now) }
}

fn Shift.begin_turn(edit self) {
  claim @is_over() or @has_hope()
  claim every bag: Bag {
    if (old @hall).holds(bag) { @hall.holds(bag) }
  }

  claim every flight: Size { @bags_for(flight) == (old self).bags_for(flight) }
  claim only_gained_notices(old @flights, @flights, @delays, @now)
  claim has_due_notices(@flights, @delays, @now)
  claim @hall.loaded == old @hall.loaded
  claim if @is_over() {
    every bag in old @hall.circling { @hall.missed.has(bag) }
  }

  claim @is_over() or (@hall.lanes == old @hall.lanes and @hall.circling == old @hall.circling)
  claim @arrivals == (old @arrivals).filter(arrival => arrival.turn > @now)
  claim @hall.checked_in == old @hall.checked_in + due(old @arrivals, @now).size
  claim has_dropped_late(
    self,
    old @hall.waiting + with_tags(due(old @arrivals, @now), old @hall.checked_in),
    old @hall.missed,
  )

  @announce_delays()
  @check_in_arrivals()
  spec belt = @hall.waiting
  @hall.remove_late(@flights.map(flight => flight.window.status(@now) is :closed))
  prove @hall.waiting == belt.filter(bag => not is_late(bag, @flights, @now))
  prove @hall.missed == old @hall.missed + belt.filter(bag => is_late(bag, @flights, @now))
  prove if @is_lost_cause() { @hall.waiting.size == 0 }
  if @is_lost_cause() { @hall.clear_out() }
}

fn Shift.announce_delays(edit self) {
  claim only_gained_notices(old @flights, @flights, @delays, @now)
  claim has_due_notices(@flights, @delays, @now)

  for delay in @delays {
    // A delay never happens if it's too late for a full warning, or its flight has a notice.
    if delay.announced == @now { _ = @flights[delay.flight].announce_delay(@now, delay.turns) }
  }
}

fn Shift.check_in_arrivals(edit self) {
  claim every bag: Bag {
    if (old @hall).holds(bag) { @hall.holds(bag) }
  }

  claim every flight: Size { @bags_for(flight) == (old self).bags_for(flight) }
  claim @arrivals == (old @arrivals).filter(arrival => arrival.turn > @now)
  claim @hall.checked_in == old @hall.checked_in + due(old @arrivals, @now).size
  claim @hall.waiting
    == old @hall.waiting + with_tags(due(old @arrivals, @now), old @hall.checked_in)

  spec planned = @arrivals
  while @arrivals.first() is some(arrival) and arrival.turn <= @now {
    spec done = @hall.checked_in - old @hall.checked_in

    invariant every bag: Bag {
      if (old @hall).holds(bag) { @hall.holds(bag) }
    }

    invariant every flight: Size { @bags_for(flight) == (old self).bags_for(flight) }
    invariant 0 <= done <= planned.size and @arrivals == planned[done..]
    invariant every at in 0..done { planned[at].turn <= @now }
    invariant @hall.waiting == old @hall.waiting + with_tags(planned[..done], old @hall.checked_in)

    @hall.check_in(@arrivals.remove(0).flight)
  }

  proof {
    arrived = planned[..planned.size - @arrivals.size]
    prove planned == arrived + @arrivals
    prove every arrival in @arrivals { arrival.turn > @now }
    prove due(arrived, @now) == arrived
    prove due(@arrivals, @now).size == 0
    prove due(planned, @now) == arrived
  }
}

// Whether every bag has checked in, and those still in hand are all for flights that have closed.
fn Shift.is_lost_cause(self) -> Bool {
  @arrivals.is_empty()
    and @hall.in_hand().all(bag => @flights[bag.flight].window.status(@now) is :closed)
}
