// A second, plain version of the rules, to compare whole shifts with. It keeps one row for each
// bag where the game keeps a list for each place, and it calls none of the game's code.
import random
import ./hall { Bag }
import ./helpers { shift_of }
import ./shift { Delay, Move, Shift }

type Place = due | waiting | stored(Int) | circling | loaded | missed

// `ticket` orders the bags that are in the same place.
type Row { flight: Int, due: Int, place: Place = :due, ticket: Int = 0 }
type Gate { opens: Int, closes: Int, moves_at: Int = -1, moves_by: Int = 0 }

type Model {
  rows: List<Row>,
  gates: List<Gate>,
  delays: List<Delay>,
  now: Int = 0,
  tickets: Int = 0,
}

fn Model.queue(self, place: Place) -> List<Int> {
  var found = List<Int>()
  for at, row in @rows {
    if row.place == place { found.push(at) }
  }

  found.sorted_by(at => @rows[at].ticket)
}

fn Model.send(edit self, at: Int, place: Place) {
  @tickets += 1
  @rows[at].place = place
  @rows[at].ticket = @tickets
}

fn Model.is_over(self) -> Bool { @rows.all(row => row.place is :loaded | :missed) }

fn Model.start_turn(edit self) {
  for edit gate in @gates {
    if gate.moves_at != @now { continue }
    if gate.opens >= @now { gate.opens += gate.moves_by }
    gate.closes += gate.moves_by
  }

  for delay in @delays {
    edit gate = @gates[delay.flight]
    if delay.announced == @now and gate.moves_at <= @now and @now + 3 < gate.closes {
      gate.moves_at = @now + 3
      gate.moves_by = delay.turns
    }
  }

  for at in @queue(:due) {
    if @rows[at].due == @now { @send(at, :waiting) }
  }

  for at in @queue(:waiting) {
    if @now >= @gates[@rows[at].flight].closes { @send(at, :missed) }
  }

  has_hope = @rows.any(row => {
    row.place is :due or (row.place is not :loaded and @now < @gates[row.flight].closes)
  })

  for edit row in @rows {
    if not has_hope and row.place is not :loaded { row.place = :missed }
  }
}

// Returns false if the move is refused.
fn Model.play(edit self, move: Move) -> Bool {
  if move is :park(lane) {
    if @queue(:waiting).size == 0 or @queue(:stored(lane)).size == 6 { return false }
    @send(@queue(:waiting)[0], :stored(lane))
  }

  if move is :release(lane) {
    if @queue(:stored(lane)).size == 0 { return false }
    for at in @queue(:stored(lane)) { @send(at, :circling) }
  }

  if @queue(:circling).first() is some(at) {
    gate = @gates[@rows[at].flight]
    @send(
      at,
      if @now >= gate.closes { :missed } else if @now < gate.opens { :waiting } else { :loaded },
    )
  }

  @now += 1
  @start_turn()
  true
}

fn tags(bags: [Bag]) -> List<Int> { bags.map(bag => Int(bag.tag)) }

fn expect_same(shift: Shift, model: Model) {
  expect shift.now == model.now and shift.is_over() == model.is_over()
  expect tags(shift.hall.waiting) == model.queue(:waiting)
  for lane, bags in shift.hall.lanes { expect tags(bags) == model.queue(:stored(lane)) }
  expect tags(shift.hall.circling) == model.queue(:circling)
  expect tags(shift.hall.loaded) == model.queue(:loaded)
  expect tags(shift.hall.missed).sorted() == model.queue(:missed).sorted()
  for bag in shift.hall.in_hand() + shift.hall.loaded + shift.hall.missed {
    expect bag.flight == model.rows[bag.tag].flight
  }

  for at, flight in shift.flights {
    expect flight.window.opens == model.gates[at].opens
    expect flight.window.closes == model.gates[at].closes
  }
}

// The plans are rougher than the game's own: bags come in bursts or after their flight has closed,
// and delays pile up on one flight.
test "random shifts go as the model says, and they end" (seed: u64) {
  var rng = random.new(seed)
  flights = List.filled_by(3, _ => {
    opens = Size(rng.below(25))
    (opens, Size(opens + rng.between(1, 12)))
  })

  bags = List.filled_by(rng.below(25), _ => (Size(rng.below(20)), Size(rng.below(3))))
  delays = List.filled_by(rng.below(7), _ => {
    Delay { announced: rng.below(25), flight: rng.below(3), turns: rng.between(1, 6) }
  })

  var shift = shift_of(flights, bags, delays)
  var model = Model {
    rows: bags.sorted_by(bag => bag.0).map(((due, flight)) => Row { flight, due }),
    gates: flights.map(((opens, closes)) => Gate { opens, closes }),
    delays,
  }

  model.start_turn()
  expect_same(shift, model)

  while not shift.is_over() {
    lane = rng.below(rng.between(1, 4))
    move: Move = match rng.below(8) {
      0 => :wait
      1 => :release(lane)
      else => :park(lane)
    }

    var is_accepted = true
    shift.play(move) catch _ { is_accepted = false }
    expect is_accepted == model.play(move)
    expect_same(shift, model)
    expect shift.now <= 24 + 12 + 6 * 6
  }
}
