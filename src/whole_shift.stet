// Rules about many turns, proved for any moves. A claim can't play a turn, so each rule is on a
// function that does. The game never calls these. Their bodies are part of what's claimed: one that
// returned `:right` without playing would be proved too.
import ./forecast
import ./hall { Bag, Fate, Hall, Lane }
import ./shift { Move, Plan, Shift, hope_runs_out, loop_after }

pub fn played(plan: Plan, moves: [Move]) -> Shift {
  // The shift ends, at the latest, once every bag is due and every flight has closed.
  claim if plan.ends_by(result.now) { result.is_over() }

  // By then, each flight's planned bags have all been loaded or missed.
  claim if result.is_over() {
    every flight: Size {
      result.hall.loaded.count(bag => bag.flight == flight)
          + result.hall.missed.count(bag => bag.flight == flight)
        == plan.arrivals.count(arrival => arrival.flight == flight)
    }
  }

  var shift = Shift.new(plan)
  for move in moves {
    invariant shift.is_over() or shift.has_hope()
    invariant every deadline: Int {
      if plan.ends_by(deadline) { shift.ends_by(deadline) }
    }

    invariant every flight: Size {
      shift.bags_for(flight) == plan.arrivals.count(arrival => arrival.flight == flight)
    }

    shift.play(move) catch _ {}
  }

  proof hope_runs_out(shift, shift.now)
  shift
}

// The shift of a player who plays on by waiting for this many turns.
pub spec fn after_waiting(shift: Shift, turns: Int) -> Shift {
  if turns <= 0 { shift } else { after_one_wait(after_waiting(shift, turns - 1)) }
}

fn after_one_wait(take shift: Shift) -> Shift {
  shift.play(:wait) catch _ { panic("a wait was refused") }
  shift
}

// How a forecast has turned out so far. It's `delayed` if its bag's own flight has had a new delay
// announced, which is the one excuse that it has.
pub type Outcome = circling(ahead: Size) | delayed | right | wrong

// `at` is the bag's place on the loop. Only the waits are sure to move it up, since any other move
// might be refused, and a delay that's announced after it has been sorted is no excuse.
spec fn is_honest(outcome: Outcome, start: Shift, bag: Bag, at: Int, moves: [Move]) -> Bool {
  match outcome {
    :circling(ahead) => ahead <= at - moves.count(move => move is :wait)
    :delayed => start.has_delay_by(bag.flight, start.now + at)
    :right => true
    :wrong => false
  }
}

// A circling bag goes where its mark says, whatever moves are made meanwhile.
pub fn follow_circling(shift: Shift, at: Size, moves: [Move]) -> Outcome {
  require at < shift.hall.circling.size
  claim is_honest(result, shift, shift.hall.circling[at], at, moves)

  follow(shift, shift.hall.circling[at], forecast.of_loop(shift)[at], at, moves)
}

// So does a stored bag, if its lane is released now.
pub fn follow_stored(take shift: Shift, lane: Lane, at: Size, moves: [Move]) -> Outcome {
  require at < shift.hall.lanes[lane].size
  claim succeeds
    and is_honest(
      result,
      shift,
      shift.hall.lanes[lane][at],
      shift.hall.circling.size + at,
      [Move.wait] + moves,  // The release is as sure to take a turn as a wait is.
    )

  bag = shift.hall.lanes[lane][at]
  mark = forecast.of_lane(shift, lane)[at]
  outcome = follow_turn(edit shift, bag, mark, shift.hall.circling.size + at, :release(lane))
  if outcome is :circling(ahead) { follow(shift, bag, mark, ahead, moves) } else { outcome }
}

fn follow(take shift: Shift, bag: Bag, mark: Fate, at: Size, moves: [Move]) -> Outcome {
  proved require is_on_course(shift, shift.hall.circling, at, bag, mark)
  claim is_honest(result, shift, bag, at, moves)

  spec sorted_on = shift.now + at
  var ahead: Size = at
  for done, move in moves {
    // The bag moves up one place each turn, so the turn that it reaches the sorter stays the same.
    invariant is_on_course(shift, shift.hall.circling, ahead, bag, mark)
    invariant shift.now + ahead == sorted_on

    // No wait is refused, so enough of them always bring the bag to the sorter.
    invariant ahead <= at - moves[..done].count(each => each is :wait)

    outcome = follow_turn(edit shift, bag, mark, ahead, move) catch _ { continue }
    :circling(still_ahead) = outcome else return outcome
    ahead = still_ahead
  }

  :circling(ahead)
}

// `ahead` counts the bags that are in front of this one on the loop, once the move is made.
fn follow_turn(edit shift: Shift, bag: Bag, mark: Fate, ahead: Size, move: Move) -> Outcome {
  proved require is_on_course(shift, loop_after(shift.hall, move), ahead, bag, mark)
  claim if fails { shift == old shift } else { result is not :wrong }
  claim if succeeds and result is :right { place_of(mark, shift.hall).has(bag) }
  claim if succeeds { shift.now == old shift.now + 1 }
  claim if (succeeds and result is :delayed)
      or shift.has_delay_by(bag.flight, old shift.now + ahead) {
    (old shift).has_delay_by(bag.flight, old shift.now + ahead)
  }

  claim if succeeds and result is :circling(at) { at == ahead - 1 }
  claim if move is :wait { succeeds }
  claim if move is :release(lane) { fails == (old shift).hall.lanes[lane].is_empty() }
  claim if succeeds and result is :circling(at) {
    is_on_course(shift, shift.hall.circling, at, bag, mark)
  }

  known = shift.flights[bag.flight].notice
  shift.play(move)
  if ahead == 0 or shift.is_over() {
    return if place_of(mark, shift.hall).has(bag) { :right } else { :wrong }
  }

  notice = shift.flights[bag.flight].notice
  if notice is not none and notice != known { :delayed } else { :circling(ahead - 1) }
}

fn place_of(fate: Fate, hall: Hall) -> [Bag] {
  match fate {
    :loaded => hall.loaded
    :sent_back => hall.waiting
    :missed => hall.missed
  }
}

spec fn is_on_course(shift: Shift, circling: [Bag], at: Size, bag: Bag, mark: Fate) -> Bool {
  flight = shift.flights.get(bag.flight) else return false
  window = flight.expected()
  turn = shift.now + at
  at < circling.size and circling[at] == bag and match mark {
    :sent_back => turn < window.opens
    :loaded => window.opens <= turn < window.closes
    :missed => window.closes <= turn
  }
}
