// Rules about many turns, proved for any moves. A claim can't play a turn, so each rule is on a
// function that does. The game never calls these.
import ./shift { Move, Plan, Shift, hope_runs_out }

pub fn played(plan: Plan, moves: [Move]) -> Shift {
  // The shift ends, at the latest, once every bag is due and every flight has closed.
  claim if plan.ends_by(result.now) { result.is_over() }

  // By then, each flight's planned bags have all been loaded or missed.
  claim if result.is_over() {
    every flight: Size {
      result.hall.loaded.count(bag => bag.flight == flight)
          + result.hall.missed.count(bag => bag.flight == flight)
        == plan.arrivals.count(arrival => arrival.flight == flight)
    }
  }

  var shift = Shift.new(plan)
  for move in moves {
    invariant shift.is_over() or shift.has_hope()
    invariant every deadline: Int {
      if plan.ends_by(deadline) { shift.ends_by(deadline) }
    }

    invariant every flight: Size {
      shift.bags_for(flight) == plan.arrivals.count(arrival => arrival.flight == flight)
    }

    shift.play(move) catch _ {}
  }

  proof hope_runs_out(shift, shift.now)
  shift
}
