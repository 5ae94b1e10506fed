// Marijke, the computer player, who works the same shift to set a score to beat.
import ./forecast
import ./hall { Bag, Lane, lane_capacity, lane_count }
import ./history { History }
import ./shift { Move, Plan, Shift }

pub const name = "Marijke"

const bad_move = "the rival chose a move that isn't allowed"

pub fn work(plan: Plan) -> History {
  var history = History { shift: Shift.new(plan) }
  while not history.shift.is_over() {
    history.play(choose(history.shift)) catch _ { panic(bad_move) }
  }

  history
}

// She thinks each move through to the end, seeing no further ahead than a player. She knows the
// order of every bag in the hall, which a player can look up in the overview.
pub fn choose(shift: Shift) -> Move {
  known = shift.as_known()
  var best = habit(known)
  var most_loaded = loaded_after(known, best)
  for move in allowed_moves(known) {
    loaded = loaded_after(copy known, move)
    if loaded > most_loaded { (best, most_loaded) = (move, loaded) }
  }

  best
}

fn make(edit shift: Shift, move: Move) {
  shift.play(move) catch _ { panic(bad_move) }
}

// How many bags are loaded in the end, if this move is followed by habit alone.
fn loaded_after(take shift: Shift, move: Move) -> Size {
  make(edit shift, move)
  while not shift.is_over() { make(edit shift, habit(shift)) }
  shift.hall.loaded.size
}

fn allowed_moves(shift: Shift) -> List<Move> {
  var moves: List<Move> = [:wait]
  for lane, bags in shift.hall.lanes {
    if not bags.is_empty() { moves.push(:release(lane)) }
    if not shift.hall.waiting.is_empty() and bags.size < lane_capacity { moves.push(:park(lane)) }
  }

  moves
}

// The move that she'd make without looking ahead.
fn habit(shift: Shift) -> Move {
  for lane in 0..lane_count {
    if is_ready(shift, lane) { return :release(lane) }
  }

  bag = shift.hall.waiting.first() else return :wait
  parks = allowed_moves(shift).filter_map(move => if move is :park(lane) { lane } else { none })
  lane = parks.min_by(lane => mismatch(shift, shift.hall.lanes[lane], bag)) else return :wait
  :park(lane)
}

// A lane is ready if nothing in it would come back, or if a flight can't wait for that.
fn is_ready(shift: Shift, lane: Lane) -> Bool {
  fates = forecast.of_lane(shift, lane)
  if fates.is_empty() { return false }
  if not fates.has(:sent_back) { return true }

  for at, bag in shift.hall.lanes[lane] {
    sorted_on = shift.now + shift.hall.circling.size + at
    if fates[at] is :loaded and shift.flights[bag.flight].expected().closes - sorted_on <= 2 {
      return true
    }
  }

  false
}

// How badly a bag suits a lane, in turns between its flight's opening and those of the bags there.
fn mismatch(shift: Shift, parked: [Bag], bag: Bag) -> Int {
  // An empty lane is worth keeping if the bag can join others for its own flight.
  if parked.is_empty() { return 1 }
  parked.sum(other => (opening(shift, other) - opening(shift, bag)).abs())
}

fn opening(shift: Shift, bag: Bag) -> Int { shift.flights[bag.flight].expected().opens }
