// What the debrief says of each move, and of what Marijke would have done instead.
import random
import ../debrief { Debrief }
import ../debrief_view { describe }
import ../helpers { shift_of }
import ../history { History }
import ../rival
import ../shift { Move, Shift }
import ./game { Game, down, keys_to, move_row, right, short_shift, tab }

// The flights of the bags on the loop and in the lanes just after a move, whichever lane is which.
fn outcome(shift: Shift, move: Move) -> List<List<Size>> {
  var hall = copy shift.hall
  match move {
    :park(lane) => hall.park(lane)
    :release(lane) => hall.release(lane)
    :wait => {}
  }

  lanes = hall.lanes.map(bags => bags.map(bag => bag.flight))
  lanes.sorted() + [hall.circling.map(bag => bag.flight)]
}

// Marijke has something to correct just if her move would have left the bags differently.
pub fn fair_story(shift: Shift, move: Move) -> Text {
  advice = rival.choose(shift)
  is_same = outcome(shift, advice) == outcome(shift, move)
  instead = if is_same { "done the same" } else { describe(advice, shift) }
  "You {describe(move, shift)}. Marijke would have {instead}."
}

test "the debrief tells the move that was made next, and what Marijke would have done" {
  var game = short_shift()
  (keys, story) = each(
    ("", "You parked LIS in lane 1. Marijke would have done the same."),
    (right.repeat(3), "You waited. Marijke would have parked BON in lane 2."),
    (down.repeat(2) + right.repeat(2), "You waited. Marijke would have released lane 1."),
    (down.repeat(3) + tab, "Marijke released lane 4."),
    (down.repeat(6), "The shift has ended."),
    (down.repeat(6) + tab, "The shift has ended."),
  )

  expect move_row(game.press("g" + keys)) == story
}

test "a park or a release in a lane that's just like hers is the same move" {
  var game = Game.new(1)
  (keys, story) = each(
    ("23qeg", "You parked LIS in lane 2. Marijke would have done the same."),
    ("23qeg" + right, "You parked LIS in lane 3. Marijke would have parked LIS in lane 2."),
    (
      "12" + " ".repeat(21) + "sqeg" + keys_to(23),
      "You released lane 2. Marijke would have done the same.",
    ),
  )

  expect move_row(game.press("1" + keys)) == story
}

test "whatever the lanes hold, a move is corrected just if hers would have turned out differently" (
  seed: u64,
) {
  // With two flights and few bags, lanes are often alike, or differ only in order or in length.
  var rng = random.new(seed)
  lanes = [0, 1, 2, 3].flat_map(lane => List.filled(rng.below(4), lane))
  flights = List.filled_by(2, _ => (Size(rng.below(24)), Size(30)))
  var shift = shift_of(flights, List.filled_by(lanes.size + 1, _ => (Size(0), Size(rng.below(2)))))
  for lane in lanes { shift.play(:park(lane)) }

  for move in [0, 1, 2, 3].flat_map(lane => [Move.park(lane), :release(lane)]) + [:wait] {
    var history = History { shift }
    history.play(move) catch _ { continue }
    var game = Game.playing(history.shift)
    game.app.page = :debrief(Debrief.new(history, history))
    expect move_row(game.press("")) == fair_story(shift, move)
  }
}
