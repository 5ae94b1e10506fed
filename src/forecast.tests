import random
import ./helpers { play_all, shift_of }
import ./shift { Delay }

test "a lane's forecast allows for the turn that each bag takes" {
  var shift = shift_of([(5, 7)], [(0, 0), (0, 0), (0, 0), (0, 0)])
  play_all(edit shift, [:park(0), :park(0), :park(0), :park(0)])
  expect of_lane(shift, 0) == [:sent_back, :loaded, :loaded, :missed]
}

test "a lane's forecast allows for the bags that are already circling" {
  var shift = shift_of([(0, 6)], [(0, 0), (0, 0), (0, 0), (0, 0)])
  play_all(edit shift, [:park(0), :park(0), :park(1), :park(1), :release(0)])
  expect of_loop(shift) == [:loaded] and of_lane(shift, 1) == [:missed, :missed]
}

test "every forecast comes true, if no more delays are announced" (seed: u64) {
  var rng = random.new(seed)
  flights = List.filled_by(3, _ => {
    opens = Size(rng.between(8, 20))
    (opens, Size(opens + rng.between(1, 8)))
  })

  // The late bag keeps the shift going, and every delay is announced by turn 12.
  bags = List.filled_by(12, _ => (Size(0), Size(rng.below(3)))) + [(99, 0)]
  delays = List.filled_by(3, flight => {
    Delay { announced: rng.between(8, 12), flight, turns: rng.between(1, 6) }
  })

  var shift = shift_of(flights, bags, delays)
  for at in 0..12 {
    shift.play(if shift.hall.waiting.is_empty() { :wait } else { :park(at % 2) })
  }

  if rng.chance(0.5) { shift.play(:release(1)) }

  expected = of_loop(shift) + of_lane(shift, 0)
  for turn, fate in expected {
    shift.play(if turn == 0 { :release(0) } else { :wait })
    expect shift.last_sorted?.fate == fate
  }
}
