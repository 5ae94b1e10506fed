import ./flight { Window }
import ./helpers { play_all, shift_of }
import ./shift { Arrival, Delay, Departure }

test "a shift can last until its last flight closes after all its delays, and no longer" {
  plan = Plan {
    departures: [Departure { city: :oslo, window: Window { opens: 4, closes: 6 } }],
    arrivals: [Arrival { turn: 0, flight: 0 }],
    delays: [
      Delay { announced: 0, flight: 0, turns: 3 },
      Delay { announced: 5, flight: 0, turns: 2 },
    ],
  }

  expect not played(plan, List.filled(10, Move.wait)).is_over()
  expect played(plan, List.filled(11, Move.wait)).is_over()
}

test "a stored bag is followed to the sorter, through other moves and refusals" {
  var shift = shift_of([(0, 2), (3, 9), (20, 28)], [(0, 0), (0, 1), (0, 2), (0, 1)])
  play_all(edit shift, [:park(3), :park(3), :park(3)])
  expect follow_stored(shift, 3, 2, [:release(3), :park(2)]) == :circling(0)
  expect follow_stored(shift, 3, each(0..3), [:release(3), :park(2), :release(2)]) == :right
}

test "only a delay to a bag's own flight excuses its mark" {
  delay = Delay { announced: 5, flight: 1, turns: 4 }
  var shift = shift_of([(0, 20), (0, 20)], [(0, 0), (0, 0), (0, 0), (0, 1)], [delay])
  play_all(edit shift, [:park(0), :park(0), :park(0), :park(0)])
  expect follow_stored(shift, 0, 2, [:wait, :wait, :wait]) == :right
  expect follow_stored(shift, 0, 3, [:wait, :wait, :wait]) == :delayed

  // Once it's on the board, the same delay is no excuse.
  shift.play(:release(0))
  expect follow_circling(shift, 2, [:wait, :wait, :wait]) == :right
}

test "a mark is right even if the shift ends before its bag reaches the sorter" {
  var shift = shift_of([(0, 4)], [(0, 0), (0, 0), (0, 0)])
  play_all(edit shift, [:park(2), :park(2), :park(2)])
  expect follow_stored(shift, 2, 2, []) == :right
}
