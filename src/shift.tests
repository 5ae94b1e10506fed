import ./helpers { play_all, shift_of, tags }

test "a released bag is loaded if its flight is open, and otherwise comes back" {
  var shift = shift_of([(2, 9), (20, 28)], [(0, 0), (0, 1)])
  play_all(edit shift, [:park(0), :park(0), :release(0)])
  expect tags(shift.hall.loaded) == [0] and tags(shift.hall.circling) == [1]
  shift.play(:wait)
  expect tags(shift.hall.waiting) == [1] and shift.last_sorted?.fate == :sent_back
}

test "a bag that's one turn too late for the sorter is missed" {
  var shift = shift_of([(0, 3), (20, 28)], [(0, 0), (0, 0), (9, 1)])
  play_all(edit shift, [:park(0), :park(0), :release(0), :wait])
  expect tags(shift.hall.loaded) == [0] and tags(shift.hall.missed) == [1]
}

test "a bag whose flight has closed keeps its place in the lane" {
  var shift = shift_of([(0, 1), (20, 28)], [(0, 0), (0, 1)])
  play_all(edit shift, [:park(0), :park(0), :wait])
  expect tags(shift.hall.lanes[0]) == [0, 1] and shift.hall.missed.is_empty()
}

test "a waiting bag is missed as soon as its flight closes, and needn't be parked" {
  var shift = shift_of([(0, 2), (20, 28)], [(0, 1), (0, 0), (0, 1)])
  shift.play(:wait)
  expect shift.hall.missed.is_empty()
  shift.play(:wait)
  expect tags(shift.hall.missed) == [1] and tags(shift.hall.waiting) == [0, 2]
}

test "a bag that's sent back queues behind those waiting, and ahead of the next turn's arrivals" {
  var shift = shift_of([(20, 28)], [(0, 0), (0, 0), (2, 0)])
  play_all(edit shift, [:park(0), :release(0)])
  expect tags(shift.hall.waiting) == [1, 0, 2]
}

test "a bag that checks in after its flight has closed is missed at once" {
  var shift = shift_of([(0, 1), (20, 28)], [(1, 1), (1, 0), (1, 1)])
  shift.play(:wait)
  expect tags(shift.hall.missed) == [1] and tags(shift.hall.waiting) == [0, 2]
}

test "the shift ends when its last bag is loaded" {
  var shift = shift_of([(0, 9)], [(0, 0)])
  shift.play(:park(1))
  expect not shift.is_over()
  shift.play(:release(1))
  expect shift.is_over() and shift.hall.loaded.size == 1
}

test "the shift ends when the flights of the bags in hand have closed, and those are missed" {
  var shift = shift_of([(1, 2), (50, 60)], [(0, 0), (0, 0)])
  play_all(edit shift, [:park(0), :wait])
  expect shift.is_over() and tags(shift.hall.missed) == [1, 0]
}

test "the shift goes on until a bag's flight closes, even if it's too late to load it" {
  var shift = shift_of([(0, 2)], [(0, 0)])
  shift.play(:wait)
  expect not shift.is_over()
  shift.play(each(Move.wait, Move.park(0)))
  expect shift.is_over() and tags(shift.hall.missed) == [0]
}

test "a delay sends back a bag that would have been loaded" {
  var shift = shift_of([(4, 8)], [(0, 0)], [Delay { announced: 1, flight: 0, turns: 5 }])
  expect shift.flights[0].notice is none
  shift.play(:park(0))
  expect shift.flights[0].notice?.takes_effect == 4
  play_all(edit shift, [:wait, :wait, :wait, :release(0)])
  expect tags(shift.hall.waiting) == [0]
}

test "of two delays for one flight, the second happens only if the first has taken effect" {
  (announced, closes) = each((1, 25), (3, 25), (4, 27))
  delays = [Delay { announced: 1, flight: 0, turns: 5 }, Delay { announced, flight: 0, turns: 2 }]
  var shift = shift_of([(10, 20)], [(0, 0)], delays)
  for _ in 0..7 { shift.play(:wait) }
  expect shift.flights[0].window == Window { opens: closes - 10, closes }
}

test "a refused move takes no time" {
  var shift = shift_of([(4, 8)], [(3, 0)])
  expect shift.play(:park(0)) fails :nothing_waiting
  expect shift.play(:release(2)) fails :lane_empty(2)
  expect shift.now == 0
}

test "the preview shows the next five bags, soonest first, even if the plan isn't in order" {
  shift = shift_of([(20, 28)], [7, 3, 0, 3, 9, 1, 8].map(turn => (turn, 0)))
  expect shift.preview().map(arrival => arrival.turn) == [1, 3, 3, 7, 8]
  expect shift.hall.waiting.size == 1
}

test "a shift with no bags is over at once" { expect shift_of([], []).is_over() }
