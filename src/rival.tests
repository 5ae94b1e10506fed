import ./helpers { shift_of }
import ./shift { Delay }
import ./timetable { Level }

test "she keeps flights apart, and waits for one to open" {
  var shift = shift_of([(6, 9), (20, 23)], [(0, 0), (0, 1), (0, 0)])
  while not shift.is_over() {
    shift.play(choose(shift))
    expect shift.last_sorted?.fate != :sent_back
  }

  expect shift.hall.loaded.size == 3
}

test "she can't see a delay that hasn't been announced, or a bag beyond the preview" {
  flights: List<(Size, Size)> = [(9, 14), (15, 20), (21, 26)]
  bags = List.filled_by(15, turn => (Size(turn), Size(turn % 3)))
  var plain = shift_of(flights, bags)
  var surprising =
    shift_of(flights, bags + [(15, 0), (15, 0)], [Delay { announced: 10, flight: 1, turns: 9 }])
  for _ in 0..10 {
    move = choose(plain)
    expect surprising.as_known() == plain.as_known() and choose(surprising) == move
    plain.play(move)
    surprising.play(move)
  }
}

test "she loads most bags at every level, and fewer of them as the levels get harder" {
  percents = Level.all.map(level => {
    plans = List.filled_by(8, seed => timetable.plan(level, u64(seed)))
    plans.sum(plan => score(plan)) * 100 / plans.sum(plan => plan.arrivals.size)
  })

  expect percents[0] > percents[1] > percents[2] >= 75
}
