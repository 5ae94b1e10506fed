import ./helpers { tags }

fn hall_with(waiting: Int) -> Hall {
  var hall = Hall.new()
  for _ in 0..waiting { hall.check_in(0) }
  hall
}

test "bags leave a lane in the order they entered it, behind those already circling" {
  var hall = hall_with(5)
  for lane in [0, 1, 0, 1, 0] { hall.park(lane) }
  hall.release(1)
  hall.release(0)
  expect tags(hall.circling) == [1, 3, 0, 2, 4]
  expect hall.lanes.all(bags => bags.is_empty())
}

test "a bag that's sent back waits behind the others" {
  var hall = hall_with(4)
  for _ in 0..3 { hall.park(2) }
  hall.release(2)
  for fate in [Fate.sent_back, Fate.loaded, Fate.missed] { hall.sort(fate) }
  expect tags(hall.waiting) == [3, 0] and tags(hall.loaded) == [1] and tags(hall.missed) == [2]
}

test "a lane takes six bags and refuses a seventh" {
  var hall = hall_with(7)
  for _ in 0..6 { hall.park(3) }
  expect hall.park(3) fails :lane_full(3)
  expect tags(hall.waiting) == [6]
}

test "an empty hall has nothing to park or release" {
  var hall = Hall.new()
  expect hall.park(0) fails :nothing_waiting
  expect hall.release(1) fails :lane_empty(1)
}
