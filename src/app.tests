test "each move is recorded with the shift as it stood, and a refused one isn't" {
  var app = App.new(1)
  app.start(:quiet)
  first = copy app.shift()
  for move in [Move.release(0), :park(0), :park(0), :park(0), :wait] { app.play(move) }
  expect app.history.steps.map(step => step.move) == [:park(0), :park(0), :wait]
  expect app.history.steps.map(step => step.shift.now) == [0, 1, 2]
  expect app.history.at(0) == first
}

test "the results keep every turn of Marijke's shift, and its end for any later turn" {
  var app = App.new(1)
  app.start(:quiet)
  var shift = copy app.shift()
  while app.page is :playing { app.play(:wait) }
  :results(hers) = app.page else panic("there are no results")
  for turn, step in hers.steps {
    expect hers.at(turn) == shift and step.move == rival.choose(shift)
    shift.play(step.move)
  }

  expect shift.is_over() and shift.now == 52 and hers.score() == 27
  expect hers.at(each(52, 53, 999)) == shift
}
