// What each step would put back, after a number has gone from 0 through these values.
fn steps_through(changes: [(Int, Int?)]) -> List<Int> {
  var steps = Steps<Int>(), value = 0
  for (next, drag) in changes {
    steps.record(value, next, drag)
    value = next
  }

  steps.made.map(step => step.before)
}

test "each change is a step, unless it changes nothing" {
  expect steps_through([(1, none), (1, none), (0, none), (0, 7)]) == [0, 1]
}

test "a whole drag is one step, and the next drag is another" {
  expect steps_through([(1, 7), (2, 7), (3, 7), (4, 8), (5, 8)]) == [0, 3]
}

test "a drag that ends where it began is no step, though one that passes through there is" {
  expect steps_through([(1, none), (2, 7), (1, 7)]) == [0]
  expect steps_through([(1, none), (2, 7), (1, 7), (0, 7), (5, 7)]) == [0, 1]
}

test "another step cuts a drag in two, but a change that changes nothing doesn't" {
  expect steps_through([(1, 7), (2, none), (3, 7), (4, 7)]) == [0, 1, 2]
  expect steps_through([(1, 7), (1, none), (3, 7)]) == [0]
}
