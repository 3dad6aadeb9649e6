import ./curve { Curve }

// A shape that takes just this long, hop included.
pub table shape_taking(trip_ms: Int) -> Curve {
  3400   => Curve(3, 77, 220, 100)
  3700   => Curve(52, 50, 220, 94)
  5000   => Curve(227, 50, 220, 98)
  5800   => Curve(293, 44, 220, 95)
  6800   => Curve(115, 12, 250, 22)
  7785   => Curve(183, 12, 250, 34)
  7786   => Curve(169, 12, 250, 23)
  8200   => Curve(209, 12, 250, 37)
  8201   => Curve(191, 12, 250, 23)
  10_600 => Curve(264, 9, 250, 21)
  else   => panic("no shape is known to take {trip_ms} ms")
}

pub fn slide_taking(trip_ms: Int) -> Slide {
  slide = Slide.along(shape_taking(trip_ms)) else panic("it strands beads")
  expect slide.ride_ms + 400 == trip_ms
  slide
}

// A plan with these slides for its beads, and some slides bent to take these times.
pub fn planned(puzzle: Puzzle, lanes: [Lane], trips: [(Lane, Int)] = []) -> Plan {
  var plan = Plan(puzzle)
  for turn, lane in lanes { expect plan.apply(:send(turn, lane)) is none }
  for (lane, trip_ms) in trips {
    expect plan.apply(:bend(lane, slide_taking(trip_ms))) is none
  }

  plan
}

fn trips_of(plan: Plan) -> List<Int> { Lane.all.map(lane => plan.trip_ms(lane)) }

test "at first every bead has gold, and the slides have their usual times" {
  plan = Plan(:three)
  expect plan.lanes == [Lane.gold, :gold, :gold] and trips_of(plan) == [7079, 4071, 3285]
}

test "a fixed slide can be used but not bent, and a closed one neither" {
  var plan = Plan(:two)
  expect plan.apply(:bend(:silver, slide_taking(6800))) == Limit.fixed
  expect plan.apply(:bend(:copper, slide_taking(6800))) == Limit.closed
  expect plan.apply(:send(1, :copper)) == Limit.closed
  expect plan.apply(:send(0, :silver)) is none
  expect plan.apply(:bend(:gold, slide_taking(3700))) is none
  expect plan.lanes == [Lane.silver, :gold, :gold] and trips_of(plan) == [7079, 3700, 3285]
}

test "a hint bends nothing and unbends nothing, and starting over undoes it all" {
  var plan = planned(:three, [:copper], [(:gold, 5000)])
  expect plan.apply(:hint) is none
  expect plan.lanes == [Lane.silver, :gold, :copper] and trips_of(plan) == [7079, 5000, 3285]
  expect plan.apply(:start_over) is none
  expect plan.lanes == [Lane.gold, :gold, :gold] and trips_of(plan) == [7079, 4071, 3285]
}
