import ./curve { Curve }
import ./plan { planned }
import ./puzzle { Puzzle, limit_on }
import ./slide { Slide }

fn arrivals(plan: Plan) -> List<(Bead, Int)> {
  landings(plan).map(trip => (trip.bead, trip.lands_at))
}

test "the star lands first, on gold and then on silver too" {
  untouched = Plan(:one)
  expect arrivals(untouched) == [(Bead.star, 4071), (:heart, 8571)]
  expect finish_ms(untouched) == 8571 and first_miss(untouched) == Miss { place: 0, late_ms: 4500 }

  raced = planned(:one, [:silver, :copper])
  expect finish_ms(raced) == 7785 and first_miss(raced) == Miss { place: 0, late_ms: 706 }
}

test "a dead heat goes to the star, and a millisecond more gives it to the heart" {
  tied = planned(:one, [:silver, :copper], [(:silver, 7785)])
  expect arrivals(tied) == [(Bead.star, 7785), (:heart, 7785)]
  expect first_miss(tied) == Miss { place: 0, late_ms: 0 }
  expect first_miss(planned(:one, [:silver, :copper], [(:silver, 7786)])) is none
}

test "a quicker gold slide gets the heart in ahead of the star" {
  expect first_miss(planned(:two, [:silver])) == Miss { place: 0, late_ms: 292 }
  expect arrivals(planned(:two, [:silver], [(:gold, 3700)]))
    == [(Bead.heart, 7000), (:star, 7079), (:hexagon, 10_300)]
}

test "the first bead to leave lands last" {
  plan =
    planned(:five, [:silver, :gold, :gold, :copper, :gold], [(:silver, 10_600), (:copper, 5800)])
  expect arrivals(plan)
    == [(Bead.drop, 5571), (:pearl, 7071), (:diamond, 10_071), (:pearl, 10_300), (:drop, 10_600)]
  expect first_miss(plan) is none and finish_ms(plan) == 10_600
}

// Place 1 has its drop. The first pearl lands one beat after the second drop.
expect first_miss(Plan(:five)) == Miss { place: 1, late_ms: 1500 }

// The first leaf lands three beats after the first butterfly, with two other beads between them.
expect first_miss(Plan(:seven)) == Miss { place: 0, late_ms: 3000 }

test "no puzzle can be solved without bending, whichever slides its beads take" {
  puzzle = Puzzle.all[each(0..9)]
  open = Lane.all.filter(lane => limit_on(puzzle, lane) is not some(:closed))
  var plan = Plan(puzzle)
  for choice in 0..open.size.pow(plan.lanes.size) {
    for turn in 0..plan.lanes.size {
      expect plan.apply(:send(turn, open[choice / open.size.pow(turn) % open.size])) is none
    }

    expect first_miss(plan) is not none
  }
}

// Bends that make par with the hinted slides, as presses of the arrow keys on an upper handle. They
// count to the right and downward.
pub table presses_for_par(puzzle: Puzzle) -> List<(Lane, Int, Int)> {
  :one   => [(:silver, 0, -1)]
  :two   => [(:gold, -14, 2)]
  :three => [(:silver, 0, 1), (:gold, 0, -7)]
  :four  => [(:silver, 1, -2), (:gold, -1, -10)]
  :five  => [(:silver, -1, -2), (:copper, 13, -34)]
  :six   => [(:silver, 2, -1), (:gold, -9, 0)]
  :seven => [(:silver, 3, -1), (:gold, 0, -4)]
  :eight => [(:silver, 4, -2), (:copper, 16, -34)]
  :nine  => [(:silver, 1, -2), (:gold, 0, -12)]
}

test "every hint uses only open slides, and makes par after some bending" {
  puzzle = Puzzle.all[each(0..9)]
  var plan = Plan(puzzle)
  expect plan.apply(:hint) is none and first_miss(plan) is not none
  expect plan.lanes.all(lane => limit_on(puzzle, lane) is not some(:closed))
  for (lane, right, down) in presses_for_par(puzzle) {
    var shape: Curve = lane.first_shape
    shape.upper.x += 8 * right
    shape.upper.y += 4 * down
    expect plan.apply(:bend(lane, try Slide.along(shape))) is none
  }

  expect arrivals(plan).map(arrival => arrival.0) == puzzle.pattern()
  expect finish_ms(plan) <= puzzle.par_ms
}
