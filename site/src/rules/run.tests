import random
import ./bay { Lane, staged_bay }
import ./bead { Bead }
import ./curve { Curve }
import ./plan { planned }
import ./puzzle { Puzzle }
import ./slide { Slide }

pub fn finished_run(plan: Plan) -> Run {
  var run = Run(plan)
  _ = run.advance(60_000)
  run
}

// A plan that makes par in puzzle 5. The first bead to leave lands last, at 10.6 s.
pub fn par_in_five() -> Plan {
  planned(:five, [:silver, :gold, :gold, :copper, :gold], [(:silver, 10_600), (:copper, 5800)])
}

fn arrivals(threaded: [Threaded]) -> List<(Bead, Int)> {
  threaded.map(strung => (strung.bead, strung.landed_at))
}

test "a millisecond decides whether a run solves the puzzle, and whether it makes par" {
  (silver_ms, verdict) =
    each((7785, Verdict.unsolved), (7786, :made_par), (8200, :made_par), (8201, :solved))
  run = finished_run(planned(:one, [:silver, :copper], [(:silver, silver_ms)]))
  expect run.verdict() == verdict
}

test "it's the last landing that's held against par" {
  expect finished_run(planned(:two, [:silver], [(:gold, 3700)])).verdict() == Verdict.solved
  expect finished_run(planned(:two, [:silver], [(:gold, 3400)])).verdict() == Verdict.made_par
}

test "there's no verdict until the last bead's very millisecond" {
  var run = Run(par_in_five())
  expect run.advance(10_599).map(stage => stage.threaded.size) == [1, 2, 3, 4]
  expect run.verdict() is none and run.riders().map(trip => trip.lane) == [Lane.silver]
  _ = run.advance(1)
  expect run.verdict() == Verdict.made_par and run.riders().is_empty()
  expect arrivals(run.necklace.threaded)
    == [(Bead.drop, 5571), (:pearl, 7071), (:diamond, 10_071), (:pearl, 10_300), (:drop, 10_600)]
}

test "the first bead is flicked at once, and the next on the beat" {
  var run = Run(Plan(:one))
  expect run.flicked_count() == 1 and run.riders().size == 1
  _ = run.advance(4499)
  expect run.flicked_count() == 1 and run.riders().is_empty()
  _ = run.advance(1)
  expect run.flicked_count() == 2 and run.riders().size == 1
}

// The hopper game's bay is the model, since it knows nothing of forecasts.
test "a run threads what the hopper game's bay would, however the time is cut into frames" (
  puzzle: Puzzle,
  lanes: [Lane; 9],
  shapes: [Curve; 3],
  frame: u8,
) {
  set_time_limit(120s)
  var plan = Plan(puzzle), rng = random.new(1)
  var bay = staged_bay(Necklace.with_pattern(puzzle.family, puzzle.pattern()), [])
  for turn in 0..plan.lanes.size { _ = plan.apply(:send(turn, lanes[turn])) }
  for lane in Lane.all {
    if Slide.along(shapes[Int(lane)]) is some(bent) { _ = plan.apply(:bend(lane, bent)) }
    expect bay.bend(lane, plan.slide(lane))
  }

  for turn, bead in puzzle.beads() { bay.launch(bead, plan.lanes[turn], turn * puzzle.beat_ms) }
  var run = Run(plan), expected = List<Threaded>()
  while run.verdict() is none {
    _ = run.advance(Int(frame) + 1)
    while bay.land(run.now, edit rng) is some(strung) { expected = strung.threaded }
    expect arrivals(run.necklace.threaded) == arrivals(expected)
  }

  expect expected.size == puzzle.pattern().size
}
