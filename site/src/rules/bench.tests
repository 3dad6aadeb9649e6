import ./bay { Lane }
import ./curve { Curve }
import ./plan { slide_taking }
import ./puzzle { Puzzle }
import ./run { par_in_five }
import ./slide { Slide }

test "nothing changes the plan during a run, and stopping returns to it" {
  var bench = Bench(par_in_five())
  bench.start()
  _ = bench.advance(1000)
  for change in [Change.bend(:copper, slide_taking(3400)), :send(4, :copper), :hint, :start_over] {
    expect bench.apply(change) == Refusal.running
  }

  _ = bench.advance(9500)
  expect bench.necklace().threaded.size == 4
  bench.stop()
  expect bench.necklace().threaded.is_empty() and bench.plan == par_in_five()
  expect bench.apply(:hint) is none
  expect bench.apply(:bend(:gold, slide_taking(3400))) == Refusal.limited(:fixed)
}

test "nothing moves during planning" {
  var bench = Bench(par_in_five())
  expect bench.advance(60_000).is_empty() and bench.run is none
}

test "a run holds Undo off, and the steps outlast it" {
  var bench = Bench(par_in_five())
  expect bench.undo() == UndoRefusal.no_step
  expect bench.apply(:start_over) is none
  bench.start()
  for _ in 0..2 {
    expect bench.undo() == UndoRefusal.running and bench.plan == Plan(:five)
    _ = bench.advance(20_000)
  }

  bench.stop()
  expect bench.undo() is none and bench.plan == par_in_five()
}

test "Undo goes back through hundreds of steps" {
  var bench = Bench(Plan(:one))
  for step in 0..300 { expect bench.apply(:send(0, Lane.all[step % 3])) is none }
  for step in reverse 0..300 {
    expect bench.plan.lanes[0] == Lane.all[step % 3] and bench.undo() is none
  }

  expect bench.plan == Plan(:one) and bench.undo() == UndoRefusal.no_step
}

type Turn = Int where 0 <= it <= 8
type Move = give(Turn, Lane) | drag(Lane, Curve, Curve) | hint | start_over | undo

test "Undo puts back whole plans, times and all, as a plain model that keeps them does" (
  puzzle: Puzzle,
  moves: List<Move>,
) {
  set_time_limit(120s)
  var bench = Bench(Plan(puzzle)), earlier = List<Plan>()
  for number, move in moves {
    before = copy bench.plan
    match move {
      :give(turn, lane) => _ = bench.apply(:send(turn % before.lanes.size, lane))
      :drag(lane, first, second) => for shape in [first, before.slide(lane).shape, second] {
        if Slide.along(shape) is some(bent) { _ = bench.apply(:bend(lane, bent), drag: number) }
      }
      :hint => _ = bench.apply(:hint)
      :start_over => _ = bench.apply(:start_over)
      :undo => {
        expect (bench.undo() is none) == not earlier.is_empty()
        expect bench.plan == (earlier.pop() else before)
        continue
      }
    }

    if bench.plan != before { earlier.push(before) }
  }

  for plan in reverse earlier { expect bench.undo() is none and bench.plan == plan }
  expect bench.undo() == UndoRefusal.no_step
}
