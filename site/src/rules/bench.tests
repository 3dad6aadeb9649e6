import ./plan { slide_taking }
import ./run { case_five }

test "case 6: nothing changes the plan during a run, and stopping returns to it" {
  var bench = Bench(case_five())
  bench.start()
  _ = bench.advance(1000)
  for change in [Change.bend(:copper, slide_taking(3400)), :send(4, :copper), :hint, :start_over] {
    expect bench.apply(change) == Refusal.running
  }

  _ = bench.advance(9500)
  expect bench.necklace().threaded.size == 4
  bench.stop()
  expect bench.necklace().threaded.is_empty() and bench.plan == case_five()
  expect bench.apply(:hint) is none
  expect bench.apply(:bend(:gold, slide_taking(3400))) == Refusal.limited(:fixed)
}

test "nothing moves during planning" {
  var bench = Bench(case_five())
  expect bench.advance(60_000).is_empty() and bench.run is none
}
