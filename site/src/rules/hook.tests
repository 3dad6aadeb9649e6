import ./plan { Plan, planned }
import ./run { par_in_five, finished_run }
import ./bay { Lane }

test "a run with mistakes hangs as it is, and the next one takes its place" {
  hook = Hook.empty.after(finished_run(planned(:one, [:silver, :copper])))
  expect hook == Hook.tried([:star, :heart]) and hook.best_ms() is none
  expect hook.necklace(:one)?.mistakes() == 2

  first = Hook.empty.after(finished_run(Plan(:three)))
  expect first == Hook.tried([:hexagon, :star, :heart])
  expect first.after(finished_run(planned(:three, [:silver])))
    == Hook.tried([:star, :heart, :hexagon])
}

test "the mark comes with par, to the millisecond" {
  slow = Hook.empty.after(finished_run(planned(:one, [:silver, :copper], [(:silver, 8201)])))
  expect slow == Hook.solved(8201) and not slow.has_made_par(:one)
  quick = slow.after(finished_run(planned(:one, [:silver, :copper], [(:silver, 8200)])))
  expect quick == Hook.solved(8200) and quick.has_made_par(:one)
}

test "neither mistakes nor a slower solution change a solved hook" {
  lanes = [Lane.silver, :gold, :copper]
  hook = Hook.empty.after(finished_run(planned(:three, lanes, [(:silver, 6800), (:gold, 5000)])))
  expect hook == Hook.solved(6800) and hook.necklace(:three)?.is_flawless() == true
  expect hook.after(finished_run(Plan(:three))) == hook
  expect hook.after(finished_run(planned(:three, lanes, [(:gold, 5000)]))) == hook
}

test "a run that hasn't finished earns nothing" {
  var run = Run(par_in_five())
  _ = run.advance(10_500)
  expect Hook.empty.after(run) == Hook.empty and Hook.empty.necklace(:five) is none
}

test Hook.or_better {
  :empty, :tried([:star, :heart])                   => :tried([:star, :heart])
  :tried([:star, :heart]), :empty                   => :tried([:star, :heart])
  :tried([:star, :heart]), :tried([:heart, :heart]) => :tried([:star, :heart])
  :tried([:star, :heart]), :solved(9300)            => :solved(9300)
  :solved(9300), :tried([:star, :heart])            => :solved(9300)
  :solved(9300), :solved(7860)                      => :solved(7860)
  :solved(7860), :solved(9300)                      => :solved(7860)
}

test Hook.suits {
  :tried([:star, :heart]), :one         => true
  :tried([:heart, :star]), :one         => false
  :tried([:star, :star]), :one          => false
  :tried([:star, :heart, :heart]), :one => false
  :tried([]), :one                      => false
  :solved(7786), :one                   => true
  :solved(0), :one                      => false
}
