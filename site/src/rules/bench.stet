// The puzzle that's open: its plan, and the run of it if there is one.
import ./necklace { Necklace }
import ./plan { Change, Plan }
import ./puzzle { Limit }
import ./run { Run }

pub type Refusal = running | limited(Limit)

pub type Bench { pub readonly plan: Plan, pub readonly run: Run? = none }
  // What runs is the plan on show.
  claim if @run is some(going) { identical(going.plan, @plan) }
  // Only `apply` changes the plan, and not during a run.
  claim every method except [apply] { identical(@plan, old @plan) }
  claim every method { old @run is none or identical(@plan, old @plan) }

pub fn Bench.new(take plan: Plan) -> Bench { Bench { plan } }

// Makes the change, or else says why not.
pub fn Bench.apply(edit self, change: Change) -> Refusal? {
  claim (result == some(Refusal.running)) == (old @run is not none)
  claim result is none or identical(self, old self)

  if @run is not none { return :running }
  :limited(try @plan.apply(change))
}

pub fn Bench.start(edit self) {
  if @run is none { @run = Run(@plan) }
}

pub fn Bench.stop(edit self) { @run = none }

// Lets time pass, and returns the necklace as it was after each landing.
pub fn Bench.advance(edit self, ms: Int) -> List<Necklace> {
  if edit @run is some(going) { going.advance(ms) } else { [] }
}

pub fn Bench.necklace(self) -> Necklace {
  @run?.necklace else Necklace.with_pattern(@plan.puzzle.family, @plan.puzzle.pattern())
}
