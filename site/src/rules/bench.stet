// The puzzle that's open: its plan, the steps that led to it, and the run of it if there is one.
import ./necklace { Necklace }
import ./plan { Change, Plan }
import ./puzzle { Limit }
import ./run { Run }
import ./sketch { Sketch }
import ./steps { Steps }

pub type Refusal = running | limited(Limit)
pub type UndoRefusal = running | no_step

pub type Bench {
  pub readonly plan: Plan,
  pub readonly run: Run? = none,
  // A sketch is far smaller than a plan, so there's no need to forget old steps.
  steps: Steps<Sketch> = Steps(),
}
  // What runs is the plan on show.
  claim if @run is some(going) { identical(going.plan, @plan) }
  // Only `apply` and `undo` change the plan or its steps, and not during a run.
  claim every method except [apply, undo] {
    identical(@plan, old @plan) and identical(@steps, old @steps)
  }
  claim every method { old @run is none or identical(@plan, old @plan) }

pub fn Bench.new(take plan: Plan) -> Bench {
  claim result.steps.made.is_empty()

  Bench { plan }
}

// Makes the change, or else says why not.
pub fn Bench.apply(edit self, change: Change, drag: Int? = none) -> Refusal? {
  claim (result == some(Refusal.running)) == (old @run is not none)
  claim result is none or identical(self, old self)
  claim @steps.follows(old @steps, Sketch.of(old @plan), Sketch.of(@plan), drag)

  if @run is not none { return :running }
  before = Sketch.of(@plan)
  if @plan.apply(change) is some(limit) { return :limited(limit) }
  @steps.record(before, Sketch.of(@plan), drag)
  none
}

// Takes back the newest step, or else says why not.
pub fn Bench.undo(edit self) -> UndoRefusal? {
  spec made = old @steps.made
  claim (result == some(UndoRefusal.running)) == (old @run is not none)
  claim (result is none) == (old @run is none and not made.is_empty())
  claim result is none or identical(self, old self)
  claim if result is none {
    Sketch.of(@plan) == made[made.size - 1].before and identical(@steps.made, made[..made.size - 1])
  }

  claim @plan.puzzle == old @plan.puzzle and identical(@run, old @run)

  if @run is not none { return :running }
  newest = @steps.made.last() else return :no_step
  @plan = newest.before.plan_for(@plan.puzzle) else panic("an earlier plan breaks a rule")
  @steps.drop_newest()
  none
}

pub fn Bench.start(edit self) {
  if @run is none { @run = Run(@plan) }
}

pub fn Bench.stop(edit self) { @run = none }

// Lets time pass, and returns the necklace as it was after each landing.
pub fn Bench.advance(edit self, ms: Int) -> List<Necklace> {
  if edit @run is some(going) { going.advance(ms) } else { [] }
}

pub fn Bench.necklace(self) -> Necklace {
  @run?.necklace else Necklace.with_pattern(@plan.puzzle.family, @plan.puzzle.pattern())
}
