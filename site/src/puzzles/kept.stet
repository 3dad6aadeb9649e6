// What each puzzle has earned.
import ../rules/hook { Hook }
import ../rules/puzzle { Puzzle }
import ../rules/run { Run }

var hooks = Puzzle.all.map(_ => Hook.empty)

pub fn hook_of(puzzle: Puzzle) -> Hook { @hooks[Int(puzzle)] }

pub fn record(run: Run) {
  puzzle = run.plan.puzzle
  @hooks[Int(puzzle)] = hook_of(puzzle).after(run)
}
