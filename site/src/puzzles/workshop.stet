// The puzzle that's being played.
import ../hand
import ../rules/bench { Bench }
import ../rules/plan { Plan }
import ../rules/puzzle { Puzzle }

// The page shows either a puzzle or the hopper game.
pub var is_open = false
pub var current = Bench(Plan(:one))

pub live plan = @current.plan
pub live puzzle = @current.plan.puzzle

pub fn enter() {
  // The board is about to go, and won't hear a finger that's still on it lift.
  hand.let_go()
  @is_open = true
}

pub fn leave() { @is_open = false }

pub fn choose(wanted: Puzzle) {
  if wanted != @puzzle { @current = Bench(Plan(wanted)) }
}
