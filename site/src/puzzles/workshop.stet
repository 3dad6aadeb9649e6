// The puzzle that's being played.
import ../hand
import ../rules/bench { Bench }
import ../rules/plan { Change, Plan }
import ../rules/puzzle { Puzzle }
import ../session
import ./words { Notice }

// The page shows either a puzzle or the hopper game.
pub var is_open = false
pub var current = Bench(Plan(:one))

// What the page last had to say about a change.
pub var notice = Notice.usual

pub live plan = @current.plan
pub live puzzle = @current.plan.puzzle

pub fn enter() {
  // The board is about to go, and won't hear a finger that's still on it lift.
  hand.let_go()
  @is_open = true
}

pub fn leave() { @is_open = false }

pub fn choose(wanted: Puzzle) {
  if wanted == @puzzle { return }
  @current = Bench(Plan(wanted))
  @notice = :usual
}

// Returns false if the change can't be made.
pub fn apply(change: Change) -> Bool {
  if session.dialog is not none { return false }
  refusal = @current.apply(change)
  @notice = words.notice_of(change, refusal)
  refusal is none
}
