// The puzzle that's being played.
import ../modal
import ../rules/bench { Bench }
import ../rules/forecast { finish_ms }
import ../rules/game { all_slides }
import ../rules/plan { Change, Plan }
import ../rules/puzzle { Puzzle }
import ../sound
import ./kept_hooks
import ./kept_plans
import ./words { Notice }

// The last bead needs time to reach its place before the result covers it.
const settling_ms = 900

// The page shows either a puzzle or the hopper game.
pub var is_open = false
pub var current = Bench(Plan(:one))

// What the page last had to say about a change.
pub var notice = Notice.usual

pub live plan = @current.plan
pub live puzzle = @current.plan.puzzle
pub live slides = all_slides.filter(id => id.family == @puzzle.family)

pub live has_run = @current.run is not none
pub live is_under_way = @current.run is some(run) and run.verdict() is none

pub fn enter() {
  set_out(@puzzle)
  @is_open = true
}

pub fn leave() {
  stop()
  @is_open = false
}

pub fn choose(wanted: Puzzle) {
  if wanted != @puzzle { set_out(wanted) }
}

fn set_out(wanted: Puzzle) {
  stop()
  @current = Bench(kept_plans.open(wanted))
}

// Returns false if the change can't be made.
pub fn apply(change: Change, drag: Int? = none) -> Bool {
  if modal.is_open { return false }
  refusal = @current.apply(change, drag: drag)
  @notice = words.notice_of(change, refusal)
  kept_plans.keep(@current.plan)
  refusal is none
}

// Returns false if no step can be taken back.
pub fn undo() -> Bool {
  // All that it can store is the plan, so hooks and best times are safe from it.
  claim never uses Storage.set except [kept_plans.keep]

  if modal.is_open { return false }
  refusal = @current.undo()
  @notice = words.notice_of_undo(refusal)
  kept_plans.keep(@current.plan)
  refusal is none
}

pub fn start() {
  @current.start()
  @notice = :started
  sound.play_flick()
}

// Returns to planning, from a run, its pause or its result.
pub fn stop() {
  @current.stop()
  @notice = :usual
  modal.close()
}

pub fn advance(ms: Int) {
  flicked = @current.run?.flicked_count()
  for strung in @current.advance(ms) {
    sound.play(:landed(strung))
    if strung.is_finished() and @current.run is some(run) { kept_hooks.record(run) }
  }

  if @current.run?.flicked_count() != flicked { sound.play_flick() }
  if @current.run is some(run) and run.now >= finish_ms(run.plan) + settling_ms {
    modal.open(:puzzle_result(run))
  }
}
