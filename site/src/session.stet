// The hopper game that's being played.
import ./best
import ./modal
import ./rules/bends { Bends, UndoRefusal }
import ./rules/game { Game, SlideId }
import ./rules/hopper { Pace }
import ./rules/slide { Slide }
import ./sound

pub var current = new_game(:gentle)
var history = Bends()

// Why Undo couldn't act. That's said in place of the advice, so it mustn't stay long.
pub var undo_refusal: UndoRefusal? = none

fn new_game(pace: Pace) -> Game { Game(pace, Random.below(1_000_000_000)) }

pub fn choose(pace: Pace) { @current.choose(pace) }

pub fn start_over() {
  @current = new_game(@current.hopper.pace)
  @history = Bends()
  modal.close()
  dismiss_refusal()
}

pub fn flick(onto: SlideId) {
  dismiss_refusal()
  if not modal.is_open and @current.flick(onto) { sound.play_flick() }
}

// Returns false if the slide can't be bent just now.
pub fn bend(id: SlideId, take bent: Slide, drag: Int?) -> Bool {
  dismiss_refusal()
  not modal.is_open and @history.bend(edit @current, id, bent, drag)
}

// Returns false if no step can be taken back.
pub fn undo() -> Bool {
  // The best scores are safe from it.
  claim never uses Storage.set

  if modal.is_open { return false }
  @undo_refusal = @history.undo(edit @current)
  dismiss_refusal_soon()
  @undo_refusal is none
}

pub fn dismiss_refusal() { @undo_refusal = none }

action dismiss_refusal_soon() {
  restart if running

  await sleep(4s)
  dismiss_refusal()
}

pub fn advance(ms: Int) {
  for happened in @current.advance(ms) { sound.play(happened) }
}

task show_results {
  run while @current.is_over() and not modal.is_open

  best.record(@current.hopper.pace, @current.score())

  // The last necklace needs time to reach its hook.
  await sleep(2s)
  modal.open(:results)
}
