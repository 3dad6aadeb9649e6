// The game that's being played, and the clock that drives it.
import ./best
import ./modal
import ./rules/bends { Bends, UndoRefusal }
import ./rules/game { Game, SlideId }
import ./rules/hopper { Pace }
import ./rules/slide { Slide }
import ./sound

// If the page stalls, the game loses no more than this to it.
pub const longest_frame_ms = 250

pub var current = new_game(:gentle)
var history = Bends()

// Why Undo couldn't act. That's said in place of the advice, so it mustn't stay long.
pub var undo_refusal: UndoRefusal? = none

// Nothing moves until the first flick, which leaves time to look around.
live is_running = @current.has_begun() and not modal.is_open

fn new_game(pace: Pace) -> Game { Game(pace, Random.below(1_000_000_000)) }

pub fn choose(pace: Pace) { @current.choose(pace) }

pub fn start_over() {
  @current = new_game(@current.hopper.pace)
  @history = Bends()
  modal.close()
  dismiss_refusal()
}

pub fn flick(onto: SlideId) {
  dismiss_refusal()
  if not modal.is_open and @current.flick(onto) { sound.play_flick() }
}

// Returns false if the slide can't be bent just now.
pub fn bend(id: SlideId, take bent: Slide, drag: Int?) -> Bool {
  dismiss_refusal()
  not modal.is_open and @history.bend(edit @current, id, bent, drag)
}

// Returns false if no step can be taken back.
pub fn undo() -> Bool {
  // The best scores are safe from it.
  claim never uses Storage.set

  if modal.is_open { return false }
  @undo_refusal = @history.undo(edit @current)
  dismiss_refusal_soon()
  @undo_refusal is none
}

pub fn dismiss_refusal() { @undo_refusal = none }

action dismiss_refusal_soon() {
  restart if running

  await sleep(4s)
  dismiss_refusal()
}

task keep_time {
  run while @is_running

  var last_frame = (await Window.next_frame()).to_int_clamped()
  loop {
    frame = (await Window.next_frame()).to_int_clamped()
    events = @current.advance(min(frame - last_frame, longest_frame_ms))
    for happened in events { sound.play(happened) }
    last_frame = frame
  }
}

task pause_when_away {
  run while @is_running and not @current.is_shut()

  await Window.wait_for(["blur", "visibilitychange"])
  modal.open(:pause)
}

task show_results {
  run while @is_running and @current.is_over()

  best.record(@current.hopper.pace, @current.score())

  // The last necklace needs time to reach its hook.
  await sleep(2s)
  modal.open(:results)
}
