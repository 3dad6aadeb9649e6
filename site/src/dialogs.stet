// The dialogs that cover the board.
import widgets/dialog { AlertDialog, Dialog }
import widgets/shortcuts { KeyCaps }
import widgets/toasts
import ./keys
import ./modal
import ./puzzles/workshop
import ./results { PuzzleResult, Results }
import ./rules/game { hooks }
import ./rules/hopper { tray_size }
import ./rules/necklace { flawless_bonus, points_per_bead, points_per_overtake }
import ./session

pub view Dialogs() {
  shown = modal.dialog else return

  if shown is :pause | :help {
    <Dialog aria-label={label_of(shown)} on.close={dismiss(shown)} on.keydown={press(shown, event)}>
      <Contents shown={shown}/>
    </Dialog>
  } else {
    // A click outside a result does nothing, since the player may still be clicking on slides.
    <AlertDialog
      class="results"
      aria-label={label_of(shown)}
      on.close={dismiss(shown)}
      on.keydown={press(shown, event)}
    >
      <Contents shown={shown}/>
    </AlertDialog>
  }
}

table label_of(shown: modal.Dialog) -> Str {
  :pause            => "Paused"
  :help             => "The rules"
  :results          => "Results"
  :puzzle_result(_) => "Result"
}

view Contents(shown: modal.Dialog) {
  match shown {
    :pause => <Pause/>
    :help => <Help/>
    :results => <Results/>
    :puzzle_result(run) => <PuzzleResult run={run}/>
  }
}

fn dismiss(shown: modal.Dialog) {
  match shown {
    :pause | :help => modal.close()
    :results => session.start_over()
    :puzzle_result(_) => workshop.stop()
  }
}

// A dialog keeps its keys from the page, and may cover the page's words. A toast shows over it.
fn press(shown: modal.Dialog, key: KeyEvent) {
  if key.repeat { return }
  pressed = shortcuts.keys_of(key)
  if pressed == keys.undo_keys { toasts.show("Undo can't act while a dialog is open.") }
  if pressed == keys.pause_keys and shown is :pause { modal.close() }
}

view Pause() {
  <h2>"Paused"</h2>
  <p>"The beads will wait where they are."</p>
  <footer>
    if not workshop.is_open {
      <button on.click={session.start_over()}>"Start over"</button>
    } else if workshop.is_under_way {
      <button on.click={workshop.stop()}>"Stop the run"</button>
    }
    <button class="primary" autofocus on.click={modal.close()}>"Carry on"</button>
  </footer>
}

view Help() {
  <h2>"How to play"</h2>
  if workshop.is_open { <PuzzleRules/> <HopperRules/> } else { <HopperRules/> <PuzzleRules/> }
  <footer class="pinned">
    <button class="primary" autofocus on.click={modal.close()}>"Got it"</button>
  </footer>
}

view HopperRules() {
  <h3>"The hopper game"</h3>
  <dl class="rules">
    <dt>"Flick"</dt>
    <dd>
      "Drag the front bead onto a slide in the lit bay, or click the slide, or press its key, "
      <KeyCaps keys="1"/> " to " <KeyCaps keys="9"/> "."
    </dd>
    <dt>"Overtake"</dt>
    <dd>
      "Beads are threaded as they arrive. Send an early one the slow way, and race the next ones past it. The tags over a necklace show the order as it stands."
    </dd>
    <dt>"Bend"</dt>
    <dd>
      "Drag the handles of an empty slide, or move them with the arrow keys. As the hopper speeds up, you'll want your slow slides less slow."
    </dd>
    <dt>"Undo"</dt>
    <dd>
      "Undo, or " <KeyCaps keys={keys.undo_keys}/>
      ", takes back your last drag or arrow press, and then the one before. The slide has to be empty, and the hopper doesn't wait. A flick can't be taken back."
    </dd>
    <dt>"Keep up"</dt>
    <dd>
      "The tray holds {tray_size} beads, and one more spills the front one onto a gold slide. "
      <KeyCaps keys={keys.pause_keys}/>
      " pauses."
    </dd>
    <dt>"Score"</dt>
    <dd>
      "A right bead earns {points_per_bead}, and {points_per_overtake} more for each bead that it overtook. A flawless necklace adds {flawless_bonus}. The hopper shuts when {hooks} are hanging, and beads that are still sliding land and count."
    </dd>
  </dl>
}

view PuzzleRules() {
  <h3>"Puzzles"</h3>
  <dl class="puzzle-rules">
    <dt>"Choose"</dt>
    <dd>
      "Puzzles are beside the paces, and the hooks on their rail choose among the nine. They're untimed, and none can be solved without bending."
    </dd>
    <dt>"Plan"</dt>
    <dd>
      "The beads leave in order, one on each beat. Give each a slide, and bend the slides by their handles. A fixed slide can't be bent, and a closed one can't be bent or used. Hint picks each bead's slide, and leaves the bending to you."
    </dd>
    <dt>"Undo"</dt>
    <dd>
      "Undo, or " <KeyCaps keys={keys.undo_keys}/>
      ", takes back your last change to the plan, even Hint or Start over, and then the one before. It forgets them when you leave the puzzle, and there's no redo."
    </dd>
    <dt>"Forecast"</dt>
    <dd>
      "The tag over each place shows the bead that would land there, and after how many seconds. A dead heat goes to the earlier flick."
    </dd>
    <dt>"Run"</dt>
    <dd>
      "Only a finished run counts. A flawless necklace solves the puzzle, and makes par if its last bead lands at or under par, which puts a mark on its hook."
    </dd>
  </dl>
}
