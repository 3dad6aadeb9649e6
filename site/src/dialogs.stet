// The dialogs that cover the board.
import widgets/dialog { Dialog }
import widgets/shortcuts { KeyCaps }
import ./keys
import ./modal
import ./puzzles/workshop
import ./results { PuzzleResult, Results }
import ./rules/game { hooks }
import ./rules/hopper { tray_size }
import ./rules/necklace { flawless_bonus, points_per_bead, points_per_overtake }
import ./session

pub view Dialogs() {
  match modal.dialog {
    some(:pause) => <Pause/>
    some(:help) => <Help/>
    some(:results) => <Results/>
    some(:puzzle_result(run)) => <PuzzleResult run={run}/>
    none => {}
  }
}

view Pause() {
  <Dialog
    aria-label="Paused"
    on.close={modal.close()}
    on.keydown={
      if shortcuts.keys_of(event) == "p" and not event.repeat { modal.close() }
      keys.press_in_dialog(event)
    }
  >
    <h2>"Paused"</h2>
    <p>"The beads will wait where they are."</p>
    <footer>
      if not workshop.is_open {
        <button on.click={session.start_over()}>"Start over"</button>
      } else if workshop.is_under_way {
        <button on.click={workshop.stop()}>"Stop the run"</button>
      }
      <button class="primary" autofocus on.click={modal.close()}>"Carry on"</button>
    </footer>
  </Dialog>
}

view Help() {
  <Dialog aria-label="The rules" on.close={modal.close()} on.keydown={keys.press_in_dialog(event)}>
    <h2>"How to play"</h2>
    if workshop.is_open { <PuzzleRules/> <HopperRules/> } else { <HopperRules/> <PuzzleRules/> }
    <footer class="pinned">
      <button class="primary" autofocus on.click={modal.close()}>"Got it"</button>
    </footer>
  </Dialog>
}

view HopperRules() {
  <h3>"The hopper game"</h3>
  <dl class="rules">
    <dt>"Flick"</dt>
    <dd>
      "Drag the front bead onto a slide in the lit bay, or click the slide, or press its key, "
      <KeyCaps keys="1"/> " to " <KeyCaps keys="9"/> "."
    </dd>
    <dt>"Overtake"</dt>
    <dd>
      "Beads are threaded as they arrive. Send an early one the slow way, and race the next ones past it. The tags over a necklace show the order as it stands."
    </dd>
    <dt>"Bend"</dt>
    <dd>
      "Drag the handles of an empty slide, or move them with the arrow keys. As the hopper speeds up, you'll want your slow slides less slow."
    </dd>
    <dt>"Undo"</dt>
    <dd>
      "Undo, or " <KeyCaps keys={keys.undo_keys}/>
      ", takes back your last drag or arrow press, and then the one before. The slide has to be empty, and the hopper doesn't wait. A flick can't be taken back."
    </dd>
    <dt>"Keep up"</dt>
    <dd>
      "The tray holds {tray_size} beads, and one more spills the front one onto a gold slide. "
      <KeyCaps keys="p"/>
      " pauses."
    </dd>
    <dt>"Score"</dt>
    <dd>
      "A right bead earns {points_per_bead}, and {points_per_overtake} more for each bead that it overtook. A flawless necklace adds {flawless_bonus}. The hopper shuts when {hooks} are hanging, and beads that are still sliding land and count."
    </dd>
  </dl>
}

view PuzzleRules() {
  <h3>"Puzzles"</h3>
  <dl class="puzzle-rules">
    <dt>"Choose"</dt>
    <dd>
      "Puzzles are beside the paces, and the hooks on their rail choose among the nine. They're untimed, and none can be solved without bending."
    </dd>
    <dt>"Plan"</dt>
    <dd>
      "The beads leave in order, one on each beat. Give each a slide, and bend the slides by their handles. A fixed slide can't be bent, and a closed one can't be bent or used. Hint picks each bead's slide, and leaves the bending to you."
    </dd>
    <dt>"Undo"</dt>
    <dd>
      "Undo, or " <KeyCaps keys={keys.undo_keys}/>
      ", takes back your last change to the plan, even Hint or Start over, and then the one before. It forgets them when you leave the puzzle, and there's no redo."
    </dd>
    <dt>"Forecast"</dt>
    <dd>
      "The tag over each place shows the bead that would land there, and after how many seconds. A dead heat goes to the earlier flick."
    </dd>
    <dt>"Run"</dt>
    <dd>
      "Only a finished run counts. A flawless necklace solves the puzzle, and makes par if its last bead lands at or under par, which puts a mark on its hook."
    </dd>
  </dl>
}
