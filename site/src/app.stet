import icons { Icon }
import site
import widgets/toasts { ToastList }
import widgets/tooltips { Tooltips }
import ./bending
import ./best
import ./board/board { Board }
import ./board/screen
import ./clock { GameClock }
import ./coach { Coach }
import ./dialogs { Dialogs }
import ./double_press { DoublePressGuard }
import ./keys
import ./modal
import ./puzzles/kept_hooks
import ./puzzles/kept_plans
import ./puzzles/puzzle_page { PuzzlePage }
import ./puzzles/workshop
import ./session
import ./sound
import ./welcome { Welcome }

const config = site.Config { base: "./" }

// A puzzle is stored only by the two functions whose claims protect other tabs' work.
claim never uses Storage.set except [kept_plans.keep, kept_hooks.record, best.record, sound.toggle]

view Page() {
  <main class="dark" class.tall={screen.is_tall} on.keydown={keys.press(event)}>
    <header>
      <h1>"Beads in the Right Order"</h1>
      if workshop.is_open {
        <button class="back" on.click={workshop.leave()}>
          <Icon name={icons.arrow_left}/>"Hopper game"
        </button>
      } else {
        <Figures/>
        <button class="undo" on.click={bending.undo()}><Icon name={icons.undo_2}/>"Undo"</button>
      }
      <div class="tools">
        <Tool label="Pause" icon={icons.pause} on.press={modal.open(:pause)}/>
        <Tool
          label={if sound.is_muted { "Turn sound on" } else { "Turn sound off" }}
          icon={if sound.is_muted { icons.volume_x } else { icons.volume_2 }}
          on.press={sound.toggle()}
        />
        <Tool label="How to play" icon={icons.circle_question_mark} on.press={modal.open(:help)}/>
      </div>
    </header>
    if workshop.is_open {
      <PuzzlePage/>
      <GameClock
        has_begun={workshop.has_run}
        pauses_when_away={workshop.is_under_way}
        on.tick={workshop.advance(value)}
      />
    } else {
      <div class="stage">
        if not session.current.has_begun() { <Welcome/> }
        <Board/>
        <Coach/>
      </div>

      // Nothing moves until the first flick, which leaves time to look around.
      <GameClock
        has_begun={session.current.has_begun()}
        pauses_when_away={not session.current.is_shut()}
        on.tick={session.advance(value)}
      />
    }
    <Dialogs/>
    <DoublePressGuard/>
    <ToastList/>
    <Tooltips/>
  </main>
}

view Figures() {
  live beads_a_minute = 60_000.0 / F64(session.current.hopper.beat_length())

  <dl>
    <div class="rate">
      <dt>"Beads a minute"</dt><dd id="rate">{@beads_a_minute.to_fixed(0)}</dd>
    </div>
    <div><dt>"Score"</dt><dd id="score">{session.current.score().with_commas()}</dd></div>
  </dl>
}

view Tool(label: Str, icon: icons.Drawing, on.press) {
  <button class="ghost icon" aria-label={label} data-tip={label} on.click={on.press()}>
    <Icon name={icon}/>
  </button>
}
