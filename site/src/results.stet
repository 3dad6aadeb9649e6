import widgets/dialog { AlertDialog }
import ./best
import ./board/rail { Hanging }
import ./session

table praise(flawless: Int) -> Str {
  0     => "Every one an original"
  1..=3 => "A promising apprentice"
  4..=6 => "A steady hand"
  7..=8 => "Fit for the shop window"
  else  => "A master jeweler"
}

// A click outside this dialog does nothing, since the player may still be clicking on slides.
pub view Results() {
  live finished = session.current.rail
  live flawless = @finished.count(hung => hung.is_flawless())

  <AlertDialog class="results" aria-label="Results" on.close={session.start_over()}>
    <h2>{praise(@flawless)}</h2>
    <div class="gallery">
      for index, hung in @finished key index {
        <svg viewBox="-62 2 124 120"><Hanging hung={hung}/></svg>
      }
    </div>
    <dl>
      <div><dt>"Score"</dt><dd>{session.current.score().with_commas()}</dd></div>
      <div><dt>"Flawless"</dt><dd>"{@flawless} of {@finished.size}"</dd></div>
      <div>
        <dt>"Best at {session.current.hopper.pace.title}"</dt>
        <dd>{best.score_at(session.current.hopper.pace).with_commas()}</dd>
      </div>
    </dl>
    <footer>
      <button class="primary" autofocus on.click={session.start_over()}>"Play again"</button>
    </footer>
  </AlertDialog>
}
