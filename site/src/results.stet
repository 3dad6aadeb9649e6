// What the dialogs say at the end of a hopper game, and of a puzzle's run.
import ./best
import ./board/drawing { hundredths, seconds }
import ./board/rail { Hanging }
import ./puzzles/workshop
import ./rules/forecast { finish_ms }
import ./rules/run { Run, Verdict }
import ./session

table praise(flawless: Int) -> Str {
  0     => "Every one an original"
  1..=3 => "A promising apprentice"
  4..=6 => "A steady hand"
  7..=8 => "Fit for the shop window"
  else  => "A master jeweler"
}

pub view Results() {
  live finished = session.current.rail
  live flawless = @finished.count(hung => hung.is_flawless())

  <h2>{praise(@flawless)}</h2>
  <div class="gallery">
    for index, hung in @finished key index {
      <svg viewBox="-62 2 124 120"><Hanging hung={hung}/></svg>
    }
  </div>
  <dl>
    <div><dt>"Score"</dt><dd>{session.current.score().with_commas()}</dd></div>
    <div><dt>"Flawless"</dt><dd>"{@flawless} of {@finished.size}"</dd></div>
    <div>
      <dt>"Best at {session.current.hopper.pace.title}"</dt>
      <dd>{best.score_at(session.current.hopper.pace).with_commas()}</dd>
    </div>
  </dl>
  <footer>
    <button class="primary" autofocus on.click={session.start_over()}>"Play again"</button>
  </footer>
}

table headline_for(verdict: Verdict) -> Str {
  :unsolved => "Not solved yet"
  :solved   => "Solved, but over par"
  :made_par => "Solved, and you made par"
}

pub view PuzzleResult(run: Run) {
  verdict = run.verdict() else return
  puzzle = run.plan.puzzle
  goes_on = verdict != :unsolved and puzzle.next() is not none

  <h2>{headline_for(verdict)}</h2>
  <div class="gallery"><svg viewBox="-62 2 124 120"><Hanging hung={run.necklace}/></svg></div>
  <dl>
    <div><dt>"Time"</dt><dd>"{hundredths(finish_ms(run.plan))} s"</dd></div>
    <div><dt>"Par"</dt><dd>{seconds(puzzle.par_ms)}</dd></div>
  </dl>
  <footer>
    <button class.primary={not goes_on} autofocus={not goes_on} on.click={workshop.stop()}>
      "Keep planning"
    </button>
    if puzzle.next() is some(next) {
      <button class.primary={goes_on} autofocus={goes_on} on.click={workshop.choose(next)}>
        "Next puzzle"
      </button>
    }
  </footer>
}
