import ./best
import ./puzzles/workshop
import ./rules/hopper { Pace }
import ./session

// This hangs from the empty rail until the first flick.
pub view Welcome() {
  live chosen = session.current.hopper.pace

  <section class="welcome" aria-label="Welcome">
    <p>"Race jumbled beads down the slides, so that they land in the order each necklace needs."</p>
    <div class="choice">
      <div class="segmented" role="group" aria-label="Pace">
        for pace in Pace.all {
          <button aria-pressed={pace == @chosen} on.click={session.choose(pace)}>
            {pace.title}
          </button>
        }
      </div>
      if best.score_at(@chosen) > 0 {
        <span id="best">"Best {best.score_at(@chosen).with_commas()}"</span>
      }
      <button class="puzzles" on.click={workshop.enter()}>"Puzzles"</button>
    </div>
  </section>
}
