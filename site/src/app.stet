import site
import ./board/board { Board }
import ./coach { Coach }
import ./session

const config = site.Config { base: "./" }

view Page() {
  <main class="dark">
    <header>
      <h1>"Beads in the Right Order"</h1>
      <Figures/>
    </header>
    <div class="stage"><Board/><Coach/></div>
  </main>
}

view Figures() {
  live beads_a_minute = 60_000.0 / F64(session.current.hopper.beat_length())

  <dl>
    <div><dt>"Beads a minute"</dt><dd id="rate">{@beads_a_minute.to_fixed(0)}</dd></div>
    <div><dt>"Score"</dt><dd id="score">{session.current.score().with_commas()}</dd></div>
  </dl>
}
