// The screen for puzzles: the rail that chooses one, its bay, and the controls for its plan.
import widgets/tabs
import ../bending
import ../board/drawing { hundredths, seconds }
import ../rules/puzzle { Puzzle }
import ./hooks { HookView }
import ./kept_hooks
import ./kept_plans
import ./picker { Picker }
import ./puzzle_bay { PuzzleBay }
import ./words { Notice }
import ./workshop

pub view PuzzlePage() {
  <div class="puzzle-page">
    <tabs.Tabs
      id="puzzles"
      class="puzzle-rail"
      aria-label="Puzzles"
      items={Puzzle.all}
      selected={workshop.puzzle}
      on.select={workshop.choose(value)}
    >
      view label(puzzle) { <HookView puzzle={puzzle}/> }
    </tabs.Tabs>
    <tabs.Panel id="puzzles" class="bench">
      <Heading puzzle={workshop.puzzle}/>
      <div class="picture"><PuzzleBay key={workshop.puzzle}/></div>
      <Forecast/>
      <NoticeLine/>
      <Picker key={workshop.puzzle}/>
      <Buttons/>
    </tabs.Panel>
  </div>
}

view Heading(puzzle: Puzzle) {
  <div class="heading">
    <h2>"Puzzle {puzzle.number()}"</h2>
    <dl>
      <div><dt>"Beat"</dt><dd id="beat">{seconds(puzzle.beat_ms)}</dd></div>
      <div><dt>"Par"</dt><dd id="par">{seconds(puzzle.par_ms)}</dd></div>
      if kept_hooks.hook_of(puzzle).best_ms() is some(ms) {
        <div><dt>"Best"</dt><dd id="best-time">"{hundredths(ms)} s"</dd></div>
      }
    </dl>
  </div>
}

view Forecast() {
  live said = words.on_forecast(workshop.plan)

  <p class="forecast {@said.mood.name}" role="status">
    <strong>{@said.headline}</strong>
    <span>{@said.detail}</span>
  </p>
}

view NoticeLine() {
  live has_unsaved = kept_plans.has_unsaved or kept_hooks.has_unsaved
  live notice: Notice = if bending.refused is not none {
    :stranding
  } else if @has_unsaved and workshop.notice == :usual {
    :unsaved
  } else {
    workshop.notice
  }

  <p class="notice" class.refusal={@notice.is_refusal()} role="status">{@notice.sentence()}</p>
}

view Buttons() {
  <div class="buttons">
    // It's never disabled, so that the page can say why it can't act.
    <button on.click={bending.undo()}>"Undo"</button>
    <button disabled={workshop.has_run} on.click={_ = workshop.apply(:hint)}>"Hint"</button>
    <button disabled={workshop.has_run} on.click={_ = workshop.apply(:start_over)}>
      "Start over"
    </button>

    // It's one button, so that it keeps the focus. Once the last bead lands, there's nothing to
    // stop.
    <button
      class="primary"
      aria-disabled={workshop.has_run and not workshop.is_under_way}
      on.click={
        if not workshop.has_run {
          workshop.start()
        } else if workshop.is_under_way {
          workshop.stop()
        }
      }
    >
      if workshop.has_run { "Stop" } else { "Run" }
    </button>
  </div>
}
