// A puzzle's hook on the rail.
import ../board/rail { Ring, Vacancy }
import ../rules/puzzle { Puzzle }

pub view HookView(puzzle: Puzzle) {
  <span class="puzzle-hook" data-puzzle={puzzle.number()}>
    <svg viewBox="-56 -4 112 122" role="img" aria-label="Puzzle {puzzle.number()}">
      <Ring/>
      <Vacancy/>
    </svg>
    <span aria-hidden="true">"{puzzle.number()}"</span>
  </span>
}
