// A puzzle's hook on the rail.
import icons { Icon }
import ../board/rail { Hanging, Ring, Vacancy }
import ../rules/hook { Hook }
import ../rules/puzzle { Puzzle }
import ./kept_hooks

pub view HookView(puzzle: Puzzle) {
  live earned = kept_hooks.hook_of(puzzle)

  <span
    class="puzzle-hook"
    class.solved={@earned is :solved(_)}
    data-puzzle={puzzle.number()}
    role="img"
    aria-label="Puzzle {puzzle.number()}, {progress_of(@earned, puzzle)}"
  >
    <svg viewBox="-56 -4 112 122">
      <Ring/>
      if @earned.necklace(puzzle) is some(hung) { <Hanging hung={hung}/> } else { <Vacancy/> }
    </svg>
    <span class="caption">
      "{puzzle.number()}"
      if @earned.has_made_par(puzzle) { <span class="par-mark"><Icon name={icons.award}/></span> }
    </span>
  </span>
}

fn progress_of(earned: Hook, puzzle: Puzzle) -> Text {
  hung = earned.necklace(puzzle) else return "not run yet"
  if earned.has_made_par(puzzle) { return "par made" }
  if hung.is_flawless() { "solved" } else { hung.mistakes().with_noun("mistake") }
}
