// What a puzzle's runs have earned, and what hangs on the rail for it.
import json { Json }
import ./bead { Bead }
import ./forecast { finish_ms, landings }
import ./necklace { Necklace, Threaded }
import ./puzzle { Puzzle }
import ./run { Run }

// `tried` has the beads of the last finished run. A solved necklace is just the puzzle's pattern.
pub type Hook = empty | tried(List<Bead>) | solved(best_ms: Int)
Hook is Json { is_saved = true }

pub fn Hook.best_ms(self) -> Int? {
  if self is :solved(best_ms) { best_ms } else { none }
}

pub fn Hook.has_made_par(self, puzzle: Puzzle) -> Bool {
  self is :solved(best_ms) and best_ms <= puzzle.par_ms
}

// Solved beats unsolved, a quicker time beats a slower one, and any run beats none.
pub fn Hook.beats(self, other: Hook) -> Bool {
  match (self, other) {
    (:solved(ms), :solved(other_ms)) => ms < other_ms
    (:solved(_), _) | (:tried(_), :empty) => true
    else => false
  }
}

// The better of two hooks, or this one if neither is.
pub fn Hook.or_better(self, other: Hook) -> Hook {
  claim result == self or result == other
  claim every hook in [self, other] {
    (hook is :empty or result is not :empty)
      and if hook is :solved(ms) { result is :solved(best) and best <= ms }
  }

  if other.beats(self) { other } else { self }
}

pub fn Hook.after(self, run: Run) -> Hook {
  spec puzzle = run.plan.puzzle
  spec finish = finish_ms(run.plan)
  claim match run.verdict() {
    none => result == self
    some(:unsolved) if self is :solved(_) => result == self
    some(:unsolved) =>
      result is :tried(beads) and beads == landings(run.plan).map(trip => trip.bead)
    some(_) => result.best_ms() == some(min(finish, @best_ms() else finish))
  }

  // No run costs the player a best time, and the mark comes from making par and nothing else.
  claim if @best_ms() is some(before) { result.best_ms() is some(best) and best <= before }
  claim result.has_made_par(puzzle) == (@has_made_par(puzzle) or run.verdict() is some(:made_par))

  verdict = run.verdict() else return self
  if verdict != :unsolved {
    ms = finish_ms(run.plan)
    :solved(min(ms, @best_ms() else ms))
  } else if self is :solved(_) {
    self
  } else {
    :tried(run.necklace.threaded.map(strung => strung.bead))
  }
}

// Whether some run could have left this on the puzzle's hook, as far as a glance can tell.
pub fn Hook.suits(self, puzzle: Puzzle) -> Bool {
  match self {
    :empty => true
    :tried(beads) =>
      beads != puzzle.pattern() and beads.sorted_by(Int) == puzzle.pattern().sorted_by(Int)
    :solved(best_ms) => best_ms > (puzzle.beads().size - 1) * puzzle.beat_ms
  }
}

pub fn Hook.necklace(self, puzzle: Puzzle) -> Necklace? {
  require @suits(puzzle)

  beads = match self {
    :empty => return none
    :tried(tried) => tried
    :solved(_) => puzzle.pattern()
  }

  var hung = Necklace.with_pattern(puzzle.family, puzzle.pattern())
  for bead in beads { hung.thread(Threaded { bead, landed_at: 0, overtook: 0 }) }
  hung
}
