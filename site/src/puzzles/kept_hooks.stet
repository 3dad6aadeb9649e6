// Each puzzle's hook, which is kept in the browser. The best in any tab is the one that counts.
import json
import storage
import ../rules/hook { Hook }
import ../rules/puzzle { Puzzle }
import ../rules/run { Run }
import ./shelf { Shelf }

const prefix = "puzzle-hook/"

var hooks = Shelf<Hook>(prefix)
pub live has_unsaved = @hooks.has_unsaved()

// What hangs on the rail.
var shown = Puzzle.all.map(puzzle => stored_hook(puzzle))

live other_tabs = storage.watch(prefix, on.outside_change: refresh())

pub fn hook_of(puzzle: Puzzle) -> Hook { @shown[Int(puzzle)] }

// It's empty if it's missing or plainly damaged.
fn stored_hook(puzzle: Puzzle) -> Hook {
  found = json.try_decode<Hook>(@hooks.stored_text(puzzle) else return :empty) else return :empty
  if found.suits(puzzle) { found } else { :empty }
}

fn save_hook(puzzle: Puzzle, hook: Hook) { @hooks.save(puzzle, hook, json.encode(hook)) }

fn remembered_hook(puzzle: Puzzle) -> Hook { @hooks.remembered(puzzle) else :empty }

// A hook that the browser refused is forgotten once another tab keeps one that's no worse.
fn is_outdone(puzzle: Puzzle, stored: Hook) -> Bool {
  @hooks.has_newer(puzzle) and not remembered_hook(puzzle).beats(stored)
}

// The better of what this tab remembers and what the browser has, or the later if neither is.
fn best_hook(puzzle: Puzzle) -> Hook {
  stored = stored_hook(puzzle)
  if is_outdone(puzzle, stored) { stored } else { remembered_hook(puzzle).or_better(stored) }
}

fn refresh() {
  for puzzle in Puzzle.all {
    if is_outdone(puzzle, stored_hook(puzzle)) { @hooks.forget(puzzle) }
  }

  @shown = Puzzle.all.map(puzzle => best_hook(puzzle))
}

pub fn record(run: Run) {
  // No run replaces a solved hook that the browser has with an unsolved or a slower one. The mark
  // goes by the time, so that's safe too.
  claim before save_hook(saved_puzzle, hook) {
    last stored_hook(saved_puzzle) returned stored
      and if stored is :solved(kept_ms) { hook is :solved(ms) and ms <= kept_ms }
  }

  claim never uses Storage.set except [save_hook]

  // Another tab may have done better, even if this one hasn't heard yet.
  puzzle = run.plan.puzzle
  save_hook(puzzle, best_hook(puzzle).after(run))
  refresh()
}
