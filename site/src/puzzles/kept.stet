// Each puzzle's plan and hook, which are kept in the browser. Each has a key of its own, so that
// damage to one spares the rest.
import json
import storage
import ../rules/hook { Hook }
import ../rules/plan { Plan }
import ../rules/puzzle { Puzzle }
import ../rules/run { Run }
import ../rules/sketch { Sketch }

const plan_prefix = "puzzle-plan/"
const hook_prefix = "puzzle-hook/"

// What the browser refused to keep still lasts until the page is closed, unless another tab outdoes
// it. `in_place_of` is what the browser had at the time.
data Unsaved { text: Text, in_place_of: Text? }

var unsaved = Map<Text, Unsaved>()
pub live has_failed = not @unsaved.is_empty()

var hooks = Puzzle.all.map(puzzle => stored_hook(puzzle))
live other_hooks = storage.watch(hook_prefix, on.outside_change: read_hooks())
live other_plans = storage.watch(plan_prefix, on.outside_change: forget_older_plans())

fn plan_key(puzzle: Puzzle) -> Text { "{plan_prefix}{puzzle.number()}" }

fn hook_key(puzzle: Puzzle) -> Text { "{hook_prefix}{puzzle.number()}" }

fn save(key: Str, text: Str) {
  if Storage.set(:local, key, text) {
    _ = @unsaved.swap_remove(key)
  } else {
    @unsaved[key] = Unsaved { text, in_place_of: Storage.get(:local, key) }
  }
}

// Whether another tab has saved under this key since the browser refused this tab's text.
fn has_newer(key: Str) -> Bool {
  refused = @unsaved.get(key) else return false
  Storage.get(:local, key) is some(text) and refused.in_place_of != text
}

fn forget_older_plans() {
  for puzzle in Puzzle.all {
    if has_newer(plan_key(puzzle)) { _ = @unsaved.swap_remove(plan_key(puzzle)) }
  }
}

pub fn plan_of(puzzle: Puzzle) -> Plan {
  // This tab may not have heard of another's change yet.
  forget_older_plans()
  key = plan_key(puzzle)
  text = @unsaved.get(key)?.text else Storage.get(:local, key) else return Plan(puzzle)
  json.try_decode<Sketch>(text)?.plan_for(puzzle) else Plan(puzzle)
}

// `before` is this tab's plan as it was before the player acted.
pub fn keep(plan: Plan, before: Sketch) {
  // Another tab may have kept a plan since, and only a real change may replace that.
  claim (Storage.set called) == (Sketch.of(plan) != before)

  after = Sketch.of(plan)
  if after == before { return }

  // Other tabs can tell that there's a newer plan only if the text differs. JSON ignores a space.
  (key, text) = (plan_key(plan.puzzle), json.encode(after))
  save(key, if Storage.get(:local, key) == text { "{text} " } else { text })
}

fn hook_in(text: Text?, puzzle: Puzzle) -> Hook {
  found = json.try_decode<Hook>(text else return :empty) else return :empty
  if found.suits(puzzle) { found } else { :empty }
}

fn stored_hook(puzzle: Puzzle) -> Hook { hook_in(Storage.get(:local, hook_key(puzzle)), puzzle) }

fn save_hook(puzzle: Puzzle, hook: Hook) { save(hook_key(puzzle), json.encode(hook)) }

// The better of what this tab remembers and what the browser has, or the later if neither is.
fn best_hook(puzzle: Puzzle) -> Hook {
  key = hook_key(puzzle)
  (remembered, stored) = (hook_in(@unsaved.get(key)?.text, puzzle), stored_hook(puzzle))
  if has_newer(key) and not remembered.beats(stored) {
    _ = @unsaved.swap_remove(key)
    return stored
  }

  remembered.or_better(stored)
}

fn read_hooks() { @hooks = Puzzle.all.map(puzzle => best_hook(puzzle)) }

pub fn hook_of(puzzle: Puzzle) -> Hook { @hooks[Int(puzzle)] }

pub fn record(run: Run) {
  // No run replaces a solved hook that the browser has with an unsolved or a slower one. The mark
  // goes by the time, so that's safe too.
  claim before save_hook(saved_puzzle, hook) {
    last stored_hook(saved_puzzle) returned stored
      and if stored is :solved(kept_ms) { hook is :solved(ms) and ms <= kept_ms }
  }

  claim never uses Storage.set except [save_hook]

  // Another tab may have done better, even if this one hasn't heard yet.
  puzzle = run.plan.puzzle
  save_hook(puzzle, best_hook(puzzle).after(run))
  read_hooks()
}
