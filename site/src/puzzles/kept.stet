// Each puzzle's plan and hook, which are kept in the browser. Each has a key of its own, so that
// damage to one spares the rest.
import json
import storage
import ../rules/hook { Hook }
import ../rules/plan { Plan }
import ../rules/puzzle { Puzzle }
import ../rules/run { Run }
import ../rules/sketch { Sketch }

const plan_prefix = "puzzle-plan/"
const hook_prefix = "puzzle-hook/"

// What the browser refused to keep still lasts until the page is closed.
var unsaved = Map<Text, Text>()
pub live has_failed = not @unsaved.is_empty()

var hooks = Puzzle.all.map(puzzle => hook_in(Storage.get(:local, hook_key(puzzle)), puzzle))
live other_tabs = storage.watch(hook_prefix, on.outside_change: read_hooks())

fn plan_key(puzzle: Puzzle) -> Text { "{plan_prefix}{puzzle.number()}" }

fn hook_key(puzzle: Puzzle) -> Text { "{hook_prefix}{puzzle.number()}" }

fn load(key: Str) -> Text? {
  if @unsaved.get(key) is some(text) { text } else { Storage.get(:local, key) }
}

fn save(key: Str, text: Str) {
  if Storage.set(:local, key, text) { _ = @unsaved.swap_remove(key) } else { @unsaved[key] = text }
}

pub fn plan_of(puzzle: Puzzle) -> Plan {
  text = load(plan_key(puzzle)) else return Plan(puzzle)
  json.try_decode<Sketch>(text)?.plan_for(puzzle) else Plan(puzzle)
}

pub fn keep(plan: Plan) { save(plan_key(plan.puzzle), json.encode(Sketch.of(plan))) }

fn hook_in(text: Text?, puzzle: Puzzle) -> Hook {
  found = json.try_decode<Hook>(text else return :empty) else return :empty
  if found.suits(puzzle) { found } else { :empty }
}

fn read_hooks() {
  @hooks = Puzzle.all.map(puzzle => hook_in(load(hook_key(puzzle)), puzzle))
}

pub fn hook_of(puzzle: Puzzle) -> Hook { @hooks[Int(puzzle)] }

pub fn record(run: Run) {
  // Another tab may have done better, even if this one hasn't heard yet.
  puzzle = run.plan.puzzle
  newest = hook_in(load(hook_key(puzzle)), puzzle)
  save(hook_key(puzzle), json.encode(newest.after(run)))
  read_hooks()
}
