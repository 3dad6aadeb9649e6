// Each puzzle's plan, which is kept in the browser. The last change in any tab is the one that
// counts.
import json
import storage
import ../rules/plan { Plan }
import ../rules/puzzle { Puzzle }
import ../rules/sketch { Sketch }
import ./shelf { Shelf }

const prefix = "puzzle-plan/"

var plans = Shelf<Sketch>(prefix)
pub live has_unsaved = @plans.has_unsaved()

// This tab's plan as it was last opened or kept, by which a real change is known.
var last_seen: Sketch? = none

live other_tabs = storage.watch(prefix, on.outside_change: forget_outdated())

// A plan that the browser refused is forgotten once another tab keeps a later one.
fn forget_outdated() {
  for puzzle in Puzzle.all {
    if @plans.has_newer(puzzle) { @plans.forget(puzzle) }
  }
}

// It's none if there's no plan, or it's damaged or breaks a rule.
fn plan_of(puzzle: Puzzle) -> Plan? {
  sketch =
    @plans.remembered(puzzle) else try json.try_decode<Sketch>(try @plans.stored_text(puzzle))
  sketch.plan_for(puzzle)
}

// Begins this tab's work on a puzzle, and returns the plan to start from.
pub fn open(puzzle: Puzzle) -> Plan {
  claim @last_seen == some(Sketch.of(result))

  // This tab may not have heard of another's change yet.
  forget_outdated()
  plan = plan_of(puzzle) else Plan(puzzle)
  @last_seen = Sketch.of(plan)
  plan
}

pub fn keep(plan: Plan) {
  // Another tab may have kept a plan since, and only a real change may replace that.
  claim (Storage.set called) == (some(Sketch.of(plan)) != old @last_seen)
  claim @last_seen == some(Sketch.of(plan))

  sketch = Sketch.of(plan)
  if @last_seen == sketch { return }
  @last_seen = sketch

  // Other tabs can tell that there's a newer plan only if the text differs. JSON ignores a space.
  var text = json.encode(sketch)
  if @plans.stored_text(plan.puzzle) == text { text.add(" ") }
  @plans.save(plan.puzzle, sketch, text)
}
