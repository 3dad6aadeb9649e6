// Two tabs have puzzle 1 open, and share the browser's storage.
import random
import test_tabs { BrowserTab, css }
import ../reading { press_up }
import ../rules/bay { Lane }
import ../rules/plan { shape_taking }
import ../rules/point { Point }
import ./playing {
  bend, best, choose, come_back_to, drag, hung, lanes_of, notice, open_puzzle, result, run, send,
  standing, trip_times, unbent,
}

with test_tabs

fn plan_par(tab: BrowserTab) {
  tab.click("Hint")
  press_up(tab)
}

test "clicks that change nothing leave another tab's plan, and a real change replaces it" {
  set_time_limit(120s)
  (a, b) = (open_puzzle(1), open_puzzle(1))
  plan_par(b)
  drag(a, :gold, :lower, Point(0.0, 0.0))
  send(a, [:gold])
  a.click("Start over")
  come_back_to(b, 1)
  expect lanes_of(b) == [Lane.silver, :copper] and trip_times(b)[0] == "7.86 s"

  send(a, [:copper])
  come_back_to(b, 1)
  expect lanes_of(b) == [Lane.copper, :gold] and trip_times(b) == unbent
}

test "a second hint leaves another tab's plan, and a drag that goes out and back replaces it" {
  set_time_limit(120s)
  (a, b) = (open_puzzle(1), open_puzzle(1))
  a.click("Hint")
  plan_par(b)
  a.click("Hint")
  come_back_to(b, 1)
  expect trip_times(b)[0] == "7.86 s"

  playing.point(a, Point(110.0, 50.0))
  a.pointer_down()
  for y in [70.0, 50.0] { playing.point(a, Point(110.0, y)) }
  a.pointer_up()
  come_back_to(b, 1)
  expect lanes_of(b) == [Lane.silver, :copper] and trip_times(b) == unbent
}

fn set_storage_full(tabs: [BrowserTab], is_full: Bool) {
  for tab in tabs { tab.set_storage_full(is_full) }
}

fn plan_on_show(tab: BrowserTab) -> Text {
  "{lanes_of(tab).map(lane => lane.name).join(" ")}, {trip_times(tab).join(" ")}"
}

fn reopen(tab: BrowserTab) {
  choose(tab, 2)
  choose(tab, 1)
}

// Each of these changes some plans, and leaves others as they were.
type Edit = give_gold | give_copper | hint | start_over | undo | up | press_handle

fn make(tab: BrowserTab, change: Edit) {
  match change {
    :give_gold => send(tab, [:gold])
    :give_copper => send(tab, [:copper])
    :hint => tab.click("Hint")
    :start_over => tab.click("Start over")
    :undo => tab.click("Undo")
    :up => press_up(tab)
    :press_handle => drag(tab, :gold, :lower, Point(0.0, 0.0))
  }
}

test "whatever two tabs do, a puzzle opens with the last change that the browser could keep" {
  set_time_limit(120s)
  var dice = random.new(each(1, 2, 3))
  tabs = [open_puzzle(1), open_puzzle(1)]
  var last_kept = plan_on_show(tabs[0]), is_full = false

  // A tab's own plan, if the browser refused it and has kept no other since.
  var refused: List<Text?> = [none, none]
  for _ in 0..60 {
    index = dice.below(2)
    tab = tabs[index]
    match dice.below(8) {
      0 => {
        is_full = not is_full
        set_storage_full(tabs, is_full)
      }
      1 | 2 => {
        reopen(tab)
        expect plan_on_show(tab) == (refused[index] else last_kept)
      }
      else => {
        before = plan_on_show(tab)
        make(tab, Edit.all[dice.below(Edit.all.size)])
        after = plan_on_show(tab)
        if after == before { continue }
        refused[index] = if is_full { after } else { none }
        if not is_full { (last_kept, refused) = (after, [none, none]) }
      }
    }
  }
}

test "a plan that the browser refused gives way to any change that another tab keeps later" {
  set_time_limit(120s)
  (a, b) = (open_puzzle(1), open_puzzle(1))
  send(a, [:silver])
  set_storage_full([a, b], true)
  send(a, [:copper])
  set_storage_full([a, b], false)
  reopen(a)
  expect lanes_of(a) == [Lane.copper, :gold]

  // This changes the other tab's plan to just the one that the browser has.
  send(b, [:silver])
  reopen(a)
  expect lanes_of(a) == [Lane.silver, :gold]
}

// Runs the plan, closes the result, and returns its verdict and time.
fn finish_run(tab: BrowserTab) -> List<Text> {
  said = run(tab)
  tab.click("Keep planning")
  said
}

fn run_with_storage_full(tab: BrowserTab) -> List<Text> {
  tab.set_storage_full(true)
  said = finish_run(tab)
  tab.set_storage_full(false)
  said
}

fn shows_par(tab: BrowserTab) -> Bool {
  standing(tab, 1) == "Puzzle 1, par made" and best(tab) == ["7.86 s"]
}

fn expect_par_after_reloads(tabs: [BrowserTab]) {
  for tab in tabs {
    come_back_to(tab, 1)
    expect shows_par(tab)
  }
}

test "a tab whose mistakes weren't kept shows another tab's par, and its next run spares it" {
  set_time_limit(120s)
  (a, b) = (open_puzzle(1), open_puzzle(1))
  expect run_with_storage_full(a)[0] == "Not solved yet"
  plan_par(b)
  _ = finish_run(b)
  expect shows_par(a)
  _ = finish_run(a)
  expect_par_after_reloads([a, b])
}

test "a slower solution that wasn't kept doesn't replace another tab's par" {
  set_time_limit(120s)
  (a, b) = (open_puzzle(1), open_puzzle(1))
  a.set_storage_full(true)
  plan_par(a)
  press_up(a)
  expect run_with_storage_full(a) == ["Solved, but over par", "9.30 s"]
  plan_par(b)
  _ = finish_run(b)
  _ = finish_run(a)
  expect_par_after_reloads([a, b])
}

test "a par that wasn't kept outlasts another tab's mistakes, and is kept by the next run" {
  set_time_limit(120s)
  (a, b) = (open_puzzle(1), open_puzzle(1))
  a.set_storage_full(true)
  plan_par(a)
  _ = run_with_storage_full(a)
  _ = finish_run(b)
  expect shows_par(a) and standing(b, 1) == "Puzzle 1, 2 mistakes"
  a.click("Start over")
  _ = finish_run(a)
  expect_par_after_reloads([a, b])
}

test "a run spares a par that its tab hasn't heard of, even after a refused save" {
  set_time_limit(120s)
  tab = open_puzzle(1)
  _ = run_with_storage_full(tab)
  tab.store(:local, "puzzle-hook/1", `{"solved":7860}`, is_heard: false)
  _ = finish_run(tab)
  expect_par_after_reloads([tab])
}

test "of two necklaces with mistakes, the later one hangs, whether or not the browser kept it" {
  set_time_limit(120s)
  tab = open_puzzle(3)
  tab.store(:local, "puzzle-hook/3", `{"tried":["star","heart","hexagon"]}`)
  _ = run_with_storage_full(tab)
  expect hung(tab, 3) == ["hexagon", "star", "heart"]
  expect notice(tab) == "This browser won't keep your puzzles after you leave."
  tab.store(:local, "puzzle-hook/3", `{"tried":["heart","hexagon","star"]}`)
  expect hung(tab, 3) == ["heart", "hexagon", "star"]
  expect notice(tab) == "Give each bead a slide, and bend by the handles."
}

test "two tabs that run one puzzle at once end up with the better time, and keep their own plans" {
  set_time_limit(120s)
  (quick, slow) = (open_puzzle(1), open_puzzle(1))
  for (tab, silver_ms) in [(quick, 7786), (slow, 8201)] {
    send(tab, [:silver, :copper])
    bend(tab, :silver, shape_taking(silver_ms))
  }

  quick.click("Run")
  slow.click("Run")
  expect result(quick)[1] == "7.79 s" and result(slow)[1] == "8.21 s"
  expect best(quick) == ["7.79 s"] and best(slow) == ["7.79 s"]
}

test "another tab's hook shows at once, and isn't lost even if this tab hasn't heard of it" {
  set_time_limit(120s)
  tab = open_puzzle(1)
  tab.store(:local, "puzzle-hook/2", `{"solved":10300}`)
  expect standing(tab, 2) == "Puzzle 2, solved"
  tab.store(:local, "puzzle-hook/1", `{"solved":7786}`, is_heard: false)
  expect run(tab)[0] == "Not solved yet" and best(tab) == ["7.79 s"]
}
