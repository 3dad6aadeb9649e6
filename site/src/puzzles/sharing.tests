// Two tabs have puzzle 1 open, and share the browser's storage.
import test_tabs { BrowserTab }
import ../rules/bay { Lane }
import ../rules/point { Point }
import ./playing { choose, drag, lanes_of, open_puzzle, send, trip_times }

with test_tabs

fn press_up(tab: BrowserTab) { tab.press_in("Silver's upper handle", "up") }

fn plan_par(tab: BrowserTab) {
  tab.click("Hint")
  press_up(tab)
}

fn reload(tab: BrowserTab) {
  tab.reload()
  tab.click("Puzzles")
}

test "clicks that change nothing leave another tab's plan, and a real change replaces it" {
  set_time_limit(120s)
  (a, b) = (open_puzzle(1), open_puzzle(1))
  plan_par(b)
  drag(a, :gold, :lower, Point(0.0, 0.0))
  send(a, [:gold])
  a.click("Start over")
  reload(b)
  expect lanes_of(b) == [Lane.silver, :copper] and trip_times(b)[0] == "7.86 s"

  send(a, [:copper])
  reload(b)
  expect lanes_of(b) == [Lane.copper, :gold] and trip_times(b) == ["7.08 s", "4.08 s", "3.29 s"]
}
