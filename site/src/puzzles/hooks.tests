import test_tabs { css, wait }
import ../rules/forecast { presses_for_par }
import ../rules/plan { shape_taking }
import ./playing {
  bend, best, choose, hung, open_puzzle, plan_par_in_five, queued, result, run, send, standing,
  trip_times, unbent,
}
import ./words { title_of }

with test_tabs

test "a run with mistakes hangs on its own hook, and gives no best time" {
  set_time_limit(120s)
  tab = open_puzzle(1)
  send(tab, [:silver, :copper])
  expect run(tab) == ["Not solved yet", "7.79 s"]
  expect hung(tab, 1) == ["star", "heart"] and standing(tab, 1) == "Puzzle 1, 2 mistakes"
  expect tab.count(css(".puzzle-hook .hung")) == 2 and tab.count(css(".puzzle-hook .mistake")) == 2
  expect best(tab).is_empty()

  tab.click("Keep planning")
  bend(tab, :silver, shape_taking(8201))
  expect run(tab) == ["Solved, but over par", "8.21 s"]
  expect hung(tab, 1) == ["heart", "star"] and standing(tab, 1) == "Puzzle 1, solved"
  expect best(tab) == ["8.21 s"]
}

test "a forecast earns nothing, and later runs take nothing away" {
  set_time_limit(120s)
  tab = open_puzzle(3)
  send(tab, [:silver, :gold, :copper])
  bend(tab, :silver, shape_taking(6800))
  bend(tab, :gold, shape_taking(5000))
  expect tab.count(css(".tick")) == 3
  tab.click("Run")
  wait(6700ms)
  expect hung(tab, 3).is_empty() and standing(tab, 3) == "Puzzle 3, not run yet"
  expect result(tab) == ["Solved, and you made par", "6.80 s"]

  tab.click("Keep planning")
  tab.click("Start over")
  expect run(tab)[0] == "Not solved yet" and tab.count(css(".threaded .mistake")) == 2
  expect hung(tab, 3) == ["heart", "star", "hexagon"]

  tab.click("Keep planning")
  send(tab, [:silver, :gold, :copper])
  bend(tab, :gold, shape_taking(5000))
  expect run(tab) == ["Solved, but over par", "7.08 s"]
  expect best(tab) == ["6.80 s"] and standing(tab, 3) == "Puzzle 3, par made"
}

test "stopping or leaving just before the end records nothing" {
  set_time_limit(120s)
  tab = open_puzzle(5)
  plan_par_in_five(tab)
  tab.click("Run")
  wait(10_500ms)
  match each(0..4) {
    0 => tab.click("Stop")
    1 => choose(tab, 6)
    2 => tab.click("Hopper game")
    else => {
      tab.press("p")
      tab.click("Stop the run")
    }
  }

  wait(10s)
  if tab.count(css(".welcome")) == 1 { tab.click("Puzzles") }
  choose(tab, 5)
  expect standing(tab, 5) == "Puzzle 5, not run yet" and best(tab).is_empty()
  expect queued(tab).size == 5 and tab.count(css(".hung, .threaded")) == 0
}

test "with its hint and the arrow keys, every puzzle makes par" {
  set_time_limit(120s)
  puzzle = Puzzle.all[each(0..9)]
  tab = open_puzzle(puzzle.number())
  tab.set_frame_rate(4)
  tab.click("Hint")
  expect trip_times(tab) == unbent and tab.count(css(".mistake")) > 0
  for (lane, right, down) in presses_for_par(puzzle) {
    tab.focus("{title_of(lane)}'s upper handle")
    for _ in 0..right.abs() {
      tab.press(if right > 0 { "right" } else { "left" })
    }

    for _ in 0..down.abs() {
      tab.press(if down > 0 { "down" } else { "up" })
    }
  }

  expect run(tab)[0] == "Solved, and you made par"
  expect standing(tab, puzzle.number()) == "Puzzle {puzzle.number()}, par made"
}
