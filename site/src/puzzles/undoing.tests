import test_tabs { BrowserTab, css, wait }
import ../reading { nothing_to_undo, press_up, straight }
import ../rules/bay { Lane }
import ./playing {
  best, choice, choose, come_back_to, drag, forecast_words, hung, lanes_of, notice, open_puzzle,
  run, send, standing, trip_times, unbent, wire,
}
import ../rules/point { Point }

with test_tabs

fn expect_no_step(tab: BrowserTab) {
  (lanes, times) = (lanes_of(tab), trip_times(tab))
  tab.click("Undo")
  expect notice(tab) == nothing_to_undo and lanes_of(tab) == lanes and trip_times(tab) == times
}

test "Undo goes back through each arrow press that bent the slide, and then the hint" {
  set_time_limit(120s)
  way = each("button", "ctrl+z", "meta+z")
  tab = open_puzzle(1)
  tab.click("Hint")
  for time in ["7.86 s", "9.30 s", "12.54 s", "12.54 s"] {
    press_up(tab)
    expect trip_times(tab)[0] == time
  }

  for time in ["9.30 s", "7.86 s", "7.08 s"] {
    if way == "button" { tab.click("Undo") } else { tab.press(way) }
    expect trip_times(tab)[0] == time and lanes_of(tab) == [Lane.silver, :copper]
    expect tab.count(css(".refused, .refusal")) == 0
  }

  tab.click("Undo")
  expect lanes_of(tab) == [Lane.gold, :gold]
  expect forecast_words(tab)[1] == "The heart is 4.50 s too late. The run finishes at 8.58 s."
  expect_no_step(tab)
}

test "Undo brings back a plan after Start over, and spares what its run earned" {
  set_time_limit(120s)
  tab = open_puzzle(1)
  tab.click("Hint")
  press_up(tab)
  tab.click("Start over")
  tab.click("Undo")
  expect lanes_of(tab) == [Lane.silver, :copper]
  expect run(tab) == ["Solved, and you made par", "7.86 s"]
  tab.press("ctrl+z")
  expect tab.is_visible("Undo can't act while a dialog is open.")
  tab.click("Keep planning")
  expect trip_times(tab)[0] == "7.86 s"
  tab.click("Undo")
  expect trip_times(tab) == unbent
  expect standing(tab, 1) == "Puzzle 1, par made" and best(tab) == ["7.86 s"]

  come_back_to(tab, 1)
  expect lanes_of(tab) == [Lane.silver, :copper] and trip_times(tab) == unbent
  expect_no_step(tab)
  expect hung(tab, 1) == ["heart", "star"] and best(tab) == ["7.86 s"]
}

test "a whole drag is one step, and neither a refused choice nor a mere press is any" {
  set_time_limit(120s)
  tab = open_puzzle(2)
  send(tab, [:silver])
  playing.point(tab, Point(110.0, 50.0))
  tab.pointer_down()
  for step in 1..=12 {
    playing.point(tab, Point(110.0 - F64(step) * 3.0, 50.0 + F64(step) * 5.0))
  }

  tab.pointer_up()
  tab.click(choice(1, :copper))
  drag(tab, :gold, :lower, Point(0.0, 0.0))
  expect wire(tab, :gold) != straight

  tab.click("Undo")
  expect wire(tab, :gold) == straight and trip_times(tab) == unbent
  expect lanes_of(tab) == [Lane.silver, :gold, :gold]
  tab.click("Undo")
  expect lanes_of(tab) == [Lane.gold, :gold, :gold]
  expect_no_step(tab)
}

test "a puzzle that's just been opened has no steps, and Undo leaves the last one alone" {
  set_time_limit(120s)
  tab = open_puzzle(3)
  tab.click("Hint")
  choose(tab, 1)
  expect_no_step(tab)
  expect lanes_of(tab) == [Lane.gold, :gold]
  come_back_to(tab, 3)
  expect lanes_of(tab) == [Lane.silver, :gold, :copper]

  send(tab, [:gold])
  tab.click("Hopper game")
  tab.click("Puzzles")
  expect_no_step(tab)
}

test "a second hint, a slide that's chosen again and a drag that comes back are no steps" {
  set_time_limit(120s)
  tab = open_puzzle(3)
  for button in ["Start over", "Hint", "Hint"] { tab.click(button) }
  send(tab, [:silver])
  playing.point(tab, Point(110.0, 50.0))
  tab.pointer_down()
  playing.point(tab, Point(70.0, 110.0))
  playing.point(tab, Point(110.0, 50.0))
  tab.pointer_up()
  tab.click("Undo")
  expect lanes_of(tab) == [Lane.gold, :gold, :gold] and wire(tab, :gold) == straight
  expect_no_step(tab)
}

test "two drags of a handle are two steps, and Undo during a third takes it back and lets go" {
  set_time_limit(120s)
  tab = open_puzzle(3)
  drag(tab, :gold, :upper, Point(0.0, 20.0))
  drag(tab, :gold, :upper, Point(0.0, 20.0))
  playing.point(tab, Point(110.0, 90.0))
  tab.pointer_down()
  playing.point(tab, Point(70.0, 110.0))
  tab.press("ctrl+z")
  playing.point(tab, Point(60.0, 110.0))
  tab.pointer_up()
  expect wire(tab, :gold) == "M 0 0 C 110 140 220 100 330 150"
  tab.press("ctrl+z")
  expect wire(tab, :gold) == "M 0 0 C 110 95 220 100 330 150"
}

test "during a run Undo says why it can't act, and its step waits" {
  set_time_limit(120s)
  tab = open_puzzle(1)
  tab.click("Hint")
  tab.click("Run")
  wait(1s)
  tab.click("Undo")
  expect notice(tab) == "The plan can't change during a run."
  expect lanes_of(tab) == [Lane.silver, :copper] and tab.count(css(".rider")) == 1
  tab.click("Stop")
  tab.click("Undo")
  expect lanes_of(tab) == [Lane.gold, :gold]
}

test "keys that are held take back one step, and there's no redo" {
  tab = open_puzzle(1)
  send(tab, [:silver, :copper])
  tab.key_down("ctrl")
  tab.key_down("z")
  tab.key_repeat("z")
  tab.key_up("z")
  tab.key_up("ctrl")
  for key in ["ctrl+shift+z", "ctrl+y", "z"] {
    tab.press(key)
    expect lanes_of(tab) == [Lane.silver, :gold]
  }
}
