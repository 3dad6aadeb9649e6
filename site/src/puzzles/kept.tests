import test_tabs { css }
import ../reading { flick, press_up }
import ../rules/plan { shape_taking }
import ./playing {
  bend, best, choose, come_back_to, hung, lanes_of, notice, open_puzzle, run, send, standing,
  trip_times, unbent,
}
import ../rules/bay { Lane }

with test_tabs

// Puzzle 2 with the star on silver, and gold bent to take 3.7 s.
const second_plan = `{"lanes":["silver","gold","gold"],"silver":{"upper":{"x":140,"y":12},"lower":{"x":250,"y":30}},"gold":{"upper":{"x":52,"y":50},"lower":{"x":220,"y":94}},"copper":{"upper":{"x":5,"y":140},"lower":{"x":170,"y":205}}}`

test "a reload keeps a puzzle's last plan, hook and best, and the hopper game has its own" {
  set_time_limit(120s)
  tab = open_puzzle(3)
  tab.store(:local, "best-scores", `{"by_pace":{"gentle":1200}}`)
  send(tab, [:silver, :gold, :copper])
  bend(tab, :silver, shape_taking(6800))
  bend(tab, :gold, shape_taking(5000))
  _ = run(tab)
  tab.click("Keep planning")
  tab.click("Start over")
  come_back_to(tab, 3)
  expect lanes_of(tab) == [Lane.gold, :gold, :gold] and trip_times(tab) == unbent

  send(tab, [:silver, :gold, :copper])
  bend(tab, :gold, shape_taking(5000))
  _ = run(tab)
  come_back_to(tab, 3)
  expect lanes_of(tab) == [Lane.silver, :gold, :copper]
  expect trip_times(tab) == ["7.08 s", "5.00 s", "3.29 s"]
  expect hung(tab, 3) == ["heart", "star", "hexagon"] and standing(tab, 3) == "Puzzle 3, par made"
  expect best(tab) == ["6.80 s"]

  tab.click("Hopper game")
  expect tab.texts(css("#best")) == ["Best 1,200"]
  flick(tab, 2)
  expect tab.texts(css(".ember .trip")) == ["7.1 s", "4.1 s", "3.3 s"]
  expect tab.count(css(".hanging")) == 0 and tab.count(css(".rider")) == 1
}

test "a bad plan gives way to the first, and spares its hook and the other puzzles" {
  set_time_limit(120s)
  tab = open_puzzle(3)
  send(tab, [:copper])
  tab.store(:local, "puzzle-hook/2", `{"solved":10000}`)
  tab.store(:local, "puzzle-plan/2", second_plan)
  come_back_to(tab, 2)
  expect lanes_of(tab) == [Lane.silver, :gold, :gold] and trip_times(tab)[1] == "3.70 s"

  for (sound, damaged) in [
    (`"gold"]`, `"copper"]`),
    (`"y":12`, `"y":16`),
    (`"y":94`, `"y":-120`),
    (`"x":52`, `"x":-900`),
    (`"gold"]`, `"tin"]`),
    ("}}}", ""),
  ] {
    tab.store(:local, "puzzle-plan/2", second_plan.replace(sound, damaged))
    come_back_to(tab, 2)
    expect lanes_of(tab) == [Lane.gold, :gold, :gold] and trip_times(tab) == unbent
    expect standing(tab, 2) == "Puzzle 2, par made" and best(tab) == ["10.00 s"]
    choose(tab, 3)
    expect lanes_of(tab) == [Lane.copper, :gold, :gold]
  }
}

test "a plan that was kept with a space at its end still opens" {
  tab = open_puzzle(1)
  tab.click("Hint")
  press_up(tab)
  text = tab.stored(:local, "puzzle-plan/1") else panic("no plan was kept")
  tab.store(:local, "puzzle-plan/1", "{text} ")
  come_back_to(tab, 1)
  expect lanes_of(tab) == [Lane.silver, :copper] and trip_times(tab)[0] == "7.86 s"
}

test "a necklace with mistakes is kept, and a damaged hook is empty" {
  set_time_limit(120s)
  tab = open_puzzle(1)
  _ = run(tab)
  tab.store(:local, "puzzle-hook/2", `{"tried":["star","star","star","star"]}`)
  tab.store(:local, "puzzle-hook/3", `{"solved":-1}`)
  tab.store(:local, "puzzle-hook/4", `{"sol`)
  come_back_to(tab, 1)
  expect hung(tab, 1) == ["star", "heart"] and tab.count(css(".hanging")) == 1
}

test "if the browser keeps nothing, the page says so, and remembers until it's closed" {
  set_time_limit(120s)
  tab = open_puzzle(1)
  tab.set_storage_full(true)
  send(tab, [:silver])
  expect notice(tab) == "This browser won't keep your puzzles after you leave."
  _ = run(tab)
  tab.click("Next puzzle")
  choose(tab, 1)
  expect lanes_of(tab) == [Lane.silver, :gold] and hung(tab, 1) == ["star", "heart"]
}
