import test_tabs { css, wait }
import ../reading { beads_in, place_of, threaded }
import ../rules/plan { shape_taking }
import ./playing {
  bend, drag, foretold, lanes_of, notice, open_puzzle, plan_par_in_five, queued, result, run, send,
  trip_times,
}
import ../rules/point { Point }

with test_tabs

test "the result says whether the run solved the puzzle and made par" {
  set_time_limit(120s)
  (silver_ms, verdict, time) = each(
    (7785, "Not solved yet", "7.79 s"),
    (7786, "Solved, and you made par", "7.79 s"),
    (8200, "Solved, and you made par", "8.20 s"),
    (8201, "Solved, but over par", "8.21 s"),
  )
  tab = open_puzzle(1)
  send(tab, [:silver, :copper])
  bend(tab, :silver, shape_taking(silver_ms))
  expect run(tab) == [verdict, time]
}

test "with gold bent further, puzzle 2 makes par, and the result leads on to puzzle 3" {
  set_time_limit(120s)
  tab = open_puzzle(2)
  send(tab, [:silver])
  bend(tab, :gold, shape_taking(3400))
  expect run(tab) == ["Solved, and you made par", "10.00 s"]
  tab.click("Next puzzle")
  expect tab.texts(css("h2")) == ["Puzzle 3"] and tab.is_visible("Run")
}

test "the last puzzle's result offers only more planning" {
  set_time_limit(120s)
  tab = open_puzzle(9)
  expect run(tab) == ["Not solved yet", "12.08 s"]
  expect tab.texts(css(".results button")) == ["Keep planning"]
  tab.press("escape")
  expect queued(tab).size == 9 and threaded(tab, :meadow).is_empty()
}

test "each bead lands when the forecast said, whatever pauses the run" {
  set_time_limit(120s)
  tab = open_puzzle(5)
  plan_par_in_five(tab)
  (beads, times) = (foretold(tab), tab.texts(css(".foretold")))
  expect beads == ["drop", "pearl", "diamond", "pearl", "drop"]
  expect times == ["5.58", "7.08", "10.08", "10.30", "10.60"]

  tab.set_frame_rate(50)
  tab.click("Run")
  wait(1s)
  match each(0..3) {
    0 => tab.press("p")
    1 => tab.click("Pause")
    else => {
      tab.hide()
      tab.show()
    }
  }

  place = place_of(tab, ".rider")
  wait(1m)
  expect place_of(tab, ".rider") == place
  expect tab.texts(css("dialog button")) == ["Stop the run", "Carry on"]
  tab.click("Carry on")

  // Starting and carrying on may each cost the picture two frames.
  var clock = 1000
  for landed, lands_at in [5571, 7071, 10_071, 10_300, 10_600] {
    wait(Duration.from_ms(lands_at - 10 - clock))
    expect threaded(tab, :ocean) == beads[..landed]
    wait(90ms)
    expect threaded(tab, :ocean) == beads[..landed + 1]
    clock = lands_at + 80
  }

  expect result(tab) == ["Solved, and you made par", "10.60 s"] and tab.count(css(".points")) == 0
  tab.click("Keep planning")
  expect tab.texts(css(".foretold")) == times and threaded(tab, :ocean).is_empty()
}

test "nothing changes the plan during a run, and Stop returns to it" {
  set_time_limit(120s)
  tab = open_puzzle(5)
  plan_par_in_five(tab)
  (lanes, times) = (lanes_of(tab), trip_times(tab))
  tab.click("Run")
  wait(1s)
  expect notice(tab) == "The plan is running."
  drag(tab, :copper, :lower, Point(0.0, 20.0))
  expect notice(tab) == "The plan can't change during a run." and tab.count(css(".padlock")) == 6
  tab.press_in("Copper's upper handle", "down")
  send(tab, [:gold, :silver])
  expect tab.is_disabled("Hint") and tab.is_disabled("Start over")
  expect lanes_of(tab) == lanes and trip_times(tab) == times

  wait(9500ms)
  expect threaded(tab, :ocean).size == 4
  tab.click("Stop")
  wait(10s)
  expect lanes_of(tab) == lanes and trip_times(tab) == times and queued(tab).size == 5
  expect tab.count(css(".threaded, .rider, .results")) == 0
}

test "a bead leaves on each beat, and rides its own slide as gravity says" {
  tab = open_puzzle(1)
  send(tab, [:silver])
  tab.set_frame_rate(60)
  tab.click("Run")
  wait(4450ms)
  expect beads_in(tab, ".rider", "data-turn") == ["star"] and tab.count(css(".queued")) == 1
  wait(100ms)
  expect beads_in(tab, ".rider", "data-turn") == ["star", "heart"]
  expect tab.count(css(".queued")) == 0

  // After its hop the heart has had two seconds on the straight slide, as in app.tests.
  wait(2350ms)
  place = place_of(tab, ".rider[data-turn='1']")
  expect 94.5 < place.x < 98.5 and place.y.is_near(place.x * 150.0 / 330.0, 0.02)
}
