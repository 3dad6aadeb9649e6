import test_tabs { css }
import ../rules/plan { shape_taking }
import ./playing {
  bend, choice, forecast_words, foretold, lanes_of, notice, open_puzzle, send, trip_times, unbent,
}

with test_tabs

test "the forecast follows a change of slides" {
  tab = open_puzzle(1)
  expect lanes_of(tab) == [Lane.gold, :gold]
  expect trip_times(tab) == unbent
  expect tab.texts(css("[data-turn] .leaves")) == ["0.0", "4.5"]
  send(tab, [:silver, :copper])
  expect lanes_of(tab) == [Lane.silver, :copper] and tab.texts(css(".foretold")) == ["7.08", "7.79"]
  expect forecast_words(tab) == [
    "The first mistake is in place 1.",
    "The heart is 0.71 s too late. The run finishes at 7.79 s.",
  ]
}

test "neither a click, a tap nor a key gives a bead the closed slide" {
  tab = open_puzzle(2)
  match each(0..3) {
    0 => tab.click(choice(0, :copper))
    1 => tab.tap(choice(0, :copper))
    else => tab.press_in(choice(0, :gold), "down")
  }

  expect lanes_of(tab) == [Lane.gold, :gold, :gold]
  expect notice(tab) == "Copper is closed, so it can't be bent or used."

  tab.press_in(choice(0, :gold), "up")
  expect lanes_of(tab) == [Lane.silver, :gold, :gold] and tab.count(css(".refusal")) == 0
  expect forecast_words(tab) == [
    "The first mistake is in place 1.",
    "The heart is 0.30 s too late. The run finishes at 10.68 s.",
  ]
}

test "a hint sets each bead's slide, and starting over puts them back on gold" {
  tab = open_puzzle(3)
  tab.click("Hint")
  expect lanes_of(tab) == [Lane.silver, :gold, :copper]
  expect foretold(tab) == ["star", "heart", "hexagon"]
  expect notice(tab) == "With these slides, some bending makes par."
  tab.click("Start over")
  expect lanes_of(tab) == [Lane.gold, :gold, :gold]
}

test "a hint leaves a bent slide bent, and starting over straightens it" {
  tab = open_puzzle(3)
  bend(tab, :gold, shape_taking(5000))
  tab.click("Hint")
  expect trip_times(tab) == ["7.08 s", "5.00 s", "3.29 s"]
  tab.click("Start over")
  expect trip_times(tab) == unbent
}
