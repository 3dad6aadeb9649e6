import test_tabs { BrowserTab, css, open_tab, wait }
import ./reading { attribute, coaching, flick, lit_bay, pick_up_bead, point_in, threaded, tray }

with test_tabs

fn bead_over(tab: BrowserTab, place: Int) -> Text {
  attribute(tab, ".arrival[data-place='{place}'] .bead", "data-bead")
}

test "a player who follows the advice wins the first race, at the times that were previewed" {
  set_time_limit(120s)
  tab = open_tab("/")
  (bay, first, second) = (lit_bay(tab), tray(tab)[0], tray(tab)[1])
  expect coaching(tab)[0] == "{bay.title} wants this {first} in place 2."
  expect tab.count(css(".{bay.name} .slot[data-place='1'] .target")) == 1

  pick_up_bead(tab)
  point_in(tab, bay, 190.0, 35.0)
  expect coaching(tab)
    == ["Lands in place 1, after 7.1 s.", "It comes right if you send 1 bead past it."]
  tab.pointer_up()
  expect coaching(tab) == [
    "Lands in place 2, after 7.1 s.",
    "That's too late. Slide {Int(bay) * 3 + 2} is quick enough.",
  ]

  wait(1s)
  point_in(tab, bay, 107.0, 148.0)
  expect coaching(tab)[0] == "Overtakes 1 and lands in place 1, after 3.3 s."
  expect [bead_over(tab, 0), bead_over(tab, 1)] == [second, first]
  expect tab.texts(css(".arrival")) == ["6.1 s", "3.3 s"] and tab.count(css(".matching")) == 2
  tab.pointer_down()
  tab.pointer_up()

  wait(3200ms)
  expect threaded(tab, bay).is_empty()
  wait(150ms)
  expect threaded(tab, bay) == [second]
  wait(2650ms)
  expect threaded(tab, bay) == [second]
  wait(150ms)
  expect threaded(tab, bay) == [second, first]
}

test "a bead that's let go away from the slides stays in the tray" {
  tab = open_tab("/")
  pick_up_bead(tab)
  point_in(tab, :ocean, 190.0, 35.0)
  tab.point_at(css(".board"), 1200.0, 200.0)
  expect tab.count(css(".carried")) == 1
  tab.pointer_up()
  expect tray(tab).size == 2 and tab.count(css(".carried")) == 0
}

test "a bead can be dropped on a slide's button" {
  tab = open_tab("/")
  pick_up_bead(tab)
  point_in(tab, :meadow, 200.0, -36.0)
  tab.pointer_up()
  expect tray(tab).size == 1 and tab.count(css(".meadow .rider")) == 1
}

test "if a held bead spills, letting go doesn't send the next one" {
  tab = open_tab("/")
  tab.set_frame_rate(5)
  flick(tab, 3)
  pick_up_bead(tab)
  point_in(tab, :ocean, 190.0, 35.0)
  wait(11s)
  tab.pointer_up()
  expect tab.count(css(".rider")) == 1 and tray(tab).size == 3
}

test "a touch that's interrupted flicks nothing, and the next one works" {
  tab = open_tab("/")
  tab.finger_down(css(".board"), 238.0, 421.0)
  expect tab.count(css(".proposed")) == 1
  tab.cancel_touch()
  expect tray(tab).size == 2 and tab.count(css(".proposed")) == 0
  tab.finger_down(css(".board"), 238.0, 421.0)
  tab.finger_up()
  expect tray(tab).size == 1
}

test "a tap on a slide's button sends one bead, and not two" {
  tab = open_tab("/")
  tab.tap("Flick onto slide 5")
  expect tab.count(css(".rider")) == 1
}

test "a click on a slide's button flicks, even if a finger comes down on another meanwhile" {
  tab = open_tab("/")
  tab.hover("Flick onto slide 1")
  tab.pointer_down()
  tab.finger_down(css(".board"), 660.0, 350.0)
  tab.pointer_up()
  expect tab.count(css(".ember .rider")) == 1 and tab.count(css(".ocean .rider")) == 1
}

test "a press that opens the browser's menu flicks nothing" {
  tab = open_tab("/")
  point_in(tab, :ember, 190.0, 35.0)
  tab.right_click(css(".board"))
  tab.key_down("ctrl")
  tab.pointer_down()
  tab.pointer_up()
  expect tray(tab).size == 2
}

test "the page survives random use" {
  set_time_limit(120s)
  tab = open_tab("/")
  tab.set_frame_rate(4)
  tab.run_random_steps(40)
}
