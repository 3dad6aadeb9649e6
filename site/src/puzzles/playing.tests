// Helpers that play a puzzle and read it back.
import test_tabs { BrowserTab, css, open_tab, wait }
import ../board/drawing { path_of }
import ../reading { attribute, beads_in, place_of }
import ../rules/bay { Lane }
import ../rules/curve { Curve, Handle }
import ../rules/plan { shape_taking }
import ../rules/point { Point }

// The times of the silver, gold and copper slides before they're bent.
pub const unbent: List<Text> = ["7.08 s", "4.08 s", "3.29 s"]

pub fn open_puzzle(number: Int) -> BrowserTab {
  tab = open_tab("/")
  tab.set_frame_rate(10)
  tab.click("Puzzles")
  choose(tab, number)
  tab
}

pub fn choose(tab: BrowserTab, number: Int) { tab.click(css("[data-puzzle='{number}']")) }

// Reloads the page, and opens a puzzle.
pub fn come_back_to(tab: BrowserTab, number: Int) {
  tab.reload()
  tab.click("Puzzles")
  choose(tab, number)
}

pub fn forecast_words(tab: BrowserTab) -> List<Text> { tab.texts(css(".forecast > *")) }

pub fn foretold(tab: BrowserTab) -> List<Text> { beads_in(tab, ".foretold", "data-place") }

pub fn queued(tab: BrowserTab) -> List<Text> { beads_in(tab, ".queued", "data-turn") }

pub fn notice(tab: BrowserTab) -> Text { tab.texts(css(".notice"))[0] }

pub fn choice(turn: Int, lane: Lane) -> Text {
  css(".picker [data-turn='{turn}'] .{lane.name} input")
}

pub fn send(tab: BrowserTab, lanes: [Lane]) {
  for turn, lane in lanes { tab.click(choice(turn, lane)) }
}

// Each bead's slide, on which the picker and the bead's ring have to agree.
pub fn lanes_of(tab: BrowserTab) -> List<Lane> {
  var lanes = List<Lane>()
  for turn in 0..tab.count(css(".picker [data-turn]")) {
    [lane] = Lane.all.filter(other => tab.is_checked(choice(turn, other)))
      else panic("bead {turn} hasn't just one slide")
    expect tab.count(css(".queued[data-turn='{turn}']:not(.{lane.name})")) == 0
    lanes.push(lane)
  }

  lanes
}

pub fn trip_times(tab: BrowserTab) -> List<Text> { tab.texts(css(".picker .time")) }

pub fn wire(tab: BrowserTab, lane: Lane) -> Text { attribute(tab, ".{lane.name} .wire", "d") }

// Points at a place that's measured from the top of the slides.
pub fn point(tab: BrowserTab, place: Point) { tab.point_at(css(".puzzle-bay"), place.x, place.y) }

pub fn drag(tab: BrowserTab, lane: Lane, handle: Handle, by: Point) {
  from = place_of(tab, ".handle.{lane.name}.{handle.name}")
  point(tab, from)
  tab.pointer_down()
  point(tab, from.plus(by))
  tab.pointer_up()
}

// Drags both handles of an unbent slide, which move 4/9 as far as their control points.
pub fn bend(tab: BrowserTab, lane: Lane, shape: Curve) {
  first = lane.first_shape
  drag(tab, lane, :lower, shape.lower.point().minus(first.lower.point()).times(4.0 / 9.0))
  drag(tab, lane, :upper, shape.upper.point().minus(first.upper.point()).times(4.0 / 9.0))
  expect wire(tab, lane) == path_of(shape)
}

// Makes par in puzzle 5. The first bead to leave lands last, at 10.6 s.
pub fn plan_par_in_five(tab: BrowserTab) {
  send(tab, [:silver, :gold, :gold, :copper, :gold])
  bend(tab, :silver, shape_taking(10_600))
  bend(tab, :copper, shape_taking(5800))
}

// Waits for the run to end, and reads its verdict and its time.
pub fn result(tab: BrowserTab) -> List<Text> {
  for _ in 0..25 {
    if tab.count(css(".results")) == 0 { wait(1s) }
  }

  tab.texts(css(".results h2, .results dd"))[..2]
}

pub fn run(tab: BrowserTab) -> List<Text> {
  tab.click("Run")
  result(tab)
}

pub fn hung(tab: BrowserTab, number: Int) -> List<Text> {
  beads_in(tab, "[data-puzzle='{number}'] .hung", "data-place")
}

// What a hook says of itself, which has to agree with its mark.
pub fn standing(tab: BrowserTab, number: Int) -> Text {
  label = attribute(tab, "[data-puzzle='{number}']", "aria-label")
  expect (tab.count(css("[data-puzzle='{number}'] .par-mark")) == 1) == label.ends_with("par made")
  label
}

pub fn best(tab: BrowserTab) -> List<Text> { tab.texts(css("#best-time")) }
