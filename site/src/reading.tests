// Helpers that work the page and read it back, as a player would. puzzles/playing.tests has those
// that only a puzzle needs.
import test_tabs { BrowserTab, css }
import ./rules/bay { Lane }
import ./rules/bead { Family }
import ./rules/point { Point }

// A gold slide's wire before it's bent.
pub const straight = "M 0 0 C 110 50 220 100 330 150"

// Where the tray's front bead is on a wide board.
pub const tray_place: Point = Point(640.0, 262.0)

pub const nothing_to_undo = "There's nothing to undo."

pub fn attribute(tab: BrowserTab, selector: Str, name: Str) -> Text {
  tab.attribute(css(selector), name) else panic("{selector} has no {name}")
}

// The numbers in a path or a transform.
pub fn numbers_in(text: Str) -> List<F64> {
  text.replace("(", " ").replace(")", " ").split(' ').list().filter_map(word => word.to_float())
}

pub fn place_of(tab: BrowserTab, selector: Str) -> Point {
  numbers = numbers_in(attribute(tab, selector, "transform"))
  Point(numbers[0], numbers[1])
}

// The bead in each element that matches, where the elements are numbered by the attribute `index`.
pub fn beads_in(tab: BrowserTab, selector: Str, index: Str) -> List<Text> {
  var beads = List<Text>()
  for i in 0..tab.count(css(selector)) {
    beads.push(attribute(tab, "{selector}[{index}='{i}'] .bead", "data-bead"))
  }

  beads
}

pub fn tray(tab: BrowserTab) -> List<Text> { beads_in(tab, ".dropped", "data-position") }

pub fn flick(tab: BrowserTab, slide: Int) { tab.click("Flick onto slide {slide}") }

pub fn pattern(tab: BrowserTab, family: Family) -> List<Text> {
  List.filled_by(
    tab.count(css(".{family.name} .slot")),
    place => attribute(tab, ".{family.name} .slot[data-place='{place}'] .wanted", "data-bead"),
  )
}

pub fn threaded(tab: BrowserTab, family: Family) -> List<Text> {
  beads_in(tab, ".{family.name} .threaded", "data-place")
}

// The bay that's lit up for the front bead.
pub fn lit_bay(tab: BrowserTab) -> Family {
  Family.all.first_where(family => tab.count(css(".wanting.{family.name}")) == 1)
    else panic("no bay is lit")
}

pub fn flick_onto(tab: BrowserTab, family: Family, lane: Lane) {
  tab.click(css(".{family.name} .slide-button.{lane.name}"))
}

// Points at a place that's measured from the top of a bay's slides.
pub fn point_in(tab: BrowserTab, family: Family, x: F64, y: F64) {
  origin = place_of(tab, ".bay.{family.name}")
  tab.point_at(css(".board"), origin.x + x, origin.y + y)
}

// Presses on the tray's front bead, and keeps hold of it.
pub fn pick_up_bead(tab: BrowserTab) {
  tab.point_at(css(".board"), tray_place.x, tray_place.y)
  tab.pointer_down()
}

// Presses the up arrow on the upper handle of Ember's silver slide, in either game.
pub fn press_up(tab: BrowserTab) { tab.press_in(css(".ember .handle.silver.upper"), "up") }

pub fn coaching(tab: BrowserTab) -> List<Text> { tab.texts(css(".coach > *")) }
