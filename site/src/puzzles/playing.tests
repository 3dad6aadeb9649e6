// Helpers that play a puzzle and read it back.
import test_tabs { BrowserTab, css, open_tab }
import ../reading { beads_in }

pub fn open_puzzle(number: Int) -> BrowserTab {
  tab = open_tab("/")
  tab.click("Puzzles")
  choose(tab, number)
  tab
}

pub fn choose(tab: BrowserTab, number: Int) { tab.click(css("[data-puzzle='{number}']")) }

pub fn forecast_words(tab: BrowserTab) -> List<Text> { tab.texts(css(".forecast > *")) }

pub fn foretold(tab: BrowserTab) -> List<Text> { beads_in(tab, ".foretold", "data-place") }

pub fn queued(tab: BrowserTab) -> List<Text> { beads_in(tab, ".queued", "data-turn") }
