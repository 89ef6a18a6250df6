// Reading the page's text. For words that are painted on a canvas, see canvas.tests.
import test_tabs { BrowserTab, css, role }

// The board's figures, or the closing screen's for its own staircase.
pub fn figures(tab: BrowserTab) -> List<Text> {
  tab.texts(css(".figures:not(.times, .standing *) dd"))
}

// What the board says of the night, which is nothing on a classic staircase or off a ride.
pub fn night_on_board(tab: BrowserTab) -> Text { tab.texts(css(".board .night")).join("") }

pub fn announced(tab: BrowserTab) -> Text { tab.texts(role(:status)).join("") }

pub fn verdict_shown(tab: BrowserTab) -> Text { tab.texts(css(".squeeze")).join("") }

// This is empty unless a run-up's count is showing.
pub fn count_shown(tab: BrowserTab) -> Text { tab.texts(role(:timer)).join("") }

// The player's time, and then the conductor's.
pub fn times(tab: BrowserTab) -> List<Text> { tab.texts(css(".times:not(.standing *) dd")) }

// What the closing screen says of records, and of a ride that didn't count.
pub fn news(tab: BrowserTab) -> Text { tab.texts(css(".news")).join(" ") }

// The night's heading, stars and figures.
pub fn night_standing(tab: BrowserTab) -> List<Text> {
  tab.texts(css(".standing :is(h2, .rating, dd)"))
}

pub fn closing_buttons(tab: BrowserTab) -> List<Text> { tab.texts(css(".row button")) }

pub fn records_on_menu(tab: BrowserTab) -> List<Text> { tab.texts(css(".best:has(small)")) }

pub fn is_at_map(tab: BrowserTab) -> Bool { tab.count(css(".map")) == 1 }
